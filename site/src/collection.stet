// The works that are saved in this browser.
import json { Json }

pub data Work { key id: Text, title: Text = "", paragraph: Text = "" }
Work is Json

pub fn Work.name(self) -> Text {
  if @title.is_blank() { "Untitled work" } else { @title.trim() }
}

pub data Collection { works: List<Work>, last_opened: Text }
pub Collection is Json

// A work that hasn't been saved is blank.
pub fn Collection.work(self, id: Str) -> Work {
  @works.first_where(work => work.id == id) else Work { id }
}

// Saves a work over the one with its id. If there's none, it goes in at `position`.
pub fn Collection.save(edit self, take work: Work, position: Size = 0) {
  claim @works.has(work)
  claim every other in old @works { other.id == work.id or @works.has(other) }

  match @works.find_where(other => other.id == work.id) {
    some(at) => @works[at] = work
    none => @works.insert(min(position, @works.size), work)
  }
}

pub fn Collection.remove(edit self, id: Str) {
  claim @works == (old @works).filter(work => work.id != id)

  @works.retain(work => work.id != id)
}

pub fn Collection.id_to_open(self) -> Text {
  if @works.any(work => work.id == @last_opened) { return @last_opened }
  @works.first()?.id else @last_opened
}
