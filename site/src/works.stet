// The saved collection, and which of its works is open in this tab.
import page
import storage
import widgets/toasts
import ./collection { Work }
import ./examples { starting_collection }
import ./period

live saved = storage.slot("collection", starting_collection)
var open_id = @saved.value.id_to_open()

pub live all = @saved.value.works
pub live current = @saved.value.work(@open_id)

pub fn open(id: Str) {
  @open_id = id
  @saved.change(collection => collection.last_opened = id)
  period.reframe()
}

// The new work is saved when something is first typed into it.
pub fn start_new() {
  @open_id = page.uuid()
  Window.focus("paragraph")
}

pub fn set_title(title: Str) { change_current(work => work.title = title) }

pub fn set_paragraph(paragraph: Str) {
  change_current(work => work.paragraph = paragraph)
  period.reframe()
}

fn change_current(make_change: pure fn(edit Work)) {
  id = @open_id
  @saved.change(collection => {
    var work = collection.work(id)
    make_change(edit work)
    collection.save(work)
    collection.last_opened = id
  })
}

pub action delete(id: Text) {
  overlap if running

  position = @all.find_where(work => work.id == id) else return
  work = @all[position]
  @saved.change(collection => collection.remove(id))
  if id == @open_id {
    open(@all.get(position)?.id else @all.last()?.id else page.uuid())
  }

  if await toasts.show_with_button("Deleted “{work.name()}”.", "Undo") {
    @saved.change(collection => collection.save(work, position: position))
    open(id)
  }
}
