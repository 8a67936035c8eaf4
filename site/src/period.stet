// The period of concern, and the ways of changing it.
import json { Json }
import storage
import widgets/range_slider { Range }
import ./rules/years { Year, Years }

// Most provenance research is about the years of Nazi rule.
pub const nazi_era = Years { first: 1933, last: 1945 }

pub const earliest_year = 1000

data Drag { pointer: Int, anchor: Year, period_before: Years, has_moved: Bool = false }

data SavedPeriod { first: Year, last: Year } where first <= last
SavedPeriod is Json

live saved = storage.slot("period", SavedPeriod { first: nazi_era.first, last: nazi_era.last })

var chosen = Range { low: @saved.value.first, high: @saved.value.last }
var drag: Drag? = none

// The years that the chart makes room for. They stay put while the period is dragged, since the
// chart would otherwise slide under the pointer.
pub var frame = Years(@chosen.low, @chosen.high)

pub live years = Years(@chosen.low, @chosen.high)

task save_period {
  restart on @chosen

  @saved.set(SavedPeriod { first: @chosen.low, last: @chosen.high })
}

pub fn choose(period: Years) {
  @drag = none
  @chosen = as_range(period)
  reframe()
}

pub fn reframe() { @frame = @years }

// If one end is moved past the other, it takes that one along.
pub fn set_first(year: Year) { choose(Years(year, max(year, @years.last))) }

pub fn set_last(year: Year) { choose(Years(min(year, @years.first), year)) }

// A second finger is ignored. The same pointer starts over, since its release must have been lost.
pub fn start_drag(pointer: Int, year: Year) {
  if (@drag?.pointer else pointer) != pointer { return }
  @drag = Drag { pointer, anchor: year, period_before: @years }
}

// A press that never leaves its year changes nothing, so a stray click doesn't lose the period.
pub fn continue_drag(pointer: Int, year: Year) {
  if edit @drag is some(held) and held.pointer == pointer {
    held.has_moved = held.has_moved or year != held.anchor
    if held.has_moved { @chosen = as_range(Years(held.anchor, year)) }
  }
}

pub fn finish_drag(pointer: Int) {
  if @drag?.pointer == pointer { @drag = none }
}

pub fn cancel_drag() {
  if @drag is some(held) { @chosen = as_range(held.period_before) }
  @drag = none
}

fn as_range(period: Years) -> Range { Range { low: period.first, high: period.last } }

// This view is here because only a var's own file can tie a control to it.
pub view Slider(limits: Years) {
  <range_slider.Slider
    aria-label="Period of concern"
    low_label="Start of the period"
    high_label="End of the period"
    min={limits.first}
    max={limits.last}
    value={edit @chosen}
  />
}
