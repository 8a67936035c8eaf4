// The layer over the chart that shows the period of concern, and takes the drag that sets it.
import ../desk
import ../period
import ../rules/years { Year }
import ../spotlight

fn year_under(event: PointerEvent) -> Year { desk.axis.year_at(event.x, event.width) }

pub view Brush() {
  fn press(event: PointerEvent) {
    spotlight.point_at(year_under(event))
    if event.button == 0 { period.start_drag(event.id, year_under(event)) }
  }

  fn move(event: PointerEvent) {
    spotlight.point_at(year_under(event))
    period.continue_drag(event.id, year_under(event))
  }

  // A finger leaves as soon as it's lifted, so the year that it tapped stays lit.
  <div
    class="brush"
    on.pointerdown={press(event)}
    on.pointermove={move(event)}
    on.pointerup={period.finish_drag(event.id)}
    on.pointercancel={period.cancel_drag()}
    on.pointerleave={if not event.touch { spotlight.clear() }}
  >
    if desk.axis.extent(period.years) is some(extent) {
      <div class="band" style.left="{extent.left}%" style.width="{extent.width}%"></div>
    }
    if spotlight.year is some(year) and desk.axis.years.has(year) {
      <div class="cursor" style.left="{desk.axis.middle_of(year)}%"><span>"{year}"</span></div>
    }
  </div>
}

// The slider is inset so that its thumbs point at the middles of the years' columns.
pub view PeriodSlider() {
  <div class="slider" style.padding-inline="{desk.axis.middle_of(desk.axis.years.first)}%">
    <period.Slider limits={desk.axis.years}/>
  </div>
}
