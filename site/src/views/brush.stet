// The layer over the chart that shows the period of concern, and takes the drag that sets it.
import ../desk
import ../period
import ../rules/years { Year }

fn year_under(event: PointerEvent) -> Year { desk.axis.year_at(event.x, event.width) }

pub view Brush() {
  <div
    class="brush"
    on.pointerdown={if event.button == 0 { period.start_drag(event.id, year_under(event)) }}
    on.pointermove={period.continue_drag(event.id, year_under(event))}
    on.pointerup={period.finish_drag(event.id)}
    on.pointercancel={period.cancel_drag()}
  >
    if desk.axis.extent(period.years) is some(extent) {
      <div class="band" style.left="{extent.left}%" style.width="{extent.width}%"></div>
    }
  </div>
}

// The slider is inset so that its thumbs point at the middles of the years' columns.
pub view PeriodSlider() {
  <div class="slider" style.padding-inline="{desk.axis.middle_of(desk.axis.years.first)}%">
    <period.Slider limits={desk.axis.years}/>
  </div>
}
