// Sets the period of concern by its years, or to a usual one.
import icons { Icon }
import widgets/toasts
import ../desk
import ../period
import ../rules/years { Year }
import ../today

pub view PeriodBar() {
  <div class="period-bar" role="group" aria-label="Period">
    <span class="title">"Period of concern"</span>
    <YearField label="First year" year={period.years.first} on.set={period.set_first(value)}/>
    "–"
    <YearField label="Last year" year={period.years.last} on.set={period.set_last(value)}/>
    <button class="ghost small" on.click={period.choose(period.nazi_era)}>"Nazi era"</button>
    <button
      class="ghost small"
      disabled={desk.dated is none}
      on.click={if desk.dated is some(years) { period.choose(years) }}
    >
      "All dates"
    </button>
    <button class="ghost small" aria-pressed={desk.is_zoomed} on.click={desk.toggle_zoom()}>
      <Icon name={icons.zoom_in}/>
      "Zoom"
    </button>
  </div>
}

view YearField(label: Str, year: Year, on.set: Year) {
  fn enter(typed: Str) {
    if typed.trim().to_int() is some(number) and period.earliest_year <= number <= today.year {
      on.set(number)
    } else {
      toasts.show("Enter a year from {period.earliest_year} to {today.year}.", kind: :warning)
    }
  }

  <input aria-label={label} inputmode="numeric" value="{year}" on.change={enter(value)}/>
}
