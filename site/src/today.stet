import locale
import ./rules/years { Year }

// The year when the page was opened, which is what "to the present" stands for.
pub var year: Year = current_year()

fn current_year() -> Year {
  date = locale.local_date(Clock.now()) else panic("the device's clock gives a date")
  date.year
}
