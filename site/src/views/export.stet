// Takes the findings out of the page.
import browser
import icons { Icon }
import widgets/toasts
import ../desk
import ../period
import ../showing/report { report_csv, report_text }
import ../works

pub view ExportButtons() {
  <div class="row tools">
    <button class="ghost small" on.click={copy_report()}>
      <Icon name={icons.clipboard}/>"Copy report"
    </button>
    <button class="ghost small" on.click={download_csv()}>
      <Icon name={icons.download}/>"CSV"
    </button>
    <button class="ghost small" on.click={Window.print()}>
      <Icon name={icons.printer}/>"Print"
    </button>
  </div>
}

action copy_report() {
  skip if running

  if await Clipboard.write(report_text(works.current.name(), desk.reading, period.years)) {
    toasts.show("Copied the report.", kind: :success)
  } else {
    toasts.show("This browser wouldn’t copy the report. Try CSV or Print.", kind: :warning)
  }
}

fn download_csv() {
  title = works.current.name()
  table = report_csv(title, desk.reading, period.years)
  Files.download(File([table], "{title} {period.years.label()}.csv"))
}
