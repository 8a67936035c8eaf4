// Every year of the period, with its class and its supporting words.
import extra/data_table
import ../desk
import ../showing/ledger { LedgerLine, ledger_lines }
import ../spotlight

pub view YearTable() {
  live columns = [
    data_table.column("year", "Year"),
    data_table.column("verdict", "Class"),
    data_table.column("summary", "Reading", sortable: false),
    data_table.column("words", "Supporting words", sortable: false),
  ]
  live lines = ledger_lines(desk.reading, desk.reviewed)
  live table = data_table.table(@lines, line => "{line.year}", @columns, default_sort: "year")

  <section class="sheet" aria-labelledby="years-title">
    <header><h2 id="years-title">"Year by year"</h2></header>
    <data_table.Table table={@table} label="Year by year" on.pointerleave={spotlight.clear()}>
      view row(index, row) {
        <data_table.TableRow
          table={@table}
          index={index}
          row={row}
          cell={Cell}
          on.pointerenter={spotlight.point_at(row.record.year)}
        />
      }
    </data_table.Table>
    if @lines.size > (data_table.Query {}).page_size or @table.page_count > 1 {
      <data_table.Footer table={@table}/>
    }
  </section>
}

view Cell(line: LedgerLine, field: Text) {
  match field {
    "year" => <strong class="year">"{line.year}"</strong>
    "verdict" => <span class="class {line.verdict.name}">{line.verdict.label}</span>
    "summary" => <span class="summary">{line.summary}</span>
    else => <span class="words">{line.words}</span>
  }
}
