import ../reading/paragraph { read_paragraph }
import ../rules/years { all_time }

fn rows(text: Str) -> List<OwnerRow> { owner_rows(read_paragraph(text, 2027), 2027) }

fn bars(text: Str) -> List<Text> {
  rows(text).map(row => row.bars.map(bar => "{bar.fill.name} {bar.years.label()}").join(", "))
}

test "a certain span lies inside a possible one" {
  expect bars("Roth, 1920; Adler, by 1931, until at least 1950. Weiss, 1960–70.") == [
    "possible 1920–1931, certain 1920",
    "possible 1920–1960, certain 1931–1950",
    "possible 1960–1970, certain 1960–1970",
  ]
}

test "only a named owner has a certain span" {
  expect bars("Private collection, 1920–30. Possibly Roth, 1935–40. Weiss, 1950–60.")[..2]
    == ["possible 1920–1930, unnamed 1920–1930", "possible 1930–1950"]
}

test "a dispute is drawn on both owners" {
  expect bars("Roth, 1920–44; Adler, 1942–50.") == [
    "possible 1920–1942, certain 1920–1944, disputed 1942–1944",
    "possible 1944–1950, certain 1942–1950, disputed 1942–1944",
  ]
}

test "a semicolon is drawn as a handover, and a period as a gap" {
  drawn = rows("Roth, 1920; Adler, by 1931. Weiss, 1960.")
  expect drawn.map(row => row.handover) == [none, Years(1920, 1931), none]
  expect drawn.map(row => row.gap_after) == [none, Gap { years: Years(1931, 1960) }, none]
}

test "each owner's dates are given in words, and by 1931 isn't a purchase in 1931" {
  expect rows("Roth, by 1931. Adler, 1960 to the present.").map(row => row.dates)
    == ["acquired in 1931 or earlier, left between 1931 and 1960", "acquired in 1960, still held"]
  expect rows("Roth")[0].dates == "acquired at an unknown date, left at an unknown date"
  expect rows("Roth, 1950–1940")[0].dates == "acquired at a disputed date, left at a disputed date"
}

fn zoomed(text: Str) -> Text {
  chart_rows(read_paragraph(text, 2027), 2027, Years(1930, 1948))
    .map(row => match row {
      :owner(owner) => owner.name
      :gap(_) => "gap"
      :earlier(count) => "{count} earlier"
      :later(count) => "{count} later"
    })
    .join(", ")
}

test zoomed {
  "Six, 1900–29; Roth, 1929–49; Adler, 1949" => "1 earlier, Roth, 1 later"
  "Six, 1900–30; Roth, 1930–48; Adler, 1948" => "Six, Roth, Adler"
  "Six, 1700–10. Roth, 1720–30. Adler, 1960. Weiss, 1970" => "2 earlier, gap, 2 later"
  "Six, 1700. Roth, 1935–60"                 => "Six, gap, Roth"
  "Six, 1700–20. Roth, 1710, until 1935"     => "1 earlier, Roth"
  "Six, 1700–10; Roth, 1710–20"              => "2 earlier"
  ""                                         => ""
}

type Decade = Int where 190 <= it <= 197

data Drawn {
  from: Decade?,
  until: Decade?,
  lent: Decade?,
  is_loan_hedged: Bool,
  is_doubtful: Bool,
  is_direct: Bool,
}

fn Drawn.written(self) -> Text {
  dates = (@from.map(it => ", {it}0") else "")
    + (@until.map(it => ", until {it}0") else "")
    + (@lent.map(it => ", {if @is_loan_hedged { "possibly " } else { "" }}lent to Weiss, {it}0")
      else "")
  "{if @is_doubtful { "possibly " } else { "" }}Roth{dates}{if @is_direct { ";" } else { "." }} "
}

fn years_drawn(row: Row) -> List<Years> {
  match row {
    :owner(owner) => owner.bars.map(bar => bar.years)
      + [owner.handover].filter_map(it => it)
      + owner.custodies.filter_map(custody => custody.possible else custody.sure)
    :gap(gap) => [gap.years].filter_map(it => it)
    else => []
  }
}

test "zooming hides no bar that's in view, and every owner is shown or counted" (
  owners: List<Drawn>,
  one: Decade,
  other: Decade,
) {
  reading = read_paragraph(owners.map(owner => owner.written()).join(""), 2027)
  in_view = Years(one * 10, other * 10)
  (all, shown) = (chart_rows(reading, 2027, all_time), chart_rows(reading, 2027, in_view))
  expect shown.flat_map(years_drawn).filter_map(years => years.overlap(in_view))
    == all.flat_map(years_drawn).filter_map(years => years.overlap(in_view))

  // Each is called Roth, so one who follows a loan and a semicolon is the same owner.
  var return_count = 0
  for at in 1..owners.size {
    follows_loan = owners[at - 1].lent is not none and owners[at - 1].is_direct
    if follows_loan and not owners[at].is_doubtful { return_count += 1 }
  }

  expect owners.size - return_count == shown.sum(row => match row {
    :owner(_) => 1
    :gap(_) => 0
    :earlier(count) | :later(count) => count
  })
}
