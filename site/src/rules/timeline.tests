import ./sketches { bought, held_by, owner, period, semicolon, until, until_at_least }

// Each owner's windows, as "start / end".
fn windows(entries: [Entry]) -> List<Text> {
  Timeline(entries).tenures.map(tenure => {
    (start, end) = (tenure.start, tenure.end)
    "{start.earliest.year}-{start.latest.year} / {end.earliest.year}-{end.latest.year}"
  })
}

test "by 1931 leaves the purchase open" {
  expect windows([owner([held_by(1931)])]) == ["0-1931 / 1931-9999"]
}

test "a semicolon dates one owner's end by the next one's start, and the other way round" {
  expect windows([owner([bought(1920)], link: semicolon), owner([bought(1938)])])
    == ["1920-1920 / 1938-1938", "1938-1938 / 1938-9999"]
  expect windows([owner([until(1938)], link: semicolon), owner([held_by(1950)])])
    == ["0-1938 / 1938-1938", "1938-1938 / 1950-9999"]
}

test "a period gives only the order" {
  expect windows([owner([bought(1920)], link: period), owner([bought(1938)])])
    == ["1920-1920 / 1920-1938", "1938-1938 / 1938-9999"]
}

test "limits carry past an owner who has no dates" {
  first = owner([until_at_least(1935)], link: semicolon)
  expect windows([first, owner([], link: semicolon), owner([held_by(1950)])])
    == ["0-1935 / 1935-1950", "1935-1950 / 1935-1950", "1935-1950 / 1950-9999"]
}

test "a doubtful owner's dates and semicolons narrow nothing" {
  doubtful = owner([bought(1930)], link: semicolon, standing: :doubtful)
  expect windows([owner([bought(1920)], link: semicolon), doubtful, owner([bought(1950)])])
    == ["1920-1920 / 1920-1950", "1920-1950 / 1920-1950", "1950-1950 / 1950-9999"]
}

test "dates that can't both be true cross their limits" {
  expect windows([owner([until(1938)], link: semicolon), owner([bought(1941)])])
    == ["0-1938 / 1941-1938", "1941-1938 / 1941-9999"]
}

expect windows([]).is_empty()
