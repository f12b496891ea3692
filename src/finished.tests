import ./dates { day, moment }

fn cover_of(lines: [Str], path: Str) -> Cover {
  given = answers.parse(lines.join("\n") + "\n", :today(day("2027-03-01")))
  finished = Finished.new(given, "lab")
  var cover = finished.top()
  for name in path.words() { cover = finished.enter(cover, name) }
  cover
}

test "a file is finished up to the end of the day, at any depth" {
  cover = cover_of(["finished 2026-12-20 {each("lab", "lab/a/")}"], each("a", "a b c"))
  expect cover.includes(moment("2026-12-20T23:59:59.999999Z")) and cover.includes(Moment.epoch())
  expect not cover.includes(moment("2026-12-21T00:00:00Z"))
}

test "a date past the year 9999 is newer than the last day that can be planned for" {
  last = moment("9999-12-31T23:59:59Z")
  expect not is_newer(last, time.date(last)) and is_newer(last + 1s, time.date(last))
}

test "no file outside a finished folder is finished, even in a folder of the same name" {
  lines = ["finished 2026-12-20 lab/a/b", "finished 2026-12-20 other", "keep 2026-12-20 lab"]
  expect not cover_of(lines, each("", "a", "b", "a bb", "a c b", "c a b")).includes(Moment.epoch())
}

test "the latest finished day counts, whichever line or folder has it" {
  (early, late) = (
    "finished 2020-01-01 {each("lab/a", "lab/a/b")}",
    "finished 2026-12-20 {each("lab/a", "lab/a/b")}",
  )
  for lines in [[early, late], [late, early]] {
    expect cover_of(lines, "a b").includes(moment("2026-12-20T12:00:00Z"))
  }
}
