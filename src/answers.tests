import ./dates { day }

const today = PlannedDay.today(day("2027-03-01"))

fn path_in(line: [u8]) -> List<u8> {
  system.raw_name_bytes(parse(concat([line, "\n"]), today)[0].path)
}

test "each answer has its line, its wish and its path" {
  source = """
    keep always lab/shared/hg38
    keep 2027-06-30 lab/trial/consent forms
    finished 2026-12-20 lab/coral

    """
  expect parse(source, today) == [
    Answer { line: 1, wish: :keep_always, path: "lab/shared/hg38" },
    Answer { line: 2, wish: :keep_until(day("2027-06-30")), path: "lab/trial/consent forms" },
    Answer { line: 3, wish: :finished(day("2026-12-20")), path: "lab/coral" },
  ]
}

test "blank lines and comments are skipped, but counted" {
  source =
    "\u{feff}# spring\r\n\r\n \t\u{a0}\n  #keep always x\n \tkeep \t always\t\ta \t#b\u{a0} \r\n"
  expect parse(source, today) == [Answer { line: 5, wish: :keep_always, path: "a \t#b" }]
  expect parse("\n", today).is_empty() and parse(['#', 0xe9, '\n'], today).is_empty()
}

test "a path's escapes are read back, and it loses one final slash" {
  (typed, path) = each(
    (`lab/old data\x20/`, "lab/old data "),
    (`a\\x20\\`, `a\x20\`),
    (`caf\xC3\xa9\x0a`, "café\n"),
    ("a//", "a/"),
    ("/", "/"),
  )
  expect path_in("keep always {typed}") == path.bytes
}

test "a path needn't be UTF-8" {
  expect path_in(`keep always a\xff`) == ['a', 0xff]
  expect path_in(concat(["keep always a", [0xff]])) == ['a', 0xff]
}

test "a malformed line is refused by its number" {
  (text, problem) = each(
    ("keep", Problem.missing_field),
    ("keep always ", Problem.missing_field),
    ("keep lab/a", Problem.missing_field),
    ("keep\u{a0}always lab/a", Problem.missing_field),
    ("Keep always lab/a", Problem.unknown_word),
    ("finished always lab/a", Problem.bad_day),
    ("keep 2027-02-29 lab/a", Problem.bad_day),
    ("keep 2027-6-30 lab/a", Problem.bad_day),
    (`keep always lab\a`, Problem.bad_escape),
    (`keep always lab\`, Problem.bad_escape),
    (`keep always lab\x2`, Problem.bad_escape),
    (`keep 2020-01-01 lab\x+2`, Problem.bad_escape),
    ("# spring\rkeep always lab/a", Problem.carriage_return),
    ("keep always lab/keep always this", Problem.joined_keep),
    ("# springkeep 2027-02-30 lab/a", Problem.joined_keep),
    ("finished 2027-03-02 lab/a", Problem.after_today),
  )
  expect parse("keep always a\n\n{text}\nnonsense", today) fails Refusal { line: 3, problem }
}

test "a last line without a newline is refused for that, whatever it holds" {
  text = each("keep always b", "keep always b\r", "# done", " ", "nonsense", "akeep always b")
  expect parse("keep always a\n{text}", today) fails Refusal { line: 2, problem: :no_newline }
  expect parse("\u{feff}", today) fails Refusal { line: 1, problem: :no_newline }
  expect parse("", today) fails EmptyFile {}
}

test "today is a day to finish on, and the last that a keep until then is in force" {
  expect parse("finished 2027-03-01 a\n", today)[0].wish == :finished(today.date())
  expect Wish.keep_until(today.date()).is_keep_in_force(today)
  expect not Wish.keep_until(today.date()).is_keep_in_force(:given(day("2027-03-02")))
  expect Wish.keep_always.is_keep_in_force(:given(day("9999-12-31")))
  expect not Wish.finished(today.date()).is_keep_in_force(today)
}

test "whatever follows a keep, it's read or the file is refused" (rest: List<u8>) {
  answers = parse(concat(["keep always a\n", rest, each("", "\n")]), today) catch _ { return }
  expect answers[0] == Answer { line: 1, wish: :keep_always, path: "a" }
}

const owners_files: List<Text> = [
  "keep always lab/b\n",
  " \tkeep\t2999-12-31  lab/b c\r\nfinished 2020-01-01 lab/d\n",
  "\u{feff}keep 2020-01-01 lab/\\x6beep always b\n",
  "finished 2020-01-01 lab/a \u{2028}\r\n",
  "## from the spring round #\n\nkeep always lab/e\n",
]

fn keeps_in(source: [u8]) -> List<(Wish, Text)> {
  parse(source, today)
    .filter(answer => answer.wish is not :finished(_))
    .map(answer => (answer.wish, answer.path))
}

test "no keep is lost by joining two files, wherever the first one ends" {
  (first, second) =
    (owners_files[each(0..owners_files.size)], owners_files[each(0..owners_files.size)])
  for end in 0..=first.size {
    start = first.bytes[..end]
    last_line = start.split('\n').list().last() else panic("there's always one part")

    // This can't be told from a keep that was commented out on purpose.
    if last_line.has('#') and last_line.all(byte => byte is '#' | ' ') { continue }

    joined = keeps_in(concat([start, second])) catch _ { continue }
    expect keeps_in(second).all(keep => joined.has(keep))
  }
}

test "a file that's cut anywhere is refused, or else has lost only whole lines" {
  whole = concat([owners_files[each(0..owners_files.size)], owners_files[each(0..2)]])
  answers = parse(whole, today)
  for end in 0..=whole.size {
    start = whole[..end]
    left: List<Answer>? = parse(start, today) catch _ { none }
    line_count = start.count(byte => byte == '\n')
    if start.last() == '\n' {
      expect left == answers.filter(answer => answer.line <= line_count)
    } else {
      expect left is none
    }
  }
}

const comment_pieces: List<Text> = ["keep", " always", "\t2020-01-01", " ", "\u{a0}", "#", "é"]

test "a comment is refused just if the rest of it, after some of its text, would be a keep" {
  var comments: List<Text> = ["#{comment_pieces[each(0..comment_pieces.size)]}"]
  for _ in 0..4 {
    comments = comments.flat_map(start => comment_pieces.map(piece => start + piece))
  }

  for comment in comments.flat_map(start => [start, "{start} x"]) {
    hides_keep = unicode.char_indices(comment).any(((at, _)) => {
      comment[..at].chars.any(char => char is not '#' | ' ' | '\t' | '\u{a0}')
        and ((keeps_in("{comment[at..]}\n").size > 0) catch _ { false })
    })

    expect (parse("{comment}\n", today).is_empty() catch _ { false }) == not hides_keep
  }
}
