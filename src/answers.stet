// Reads what the folders' owners have said about them.
import system
import time { Date }
import unicode
import ./planned { PlannedDay }
import ./spelling

pub type Wish = keep_always | keep_until(Date) | finished(Date)

// `path` has its escapes read back, and no final slash.
pub data Answer { line: Int, wish: Wish, path: Text }

pub table Problem | message: Str {
  no_newline      | "the last line has no newline, so the file may have been cut short"
  carriage_return | "a carriage return can only end a line"
  joined_keep     | `a keep has to start its own line. If this is part of a folder's name, spell it \x6beep`
  missing_field   | "expected keep or finished, then a day, and then a path"
  unknown_word    | "an answer has to start with keep or finished"
  bad_day         | "expected a real day as YYYY-MM-DD, or for a keep, always"
  bad_escape      | `a backslash has to begin \xNN or \\`
  after_today     | "the day that it was finished is after today"
  after_given_day | "the day that it was finished is after the day given to --on"
}

pub data Refusal { line: Int, problem: Problem }
pub data EmptyFile {}

pub fn Wish.is_keep_in_force(self, planned_day: PlannedDay) -> Bool {
  match self {
    :keep_always => true
    :keep_until(day) => not planned_day.date().is_after(day)
    :finished(_) => false
  }
}

// Returns the first field, and what follows the spaces and tabs after it.
fn cut_field(text: Str) -> (Str, Str) {
  (field, rest) = unicode.split_prefix_where(text, char => char is not ' ' | '\t')
  (field, unicode.split_prefix_where(rest, char => char is ' ' | '\t').1)
}

fn read_wish(word: Str, when: Str, planned_day: PlannedDay) -> Wish {
  if word != "keep" and word != "finished" { fail Problem.unknown_word }
  if word == "keep" and when == "always" { return :keep_always }

  day = Date.parse(when) else fail Problem.bad_day
  if word == "keep" { return :keep_until(day) }
  if day.is_after(planned_day.date()) {
    fail if planned_day is :given(_) { Problem.after_given_day } else { Problem.after_today }
  }

  :finished(day)
}

// Whether it has the form YYYY-MM-DD, even if there's no such day.
fn looks_like_day(text: Str) -> Bool {
  text.bytes.map(byte => if byte.is_digit() { '0' } else { byte }) == "0000-00-00".bytes
}

// Whether a keep begins after something other than white space and #, as it does where a file with
// no final newline was joined to another.
fn has_joined_keep(text: Str) -> Bool {
  var rest = unicode.split_prefix_where(text, char => char.is_space() or char == '#').1
  rest = rest.trim_prefix("keep")  // This one is where it belongs.
  while not rest.is_empty() {
    (word, after) = cut_field(rest)
    (when, more) = cut_field(after)
    if word.ends_with("keep") and (when == "always" or looks_like_day(when)) and more != "" {
      return true
    }

    rest = after
  }

  false
}

// Returns none for a blank line or a comment.
fn read_line(line: Int, text: Str, planned_day: PlannedDay) -> Answer? {
  // In a file whose lines end with just this, one comment would hide every keep after it.
  if text.has('\r') { fail Problem.carriage_return }
  if has_joined_keep(text) { fail Problem.joined_keep }
  if text.is_empty() or text.starts_with("#") { return none }

  (word, rest) = cut_field(text)
  (when, shown) = cut_field(rest)
  if shown.is_empty() { fail Problem.missing_field }

  wish = read_wish(word, when, planned_day)
  path = spelling.read_back(shown) else fail Problem.bad_escape
  Answer { line, wish, path: if path == "/" { path } else { path.trim_suffix("/") } }
}

pub fn parse(source: [u8], planned_day: PlannedDay) -> List<Answer> {
  // No part of a line is taken for all of it, and no lost file for one that has no answers.
  claim if succeeds { source.last() == '\n' }

  if source.is_empty() { fail EmptyFile {} }

  whole_lines = source.count(byte => byte == '\n')
  var answers = List<Answer>()
  for index, text in system.decode_file_name(source).lines().first_items(whole_lines) {
    line = index + 1
    answer = read_line(line, unicode.trim(text), planned_day) catch problem {
      fail Refusal { line, problem }
    }

    answers.push(answer else continue)
  }

  if source.last() != '\n' { fail Refusal { line: whole_lines + 1, problem: :no_newline } }
  answers
}
