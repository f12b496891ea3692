// Words the reasons for giving no report.
import ./answers { Problem }
import ./planned { PastDay }
import ./sites { LostKeep, LostKeeps }
import ./spelling

pub data Refused { messages: List<Text> }

pub fn because(message: Str) -> Refused { Refused { messages: [message] } }

pub fn repeated_answers() -> Refused { because("--answers can only be given once") }

pub fn past_day(past: PastDay) -> Refused {
  because("--on can't be before today, which is {past.today} in UTC")
}

pub fn empty_answers() -> Refused {
  because("the answers file is empty, so it may have been cut short")
}

fn of_line(line: Int, why: Str) -> Text { "line {line} of the answers: {why}" }

pub fn bad_line(line: Int, problem: Problem) -> Refused { because(of_line(line, problem.message)) }

fn why_lost(keep: LostKeep) -> Text {
  path = spelling.shown(keep.answer.path)
  match keep.loss {
    :missing => "the survey found no folder to keep at {path}"
    :departed => "the folder to keep at {path} moved or went during the survey"
  }
}

pub fn lost_keeps(lost: LostKeeps) -> Refused {
  Refused { messages: lost.keeps.map(keep => of_line(keep.answer.line, why_lost(keep))) }
}
