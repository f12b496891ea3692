// coldsurvey --terms FILE FOLDER
import cli
import file_details
import io
import system
import time
import ./answers { Answer }
import ./finished { Finished }
import ./plan
import ./planned { PlannedDay }
import ./refusals
import ./report
import ./scan { Walk }
import ./sites
import ./survey { Survey }
import ./terms { Terms }

// Chooses dormant branches of a folder to send to cold storage. It changes nothing.
data Options {
  folder: cli.File,
  terms: cli.File,        // the prices and recall odds, as JSON
  answers: cli.File?,     // the folders that their owners keep, or have finished with
  on: time.Date?,         // plan for the end of this day in UTC, given as YYYY-MM-DD
  show: Show = :summary,  // what to print
  litter: List<Text>,     // also ignore the dates of files with such names, as in '*.pek'
  atime: Bool,            // count reading a file as activity
  ctime: Bool,            // count copying a file in, renaming it or changing its mode as activity
}

pub type Show = summary | decisions | paths0

Options is cli.Cli {
  folder as "FOLDER",
  terms as "-t --terms FILE",
  answers as "--answers FILE",
  on as "--on DAY",
  show as "--show",
  litter as "--litter PATTERN"
}

const partly_unreadable: u8 = 1
const cannot_start: u8 = 2
const output_lost: u8 = 3

fn stop(exit_code: u8, message: Str) -> u8 {
  io.report(exit_code, "coldsurvey: {system.unquoted_line(message)}")
}

fn read_terms(file: cli.File) -> Terms {
  source = io.read(file.path())
  terms.parse(source) catch e { fail refusals.because("{file.text()}: {e}") }
}

fn read_answers(file: cli.File?, planned_day: PlannedDay) -> List<Answer> {
  source = io.read((file else return []).path())
  answers.parse(source, planned_day) catch e {
    fail match e {
      answers.EmptyFile(_) => refusals.empty_answers()
      answers.Refusal { line, problem } => refusals.bad_line(line, problem)
    }
  }
}

// Returns what the report calls the top folder. A link's own name won't do, since tar or mv would
// take the link and leave the data.
fn name_of(folder: cli.File) -> Text {
  is_link = file_details.metadata(folder.path(), follow: false)?.kind is some(:link)
  if is_link { io.real_path(folder.path()) } else { folder.text() }
}

fn walk_folder(options: Options, given: [Answer], planned_day: PlannedDay) -> Walk {
  top = name_of(options.folder)
  policy = scan.Policy {
    litter_patterns: options.litter,
    counts_atime: options.atime,
    counts_ctime: options.ctime,
    finished: Finished.new(given, top),
  }

  scan.walk(options.folder.path(), top, policy, sites.kept_paths(given, top, planned_day))
}

fn run_survey(options: Options) -> Survey {
  figures = read_terms(options.terms)

  // Taking just the last, as for other options, would drop the first one's keeps in silence.
  if Env.args().count(arg => arg.cut('=').0 == "--answers") > 1 { fail refusals.repeated_answers() }

  today = time.date(Clock.now())
  planned_day = PlannedDay.new(options.on, today) catch past { fail refusals.past_day(past) }
  given = read_answers(options.answers, planned_day)
  walk = walk_folder(options, given, planned_day)
  Survey.new(walk, figures, given, planned_day, Clock.now()) catch lost {
    fail refusals.lost_keeps(lost)
  }
}

// Returns the exit code.
fn print_report(done: Survey, show: Show) -> u8 {
  output = match show {
    :summary => done.summary().into_bytes()
    :decisions => report.decisions(done.tree, done.plan).into_bytes()
    :paths0 => report.raw_paths(done.tree, done.plan)
  }

  io.with_stdout(print => print(output)) catch e {
    return stop(output_lost, "the output is incomplete: {e}")
  }

  unreadable = done.tree.doubts.count(doubt => doubt.reason is :unreadable(_))
  if unreadable == 0 { return 0 }
  stop(partly_unreadable, "{unreadable.with_noun("entry", "entries")} couldn't be read")
}

fn main() -> u8 {
  claim never uses files except [files.read]

  // With --on, the plan is priced for that day, and is given the keeps that are in force on it.
  claim before plan.make(_, _, planned_at, keeps) {
    last cli.read<Options> returned asked
      and if asked.on is some(on) {
        planned_at == plan.last_second(on)
          and last sites.kept_folders(_, PlannedDay.given(on)) returned keeps
      }
  }

  options = cli.read<Options>("coldsurvey") catch e { return cli.report(e) }
  done = run_survey(options) catch e {
    match e {
      io.Error(reason) => { _ = stop(cannot_start, "{reason}") }
      refusals.Refused { messages } => for message in messages { _ = stop(cannot_start, message) }
    }

    return cannot_start
  }

  print_report(done, options.show)
}
