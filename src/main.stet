// coldsurvey --terms FILE FOLDER
import cli
import file_details
import io
import system
import time
import ./answers
import ./costs
import ./finished { Finished }
import ./lone_files
import ./outcomes
import ./plan
import ./planned { PlannedDay }
import ./report
import ./scan
import ./sites
import ./spelling
import ./terms

// Chooses dormant branches of a folder to send to cold storage. It changes nothing.
data Options {
  folder: cli.File,
  terms: cli.File,        // the prices and recall odds, as JSON
  answers: cli.File?,     // the folders that their owners keep, or have finished with
  on: time.Date?,         // plan for the end of this day in UTC, given as YYYY-MM-DD
  show: Show = :summary,  // what to print
  litter: List<Text>,     // also ignore the dates of files with such names, as in '*.pek'
  atime: Bool,            // count reading a file as activity
  ctime: Bool,            // count copying a file in, renaming it or changing its mode as activity
}

pub type Show = summary | decisions | paths0

Options is cli.Cli {
  folder as "FOLDER",
  terms as "-t --terms FILE",
  answers as "--answers FILE",
  on as "--on DAY",
  show as "--show",
  litter as "--litter PATTERN"
}

const partly_unreadable: u8 = 1
const cannot_start: u8 = 2
const output_lost: u8 = 3

fn stop(exit_code: u8, message: Str) -> u8 {
  io.report(exit_code, "coldsurvey: {system.unquoted_line(message)}")
}

// Returns what the report calls the top folder. A link's own name won't do, since tar or mv would
// take the link and leave the data.
fn name_of(folder: cli.File) -> Text {
  is_link = file_details.metadata(folder.path(), follow: false)?.kind is some(:link)
  if is_link { io.real_path(folder.path()) } else { folder.text() }
}

fn refuse_line(line: Int, why: Str) -> u8 {
  stop(cannot_start, "line {line} of the answers: {why}")
}

fn why_lost(keep: sites.LostKeep) -> Text {
  path = spelling.shown(keep.answer.path)
  match keep.loss {
    :missing => "the survey found no folder to keep at {path}"
    :departed => "the folder to keep at {path} moved or went during the survey"
  }
}

fn main() -> u8 {
  claim never uses files except [files.read]

  // With --on, the plan is priced for that day, and is given the keeps that are in force on it.
  claim before plan.make(_, _, planned_at, keeps) {
    last cli.read<Options> returned asked
      and if asked.on is some(on) {
        planned_at == plan.last_second(on)
          and last sites.kept_folders(_, PlannedDay.given(on)) returned keeps
      }
  }

  options = cli.read<Options>("coldsurvey") catch e { return cli.report(e) }
  source = io.read(options.terms.path()) catch e { return stop(cannot_start, "{e}") }
  figures = terms.parse(source) catch e { return stop(cannot_start, "{options.terms.text()}: {e}") }

  // Taking just the last, as for other options, would drop the first one's keeps in silence.
  if Env.args().count(arg => arg.cut('=').0 == "--answers") > 1 {
    return stop(cannot_start, "--answers can only be given once")
  }

  planned_day = PlannedDay.new(options.on, time.date(Clock.now())) catch past {
    return stop(cannot_start, "--on can't be before today, which is {past.today} in UTC")
  }

  given = if options.answers is some(file) {
    text = io.read(file.path()) catch e { return stop(cannot_start, "{e}") }
    answers.parse(text, planned_day) catch e {
      return match e {
        answers.EmptyFile(_) =>
          stop(cannot_start, "the answers file is empty, so it may have been cut short")
        answers.Refusal { line, problem } => refuse_line(line, problem.message)
      }
    }
  } else {
    List<answers.Answer>()
  }

  top = name_of(options.folder) catch e { return stop(cannot_start, "{e}") }
  policy = scan.Policy {
    litter_patterns: options.litter,
    counts_atime: options.atime,
    counts_ctime: options.ctime,
    finished: Finished.new(given, top),
  }

  kept_paths = sites.kept_paths(given, top, planned_day)
  scan.Walk { tree, departed_keeps } = scan.walk(
    options.folder.path(),
    top,
    policy,
    kept_paths,
  ) catch e {
    return stop(cannot_start, "{e}")
  }

  located = sites.locate(tree, departed_keeps, given)
  kept = sites.kept_folders(located, planned_day) catch lost {
    for keep in lost.keeps { _ = refuse_line(keep.answer.line, why_lost(keep)) }
    return cannot_start
  }

  planned_at = planned_day.moment(Clock.now())
  chosen = plan.make(tree, figures, planned_at, kept)
  output = match options.show {
    :summary => {
      lone = lone_files.find(tree, chosen, figures, planned_at)
      cost_of = costs.of_keeps(tree, chosen, figures, planned_at, kept)
      answered = located.map(answer => outcomes.of(answer, chosen, cost_of, planned_day))
      report.summary(tree, chosen, figures, lone, answered, planned_day).into_bytes()
    }
    :decisions => report.decisions(tree, chosen).into_bytes()
    :paths0 => report.raw_paths(tree, chosen)
  }

  io.with_stdout(print => print(output)) catch e {
    return stop(output_lost, "the output is incomplete: {e}")
  }

  unreadable = tree.doubts.count(doubt => doubt.reason is :unreadable(_))
  if unreadable == 0 { return 0 }
  stop(partly_unreadable, "{unreadable.with_noun("entry", "entries")} couldn't be read")
}
