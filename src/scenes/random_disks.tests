// Compares every report on a random disk with the model's.
import tasks
import time
import server/scenarios { CommandResult, run_command }
import ../disks { Seen, random_lab }
import ../expected { lines_of }
import ../main { Show }
import ../model

fn check_summary(seen: Seen, has_day: Bool, report: Str) {
  var sections = report.split_text("\n\n").map(section => lines_of(section))
  expect sections.remove(0) == expected.heading_lines(seen.world, has_day)
  expect sections.remove(0) == expected.bundle_lines(seen.world)

  lone_files = expected.lone_file_lines(seen)
  if lone_files.size > 0 { expect sections.remove(0)[2..] == lone_files }

  if seen.answers.size > 0 {
    expect sections.remove(0)[2..] == expected.answer_lines(seen)
  }

  if seen.troubles.size > 0 {
    expect sections.remove(0)[2..].sorted() == expected.trouble_lines(seen)
  }

  expect sections.is_empty()
}

fn compare_with_model(seed: Int, has_answers: Bool = false, has_day: Bool = false) {
  lab = random_lab(seed, has_answers, has_day)
  seen = lab.seen()
  scenarios.run(main.main, autostart: false, () => {
    lab.write()
    runs = Show.all.map(show => run_command("{lab.arguments()} --show {show.name}"))
    refusals = expected.refusals(seen)
    if refusals != "" {
      expect runs.all(run => run == CommandResult { exit_code: 2, stderr: refusals })
      return
    }

    [summary, decisions, paths] = runs else panic("each way to show a plan is checked below")
    check_summary(seen, has_day, summary.stdout)
    expect lines_of(decisions.stdout) == expected.decision_lines(seen.world)
    expect paths.stdout
      == seen.world.bundles().map(bundle => expected.shown(bundle) + "\0").join("")

    denied = seen.troubles.count(trouble => trouble.1 is :denied)
    complaint = "coldsurvey: {denied.with_noun("entry", "entries")} couldn't be read\n"
    for run in runs {
      expect (run.exit_code, run.stderr) == if denied > 0 { (1, complaint) } else { (0, "") }
    }
  })
}

const disk_count = 500

test "500 random disks agree with the model" with scenarios {
  compare_with_model(each(0..disk_count))
}

test "the 500 random disks have enough bundles, lone files, doubts and hard links" {
  all_seen = List.filled_by(disk_count, seed => random_lab(seed).seen())
  sending = all_seen.filter(seen => seen.world.bundles().size > 0)
  expect sending.count(seen => seen.world.bundles().size > 1) > 20
  expect sending.count(seen => seen.world.lone_files().size > 0) > 20
  expect sending.count(seen => seen.troubles.any(trouble => trouble.1 is :denied)) > 20
  expect sending.count(seen => seen.troubles.any(trouble => trouble.1 is :future(_))) > 20
  expect sending.count(seen => seen.troubles.any(trouble => trouble.1 is :mount)) > 10
  expect sending.count(seen => seen.world.after_sending(seen.world.bundles()).1 > 0) > 20
}

test "any random disk agrees with the model" (seed: u32) with scenarios { compare_with_model(seed) }

test "500 random disks with random answers agree with the model" with scenarios {
  compare_with_model(each(0..disk_count), has_answers: true)
}

test "the 500 random disks' answers have enough of each state, and change enough plans" {
  all_seen = List.filled_by(disk_count, seed => random_lab(seed, has_answers: true).seen())
  accepted = all_seen.filter(seen => expected.refusals(seen) == "")
  expect all_seen.size - accepted.size > 20
  for state in ["in force", "lapsed", "not found", "newer work"] {
    expect accepted.count(seen => seen.answers.any(said => expected.state(seen, said) == state))
      > 20
  }

  worlds = accepted.map(seen => seen.world)
  expect worlds.count(world => world.kept.any(folder => world.cost(folder) > 0)) > 20
  expect worlds.count(world => world.kept.any(folder => not world.folders.has(folder))) > 20
  expect worlds.count(world => world.bundles() != model.World { ..world, finished: [] }.bundles())
    > 20
}

test "any random disk with random answers agrees with the model" (seed: u32) with scenarios {
  compare_with_model(seed, has_answers: true)
}

test "500 random disks that are planned for a random day agree with the model" with scenarios {
  compare_with_model(each(0..disk_count), has_answers: each(false, true), has_day: true)
}

test "the 500 random disks' days change enough plans, lapse enough keeps and pass future dates" {
  all_seen =
    List.filled_by(disk_count, seed => random_lab(seed, has_answers: true, has_day: true).seen())
  expect all_seen.count(seen => {
    seen.world.bundles() != model.World { ..seen.world, days_ahead: 0 }.bundles()
  }) > 20

  expect all_seen.count(seen => seen.answers.any(said => {
    said.is_keeping(model.World { ..seen.world, days_ahead: 0 }) and not said.is_keeping(seen.world)
  })) > 20

  expect all_seen.count(seen => seen.troubles.any(trouble => {
    trouble.1 is :future(idle_days) and idle_days + seen.world.days_ahead >= 0
  })) > 20
}

test "any random disk that's planned for a random day agrees with the model" (
  seed: u32,
  has_answers: Bool,
) with scenarios {
  compare_with_model(seed, has_answers, has_day: true)
}

test "a plan for a later day is the one that waiting for it gives" with scenarios {
  lab = random_lab(each(0..disk_count), has_answers: true, has_day: true)

  // Waiting makes a date from the future look right, so those are left to the model.
  if lab.seen().troubles.any(trouble => trouble.1 is :future(-1)) { return }

  scenarios.run(main.main, autostart: false, () => {
    lab.write()
    day = lab.planned_day() else panic("it has a day")
    planned = Show.all.map(show => run_command("{lab.arguments()} --show {show.name}"))
    plain = lab.arguments().replace(" --on {day}", "")
    evening = time.parse("{day}T23:59:00Z") else panic("it's a real time")
    _ = tasks.sleep(evening - Clock.now())

    expect Show.all.map(show => run_command("{plain} --show {show.name}"))
      == planned.map(run => CommandResult {
        ..run,
        stdout: run.stdout.replace("Planned for {day}.\n", ""),
      })
  })
}
