// The tests in this folder run the real main on a simulated machine, whose clock says 2027-03-01.
// This file sets that machine up, and surveys its folder lab.
import sim
import server/scenarios { CommandResult, run_command, write_file }
import ../dates { set_age }
import ../main
import ../prices { Prices, million }

// A kB saves 1.00. A bundle costs 7.00 once it has been idle for 100 days, and 3.00 after 1,000.
pub fn lab_prices() -> Prices {
  Prices {
    months: 1,
    hot: million * million,
    cold: 0,
    store: 2 * million,
    recall: 10 * million,
    recall_per_gb: 0,
    bands: [(100, 500_000), (1000, 100_000)],
  }
}

// The terms of the owner's cases. A kB saves 36.00, and a bundle costs nothing once it has been
// idle this long.
pub fn owners_prices(idle_days: Int) -> Prices {
  Prices { ..lab_prices(), months: 36, store: 0, recall: 0, bands: [(idle_days, 100_000)] }
}

pub fn write_terms(prices: Prices) { write_file("terms", prices.json()) }

pub fn write_blocks(path: Str, blocks: Int, idle_days: Int) {
  write_file(path, List.filled(blocks * 4096, u8(1)))
  set_age(path, idle_days)
}

// Runs a scene on a machine with these files below lab. Each has a name, a size in blocks of 4,096
// bytes, and the days since it was changed.
pub fn with_lab(files: [(Str, Int, Int)], scene: fn()) {
  scenarios.run(main.main, autostart: false, files: [("terms", lab_prices().json())], () => {
    for (name, blocks, idle_days) in files { write_blocks("lab/{name}", blocks, idle_days) }
    scene()
  })
}

// The owner's cases have their own terms, and new files of one block.
pub fn with_new_files(prices: Prices, names: [Str], scene: fn()) {
  with_lab(names.map(name => (name, 1, 0)), () => {
    write_terms(prices)
    scene()
  })
}

pub fn survey(options: Str = "") -> CommandResult { run_command("-t terms lab {options}") }

pub fn answered(lines: Str, options: Str = "") -> CommandResult {
  write_file("answers", lines)
  survey("--answers answers {options}")
}

pub fn cents_in(money: Str) -> Int? { money.replace(".", "").to_int() }

// Surveys lab, and makes the change just before the survey's `operation`th file operation. Returns
// none if it didn't have that many.
pub fn survey_during(operation: Int, options: Str, change: fn()) -> CommandResult? {
  (result, changed) = sim.pause_at_file_operation(
    operation,
    1m,
    () => survey(options),
    _ => {
      change()
      true
    },
  )

  if changed is none { none } else { result }
}

// A survey of a few files makes fewer file operations than this.
pub const most_operations = 120
