import ./samples { days_ago, file, finished, linked }

// Returns the name of the newest of these files, which is its position, and the date of the rest.
fn newest(files: [File]) -> (Text, Moment?) {
  var activity: Activity? = none
  for i, each_file in files {
    last = each_file.active else continue
    idle_since = each_file.idle_since() else panic("it isn't litter")
    activity =
      combined(activity, Activity { last, idle_since, file: each_file, folder: 0, name: "{i}" })
  }

  found = activity else panic("the tests' files have dates")
  (found.name, found.runner_up)
}

test "the runner-up is the newest of the other files" {
  expect newest([file(1, 5)]) == ("0", none)
  expect newest([file(1, 9), file(1, 5), file(1, 7)]) == ("1", days_ago(7))
  expect newest([file(1, 5), file(1, 9), file(1, 5)]) == ("0", days_ago(5))
}

test "two names of one file aren't rivals" {
  twin = linked(file(1, 5), 1, 2)
  expect newest([twin, file(1, 9), twin]) == ("0", days_ago(9))
  expect newest([twin, linked(file(1, 5), 2, 2)]) == ("0", days_ago(5))
}

test "a finished file is older than any that isn't" {
  expect newest([file(1, 9), finished(file(1, 5)), file(1, 2000)]) == ("0", days_ago(2000))
}
