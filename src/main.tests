// These tests run the real main on a simulated machine.
import server/scenarios { CommandResult, run_command }

test "terms that are missing or wrong stop the survey" with scenarios {
  scenarios.run(main, autostart: false, files: [("bad.json", `{"months": 0}`)], () => {
    expect run_command("-t x")
      == CommandResult { exit_code: 2, stderr: "coldsurvey: \"x\": no such file or folder\n" }
    expect run_command("-t bad.json") == CommandResult {
      exit_code: 2,
      stderr: "coldsurvey: bad.json: \"months\": must be 1 to 1200\n",
    }
  })
}
