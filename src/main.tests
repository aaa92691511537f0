import server/scenarios { CommandResult, run_command }

const mill_road: Str = embed "../examples/mill-road.txt"
const mill_road_report: Str = embed "../examples/mill-road-report.txt"

fn with_tool(scene: fn()) {
  scenarios.run(main, autostart: false, files: [("job", mill_road)], scene)
}

fn refused(message: Str) -> CommandResult {
  CommandResult { exit_code: 2, stderr: "sag: {message}\n" }
}

test "the example's report, from a file or from standard input" with scenarios {
  with_tool(() => {
    expect run_command("job") == CommandResult { stdout: mill_road_report }
    expect run_command("-", input: mill_road) == CommandResult { stdout: mill_road_report }
  })
}

test "it exits with 1 if no pole passes" with scenarios {
  with_tool(() => {
    result = run_command("-", input: mill_road.replace("clearance 6.5", "clearance 9"))
    expect result.exit_code == 1 and result.stdout.contains("No pole in stock passes")
  })
}

test "a job that can't be read is refused" with scenarios {
  with_tool(() => {
    expect run_command("other") == refused("\"other\": no such file or folder")
    expect run_command("-", input: "\nhot 3 t") == refused("line 2: 't' isn't N or kN")
    expect run_command("-", input: "") == refused("at least two ground points are needed")
  })
}
