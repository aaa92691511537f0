import server/scenarios { CommandResult, read_file, read_file_bytes, run_command, write_file }
import ./examples { mill_road, mill_road_phone }

const mill_road_report: Str = embed "../examples/mill-road-report.txt"
const mill_road_phone_report: Str = embed "../examples/mill-road-phone-report.txt"
const readme: Str = embed "../README.md"
const cases = embed "../test/cases/"

fn case_file(name: Str) -> Text {
  (_, bytes) = cases.first_where(file => file.0 == "{name}.txt") else panic("there's no such case")
  bytes.utf8_lossy()
}

fn with_tool(scene: fn()) {
  scenarios.run(main, autostart: false, files: [("job", mill_road)], scene)
}

fn refused(message: Str) -> CommandResult {
  CommandResult { exit_code: 2, stderr: "sag: {message}\n" }
}

// What's printed, and the exit code.

test "README.md's job gives the report that it shows" with scenarios {
  [_, job, _, stdout, _] = readme.split_text("```\n").list() else panic("it has two fenced blocks")
  with_tool(() => {
    write_file("lane.txt", job)
    expect run_command("lane.txt --text") == CommandResult { stdout }
  })
}

test "the example's report, from a file or from standard input" with scenarios {
  with_tool(() => {
    expect run_command("job --text") == CommandResult { stdout: mill_road_report }
    expect run_command("- --text", input: mill_road) == CommandResult { stdout: mill_road_report }
  })
}

test "the report of the example that has a lower wire" with scenarios {
  with_tool(() => {
    expect run_command("- --text", input: mill_road_phone)
      == CommandResult { stdout: mill_road_phone_report }
  })
}

test "the owner's reports with one wire, typed with either kind of line end" with scenarios {
  (name, exit_code) = each(("pump-house", u8(0)), ("quarry-lane", u8(1)))
  input = case_file(name).replace("\n", each("\n", "\r\n"))
  with_tool(() => {
    expect run_command("- --text", input: input)
      == CommandResult { exit_code, stdout: case_file("{name}-report") }
  })
}

test "the owner's reports with lower wires" with scenarios {
  (name, exit_code) = each(
    ("fixed-on-new-pole", u8(0)),
    ("parallel-neutral", u8(0)),
    ("no-pole-helps", u8(1)),
    ("fiber-warnings", u8(0)),
    ("close-elsewhere", u8(1)),
    ("shared-stations", u8(0)),
    ("hot-over-cold", u8(1)),
    ("orchard-row", u8(1)),
  )
  with_tool(() => {
    expect run_command("- --text", input: case_file(name))
      == CommandResult { exit_code, stdout: case_file("{name}-report") }
  })
}

test "the sheet is printed or saved, and the findings go to standard error" with scenarios {
  with_tool(() => {
    findings = mill_road_report.lines()[2..4].join("\n") + "\n"
    printed = run_command("job")
    expect printed.exit_code == 0 and printed.stderr == findings
    expect printed.stdout.starts_with("<svg ") and printed.stdout.ends_with("</svg>\n")
    expect run_command("job -o sheet.svg") == CommandResult { stderr: findings }
    expect read_file("sheet.svg") == printed.stdout
  })
}

test "it exits with 1 if no pole passes" with scenarios {
  with_tool(() => {
    result = run_command("-", input: mill_road.replace("clearance 6.5", "clearance 9"))
    expect result.exit_code == 1 and result.stderr.starts_with("No pole in stock passes")
    expect result.stdout.contains("Horizontal scale 1:")
      and result.stdout.contains("Vertical scale 1:")
  })
}

test "a warning about units goes where the others do, and leaves the exit code" with scenarios {
  warning = "A tension is more than the weight of 5 km of this wire. Check the units."
  (clearance, exit_code) = each(("6.5", u8(0)), ("12", u8(1)))
  slip = mill_road.replace("kg/m", "N/m").replace("clearance 6.5", "clearance {clearance}")
  with_tool(() => {
    drawn = run_command("-", input: slip)
    expect drawn.exit_code == exit_code and drawn.stderr.ends_with("\n{warning}\n")
    expect drawn.stdout.count(">{warning}</text>") == 1

    plain = run_command("- --text", input: slip)
    expect plain.exit_code == exit_code and plain.stdout.count("\n{warning}\n\n") == 1
  })
}

test "a hot wire near a cold one is warned of, on the sheet and on standard error" with scenarios {
  warning = "Phone: With Top hot and this wire cold, the gap is only 0.14 m at station 181.0."
  with_tool(() => {
    drawn = run_command("-", input: mill_road_phone)
    expect drawn.exit_code == 0 and drawn.stderr.ends_with("\n{warning}\n")
    expect drawn.stdout.count(">{warning}</text>") == 1
  })
}

test "a right-to-left name adds nothing invisible to plain text or standard error" with scenarios {
  // Each takes as many columns as the name that it stands in for.
  name = each("עמוד", "عمود", "12אב", "تیر\u{200c}ب")
  stand_in = "Q__Q"
  (example, renamed) =
    each((mill_road, "P1"), (mill_road, "P2"), (mill_road, "P3"), (mill_road_phone, "Phone"))
  job = example
    .replace(renamed, stand_in)
    .replace("gap 0.6", "gap 2")
    .replace("clearance 5.2", each("clearance 5.2", "clearance 9"))
  named = job.replace(stand_in, name)
  with_tool(() => {
    expect run_command("- --text", input: named).stdout
      == run_command("- --text", input: job).stdout.replace(stand_in, name)
    expect run_command("-", input: named).stderr
      == run_command("-", input: job).stderr.replace(stand_in, name)
  })
}

// Mistakes in the options or the job.

test "it exits with 2 for a mistake in the options" with scenarios {
  with_tool(() => {
    result = run_command(each("", "job --txt", "job job", "job -o"))
    expect result.exit_code == 2 and result.stdout == ""
  })
}

test "a job that can't be read is refused" with scenarios {
  with_tool(() => {
    expect run_command("other") == refused("\"other\": no such file or folder")
    expect run_command("-", input: "\nhot 3 t") == refused("line 2: 't' isn't N or kN")
    expect run_command("-", input: "") == refused("at least two ground points are needed")
  })
}

test "a job that isn't UTF-8 is refused, and leaves the last sheet as it was" with scenarios {
  with_tool(() => {
    write_file("sheet.svg", "the last sheet")
    write_file("job", concat([mill_road, "# caf", [u8(0xe9)]]))
    expect run_command("job -o sheet.svg") == refused("the job isn't UTF-8 text")
    expect read_file("sheet.svg") == "the last sheet"
  })
}

test "the owner's mistakes with lower wires" with scenarios {
  start = case_file("close-elsewhere").lines()[..29].join("\n")
  with_tool(() => {
    expect run_command("- --text", input: "{start}\nwire Phone clearance 5.5 from 78 to 91\n")
      == refused("line 30: no crossing has these two stations")
    expect run_command("- --text", input: "{start}\nwire Phone at 9.4 on C\n")
      == refused("line 30: Phone isn't under Top on C (see also line 9)")
  })
}

test "a refusal names its wire, and gives the lines of a lower one" with scenarios {
  too_slack = "wire would sag by more than the span is long, so check the weight, the tension and "
    + "their units"
  job = case_file("orchard-row")
  (input, message) = each(
    (job.replace("wire Fiber gap 0.5\n", ""), "a line is missing: wire Fiber gap METERS"),
    (
      job.replace("cold 2.5 kN", "cold 2.5 N"),
      "line 19: Fiber: from A to B, the cold {too_slack} (see also line 17)",
    ),
    (job.replace("hot 2.2 kN", "hot 2.2 N"), "Top: from A to B, the hot {too_slack}"),
    (
      job + "stock 3 buried 1.7\n",
      "line 15: Fiber wouldn't be above ground on a pole in stock (see also line 21)",
    ),
  )
  with_tool(() => {
    expect run_command("- --text", input: input) == refused(message)
  })
}

test "a wire's own figure is refused if two crossings have its stations" with scenarios {
  alike = case_file("shared-stations").replace("clearance 7 ", "clearance 6.5 ")
  (input, line) = each(
    (mill_road_phone + "clearance 7 from 168 to 184 Railway\n", 54),
    (alike + "wire Fiber clearance 5.5 from 82 to 94\n", 29),
  )
  with_tool(() => {
    expect run_command("- --text", input: input)
      == refused("line {line}: more than one crossing has these two stations")
  })
}

// Changes one byte of an example, or cuts it off there.
fn expect_refused_or_drawn(example: Str, position: u16, new_byte: u8?) {
  var bytes = copy example.bytes
  index = Int(position) % bytes.size
  if new_byte is some(byte) { bytes[index] = byte } else { bytes.truncate(index) }
  job = job_file.parse(bytes.utf8_lossy()) catch _ { return }
  plan = Plan(job)
  expect sheet.draw(job, plan, Report(job, plan)).contains("Vertical scale 1:")
}

test "a damaged job is refused or drawn, and never crashes" (position: u16, new_byte: u8?) {
  expect_refused_or_drawn(mill_road, position, new_byte)
  expect_refused_or_drawn(mill_road_phone, position, new_byte)
}

// Saving.

test "no job is saved over, whichever way the one that's read arrives" with scenarios {
  kept = each(mill_road, "\u{feff}" + mill_road.replace("\n", "\r\n"))
  (input, is_all_in_file) = each(
    (copy kept, true),
    (kept.cut('\n').1 else "", true),
    (kept.replace("hot 1.3", "hot 1.2"), false),
    (kept + "stock 16 buried 2.2\n", false),
  )
  source = each("job", "-", "other")
  options = each("-o job", "-o ./job", "--text -o ./job")
  what = if source == "job" or is_all_in_file { "the job file" } else { "a job file" }
  with_tool(() => {
    write_file("job", kept)
    write_file("other", input)
    expect run_command("{source} {options}", input: input) == refused("--out is {what}")
    expect read_file("job") == kept
  })
}

test "a job is refused as a job, even if it quotes a report" with scenarios {
  kept = each(copy mill_road_phone, case_file("quarry-lane"))
    + each("", "# Read from the job: poles 3, stock 3, ground points 4, crossings 1.\n")
  with_tool(() => {
    write_file("other", kept)
    expect run_command("job -o other") == refused("--out is a job file")
    expect read_file("other") == kept
  })
}

const not_ours = "--out is not an earlier sheet or report"

test "a survey or a job with a mistake in it isn't saved over" with scenarios {
  survey = mill_road.lines().filter(line => line.starts_with("ground")).join("\n") + "\n"
  (arguments, kept) = each(("-", survey), ("job", mill_road.replace("hot 1.3 kN", "hot 1.3")))
  with_tool(() => {
    write_file("kept", kept)

    // The survey ends the job, but isn't all of it.
    expect run_command("{arguments} -o kept", input: mill_road) == refused(not_ours)
    expect read_file("kept") == kept
  })
}

test "a file is saved over just if it's empty or has the words of a sheet or a report" (
  before: List<u8>,
  after: List<u8>,
) with scenarios {
  words = each("", "\n", "Read from the job", "read from the job:", "Read from the job:")
  held = concat([before, words, after])
  with_tool(() => {
    write_file("out", held)
    result = run_command("job --text -o out")
    if held.is_empty() or held.contains("Read from the job:") {
      expect result.exit_code == 0 and read_file("out") == mill_road_report
    } else {
      expect result == refused(not_ours) and read_file_bytes("out") == held
    }
  })
}

test "an earlier sheet or report is saved over by either" with scenarios {
  earlier = each("", " --paper A4", " --text")
  kind = each("", " --text")
  with_tool(() => {
    expect run_command("- -o out{earlier}", input: each(mill_road, mill_road_phone)).exit_code == 0
    changed = mill_road.replace("hot 1.3", "hot 1.2")
    expect run_command("- -o out{kind}", input: changed).exit_code == 0
    expect read_file("out") == run_command("-{kind}", input: changed).stdout
  })
}

test "it exits with 3 if the sheet can't be saved" with scenarios {
  with_tool(() => {
    expect run_command("job -o nowhere/sheet.svg").exit_code == 3
    expect run_command("job -o " + "long".repeat(100)).exit_code == 3
  })
}

// Paper.

test "the help has the papers" with scenarios {
  with_tool(() => {
    expect run_command("--help").stdout.contains(each("--paper SIZE", "A4, A3, A2 or A1"))
  })
}

test "any other paper, or a paper for the plain report, is a mistake" with scenarios {
  options = each(" A5", " A0", " letter", " 4", " A44", "=", "", " A4 --text", " --text")
  with_tool(() => {
    result = run_command("job -o out --paper{options}")
    expect result.exit_code == 2 and result.stdout == "" and read_file("out") is none
    expect result.stderr.lines()[0].contains("--paper")
  })
}

fn wide_title() -> Text { mill_road.replace("Mill Road crossing", "Щ".repeat(90)) }

test "the sheet is one page of the paper, saved or printed, with the same findings" with scenarios {
  short_stock = mill_road.lines().filter(line => not line.starts_with("stock")).join("\n")
    + "\nstock 9 buried 1.5\nstock 10 buried 1.6"
  (job, paper, width, height, exit_code, verdict) = each(
    (copy mill_road, "A3", 420, 297, u8(0), "Set the 11 m pole at P3, 1.7 m deep."),
    (copy mill_road_phone, "A2", 420, 594, u8(0), "Set the 12 m pole at P3, 1.8 m deep."),
    (short_stock, "a1", 841, 594, u8(1), "No pole in stock passes at P3. The highest, 10 m,"),
    (copy mill_road, "a4", 297, 210, u8(0), "Set the 11 m pole at P3, 1.7 m deep."),
    (copy mill_road_phone, "A4", 210, 297, u8(0), "Set the 12 m pole at P3, 1.8 m deep."),
    (wide_title(), "A3", 420, 297, u8(0), "Set the 11 m pole at P3, 1.7 m deep."),
  )
  with_tool(() => {
    write_file("job", job)
    stderr = run_command("job").stderr
    expect stderr.starts_with(verdict)
    expect run_command("job --paper {paper} -o sheet.svg") == CommandResult { exit_code, stderr }

    stdout = read_file("sheet.svg") else panic("it was saved")
    expect stdout.lines()[0].contains(" width='{width}.00mm' height='{height}.00mm' ")
    expect run_command("--paper {paper} job") == CommandResult { exit_code, stdout, stderr }
  })
}

const two_more_wires = """
  wire Neutral below 0.6
  wire Neutral gap 0.4
  wire Neutral weight 0.43 kg/m
  wire Neutral hot 1.3 kN
  wire Neutral cold 3.6 kN
  wire Neutral clearance 4.8
  wire Neutral clearance 5.8 from 168 to 184
  wire Neutral clearance 5 from 262 to 268
  wire Fiber below 2.2
  wire Fiber gap 0.3
  wire Fiber weight 0.1 kg/m
  wire Fiber hot 0.6 kN
  wire Fiber cold 1.6 kN
  wire Fiber clearance 4
  wire Fiber clearance 5 from 168 to 184
  wire Fiber clearance 4.4 from 262 to 268
  """

fn forty_spans() -> Text {
  poles = List.filled_by(41, index => {
    if index == 3 { "replace P3 at 180" } else { "pole P{index} at {60 * index} wire 8.1" }
  })

  """
    title Forty spans
    weight 0.43 kg/m
    hot 2.3 kN
    cold 3.6 kN
    clearance 5.2
    attach 0.3 below top
    {poles.join("\n")}
    stock 10 buried 1.6
    ground 0 100
    ground 2400 100
    """
}

test "a sheet that's too large for the paper isn't written, and a paper is advised" with scenarios {
  (input, paper, advice) = each(
    (mill_road_phone + two_more_wires, "A3", "The smallest paper that would do is A2."),
    (mill_road_phone + two_more_wires, "A4", "The smallest paper that would do is A2."),
    (wide_title(), "A4", "The smallest paper that would do is A3."),
    (forty_spans(), "A4", "The smallest paper that would do is A1."),
    (mill_road + "stock 9 buried 2\n".repeat(400), "A1", "None of the four papers would do."),
  )
  stderr = "sag: the sheet is too large for {paper}, even at half size. {advice}\n"
  with_tool(() => {
    write_file("last.svg", mill_road_report)
    expect run_command("- --paper {paper}" + each("", " -o last.svg", " -o new.svg"), input: input)
      == CommandResult { exit_code: 3, stderr }
    expect read_file("last.svg") == mill_road_report and read_file("new.svg") is none
  })
}

test "with a paper, a mistake in the job is still refused, and the job is kept" with scenarios {
  with_tool(() => {
    result = run_command("- --paper A3", input: mill_road.replace("hot 1.3 kN", "hot 1.3"))
    expect result.exit_code == 2 and result.stdout == "" and result.stderr.contains("line 5")
    expect run_command("job --paper A4 -o job") == refused("--out is the job file")
  })
}
