import ./examples { report_after, report_for }
import ./random_job

// Returns the lines of a plain report that follow the one about the wire.
fn what_was_read(report: Report) -> List<Text> {
  after = report.plain_text().cut_text("whole centimeters.\n").1 else panic("it gives the wire")
  after.lines().map(line => copy line)
}

test "a crossing that's run into a comment is seen to be missing" {
  report = report_after("5.2\nclearance 6.5", "5.2 # fieldsclearance 6.5")
  expect report.verdict.text.starts_with("Set the 9 m pole")
  expect what_was_read(report) == [
    "Read from the job: poles 5, stock 5, ground points 21, crossings 1.",
    "From 262 to 268, needs 5.80: Farm track",
  ]
}

const lane = """
  weight 0.43 kg/m
  hot 1.3 kN
  cold 3.6 kN
  clearance 5.2
  pole A at 0 wire 8.1
  replace B at 70
  pole C at 135 wire 8.1
  attach 0.3 below top
  stock 10 buried 1.6
  stock 12 buried 1.8
  ground 0 104.1
  ground 36 104.4
  ground 135 103.2
  """

test "a job with no crossings says so" {
  expect what_was_read(report_for(lane))
    == ["Read from the job: poles 3, stock 2, ground points 3, crossings 0."]
}

test "crossings are listed in the file's order, with their own stations and clearances" {
  report = report_for("""
    {lane}
    clearance 5.8 from 120.240 to 150 Yard
    clearance 6.5 from 30 to 42.5 Lane
    clearance 4 from -5 to 3
    """)
  expect what_was_read(report) == [
    "Read from the job: poles 3, stock 2, ground points 3, crossings 3.",
    "From 120.24 to 150, needs 5.80: Yard",
    "From 30 to 42.5, needs 6.50: Lane",
    "From -5 to 3, needs 4.00: Crossing",
  ]
}

test "a crossing's own figures are listed from the top down, on that crossing alone" {
  wires = [("Phone", 2, "5.5"), ("Fiber", 3, "6.5"), ("Neutral", 1, "1")].map(
    ((name, below, own)) => """
      wire {name} below {below}
      wire {name} gap 0.5
      wire {name} weight 0.43 kg/m
      wire {name} hot 1.3 kN
      wire {name} cold 3.6 kN
      wire {name} clearance 4
      wire {name} clearance {own} from 30 to 42
      wire {name} at {8 - below} on A
      """
  )
  report = report_for("""
    {lane}
    {wires.join("\n")}
    clearance 6.5 from 30 to 42 Lane
    clearance 6 from 30 to 50 Yard
    clearance 7 from 35 to 42 Gate
    """)
  own = "1.00 for Neutral, 5.50 for Phone, 6.50 for Fiber"
  expect what_was_read(report) == [
    "Read from the job: poles 3, stock 2, ground points 3, crossings 3, lower wires 3, fixed heights 3.",
    "From 30 to 42, needs 6.50, {own}: Lane",
    "From 30 to 50, needs 6.00: Yard",
    "From 35 to 42, needs 7.00: Gate",
  ]
}

const stops = ascii_set(",.")

fn is_number(word: Str) -> Bool { word.to_float() is not none }

test "no name stands beside a number with only a space between them" (_run: u32) {
  var job = random_job.with_lower_wires()
  for level in 1..job.wires.size { job.wires[level].name = "{level}" }
  for index in 0..job.poles.size { job.poles[index].name = "{4470 + index}" }
  for edit crossing in job.crossings { crossing.name = "66" }

  // Two spaces part the columns of a table.
  for line in Report(job, Plan(job)).plain_text().lines() {
    words = line.split(' ').list()
    for index in 1..words.size {
      expect not (is_number(words[index - 1]) and is_number(words[index].trim_chars(stops)))
    }
  }
}
