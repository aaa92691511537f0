import ./job_file

const mill_road: Str = embed "../examples/mill-road.txt"

fn report_after(from: Str, to: Str) -> Report {
  job = job_file.parse(mill_road.replace(from, to))
  Report(job, Plan(job))
}

fn stock_results(report: Report) -> List<Text> { report.tables[1].rows.map(row => row.cells[5]) }

test "if no pole passes, it says so, and by how much the highest misses" {
  report = report_after("clearance 6.5", "clearance 8.5")
  expect report.findings() == """
    No pole in stock passes at P3. The highest, 14 m, is shown.
    P3 to P4 is 0.46 m too low at station 176.0 on the hot day.
    """
  expect stock_results(report).all(result => result == "too low")
}

test "a low span that the new pole can't raise is explained" {
  report = report_after("clearance 5.8", "clearance 6.1")
  expect report.notes[0].text
    == "P4 to P5 is 0.03 m too low at station 262.0 on the hot day. A longer pole at P3 wouldn't help."
  expect stock_results(report)[1..3] == ["too low", "too low elsewhere"]
}

test "uplift at an end pole comes with a caution" {
  expect report_after("P1 at 0 wire 8.1", "P1 at 0 wire 4").notes[1].text
    .ends_with("N. That leaves out any span beyond it.")
}

test "tensions that look swapped are questioned" {
  expect report_after("hot 1.3", "hot 4").findings().ends_with("Are they swapped?")
}

test "stock is listed by length" {
  rows = report_after("stock 9 ", "stock 13 ").tables[1].rows
  expect rows.map(row => row.cells[0]) == ["10 m", "11 m", "12 m", "13 m", "14 m"]
}

expect force(0.001) == "1 N"
expect signed(0) == "0.00"
expect meters(10) == "10 m"
