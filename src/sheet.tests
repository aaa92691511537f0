import ./job_file

const mill_road: Str = embed "../examples/mill-road.txt"

fn sheet_for(text: Str) -> Text {
  job = job_file.parse(text)
  draw(job, Plan(job))
}

test "each span's tightest spot is marked and labeled" {
  sheet = sheet_for(mill_road)
  expect sheet.count("<circle class='spot'") == 4 and not sheet.contains("TOO LOW")
  expect sheet.contains(each(">6.51 m hot<", ">needs 6.50<", ">0.01 to spare<", ">new 11 m pole<"))
}

test "a spot that's too low stands out" {
  sheet = sheet_for(mill_road.replace("clearance 6.5", "clearance 8.5"))
  expect sheet.count("<circle class='spot low'") == 1
  expect sheet.contains(each(">0.46 TOO LOW<", ">14 m pole tried<", "class='failed-pole'"))
}

test "a pole has an arrow only if it's pulled upward" {
  expect sheet_for(mill_road).count("<polygon class='uplift'") == 1
  expect sheet_for(mill_road).contains(">uplift 45 N<")
  expect sheet_for(mill_road.replace("cold 3.6", "cold 2")).count("<polygon class='uplift'") == 0
}

test "names can't become markup" {
  sheet = sheet_for(mill_road.replace("Mill Road", "<b>A&B").replace("P2", "<i>"))
  expect not sheet.contains(each("<b>", "<i>", "A&B"))
}
