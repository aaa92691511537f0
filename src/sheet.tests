import ./job_file

const mill_road: Str = embed "../examples/mill-road.txt"

fn sheet_for(text: Str) -> Text {
  job = job_file.parse(text)
  plan = Plan(job)
  draw(job, plan, Report(job, plan))
}

// Leaves out the key, which has a sample of each mark.
fn side_view_for(text: Str) -> Text {
  sheet = sheet_for(text)
  from_start = sheet.cut_text("<g class='side-view'>").1 else panic("a sheet has a side view")
  from_start.cut_text("</g>").0
}

test "each span's tightest spot is marked and labeled" {
  view = side_view_for(mill_road)
  expect view.count("<circle class='spot'") == 4 and not view.contains("TOO LOW")
  expect view.contains(each(">6.51 m hot<", ">needs 6.50<", ">0.01 to spare<", ">new 11 m pole<"))
}

test "a spot that's too low stands out" {
  view = side_view_for(mill_road.replace("clearance 6.5", "clearance 8.5"))
  expect view.count("<circle class='spot low'") == 1
  expect view.contains(each(">0.46 TOO LOW<", ">14 m pole tried<", "class='failed-pole'"))
}

test "a pole has an arrow only if it's pulled upward" {
  expect side_view_for(mill_road).count("<polygon class='uplift'") == 1
  expect side_view_for(mill_road).contains(">uplift 45 N<")
  expect side_view_for(mill_road.replace("cold 3.6", "cold 2")).count("<polygon class='uplift'")
    == 0
}

test "names can't become markup" {
  sheet = sheet_for(mill_road.replace("Mill Road", "<b>A&B").replace("P2", "<i>"))
  expect not sheet.contains(each("<b>", "<i>", "A&B"))
}

test "the sheet has the verdict, the warnings, both tables and the inputs" {
  expect sheet_for(mill_road).contains(
    each(
      ">Mill Road crossing</text>",
      ">Set the 11 m pole at P3, 1.7 m deep.",
      ">The cold wire would pull P3 upward with 45 N.<",
      ">Tightest spot in each span, with the 11 m pole<",
      ">chosen<",
      ">Wire 0.43 kg/m. Horizontal tension 1.3 kN hot, 3.6 kN cold.",
    )
  )
}

test "a short line fits on A3, and a sheet grows for what doesn't" {
  expect sheet_for(mill_road).contains("width='420.00mm' height='297.00mm'")
  expect not sheet_for(mill_road.replace("P2", "P2".repeat(100))).contains("width='420.00mm'")
  expect not sheet_for(mill_road + "stock 20 buried 2\n".repeat(30)).contains("height='297.00mm'")
}

test "a line with many labels is drawn at least as wide as they are" {
  expect sheet_for(mill_road).contains("Horizontal scale 1:1000")
  expect sheet_for(mill_road.replace("P2", "P2".repeat(60))).contains("Horizontal scale 1:750")
}

test "a crossing's label gives the general clearance if that's greater" {
  expect not sheet_for(mill_road.replace("clearance 5.8", "clearance 3")).contains("needs 3.00")
}
