import sim

expect Paper.a3.fit(420, 297, 10) == Page { width: 420, height: 297 }
expect Paper.a4.fit(420, 297, 10) == Page { width: 297, height: 210, reduction: 150 }
expect Paper.a4.fit(420, 297, 4) == Page { width: 297, height: 210, reduction: 144 }
expect Paper.a3.fit(421, 297, 10) == Page { width: 420, height: 297, reduction: 110 }
expect Paper.a2.fit(420, 532, 10) == Page { width: 420, height: 594 }

test "in a tie, the page is on its side" {
  expect Paper.a1.fit(420, each(297, 532, 594), 10) == Page { width: 841, height: 594 }
  expect Paper.a3.fit(430, 430, 10) == Page { width: 420, height: 297, reduction: 150 }
}

test "the page is upright if that has more room, even where the step is the same" {
  expect Paper.a3.fit(430, 431, 10) == Page { width: 297, height: 420, reduction: 150 }
}

test "half size will do, and a millimeter more won't" {
  step = each(4, 10)
  expect Paper.a4.fit(420, 594, step) == Page { width: 210, height: 297, reduction: 200 }
  expect Paper.a4.fit(421, 594, step) fails TooLarge { asked: :a4, smallest: some(:a3) }
  expect Paper.a4.fit(420, 595, step) fails TooLarge { asked: :a4, smallest: some(:a3) }
  expect Paper.a4.fit(1682, 1188, step) fails TooLarge { asked: :a4, smallest: some(:a1) }
  expect Paper.a1.fit(1683, 297, step) fails TooLarge { asked: :a1, smallest: none }
}

expect TooLarge { asked: :a4, smallest: :a2 }.describe()
  == "the sheet is too large for A4, even at half size. The smallest paper that would do is A2."

expect TooLarge { asked: :a1, smallest: none }.describe()
  == "the sheet is too large for A1, even at half size. None of the four papers would do."

// The owner's papers, on their sides.
const sizes = [(297, 210), (420, 297), (594, 420), (841, 594)]

// The largest that a sheet could be on a page, as a fraction of its own size.
fn largest(sheet: (Int, Int), page: (Int, Int)) -> F64 {
  min(1.0, min(F64(page.0) / F64(sheet.0), F64(page.1) / F64(sheet.1)))
}

fn best_way(sheet: (Int, Int), on_side: (Int, Int)) -> (Int, Int) {
  upright = (on_side.1, on_side.0)
  if largest(sheet, upright) > largest(sheet, on_side) { upright } else { on_side }
}

test "a sheet is fitted as a model that tries both ways would fit it" (_run: u32) {
  sheet = (420 + Sim.below(sim.one_of([200, 1400])), 297 + Sim.below(sim.one_of([400, 1400])))
  possible = sizes.map(size => largest(sheet, best_way(sheet, size)))
  for index, paper in Paper.all {
    page = paper.fit(sheet.0, sheet.1, sim.one_of([4, 10])) catch e {
      expect possible[index] < 0.5 and e.asked == paper
      expect e.smallest.map(other => Int(other)) == possible.find_where(size => size >= 0.5)
      continue
    }

    size = 100.0 / F64(page.reduction)
    expect (page.width, page.height) == best_way(sheet, sizes[index])
    expect max(0.5, 0.9 * possible[index]) <= size <= possible[index]
    expect (size == 1.0) == (possible[index] == 1.0)
  }
}
