expect Scale.fitting(350.0, 350.0).ratio() == "1:1000"
expect Scale.fitting(350.1, 350.0).ratio() == "1:1250"
expect Scale.fitting(0.0, 350.0).ratio() == "1:100"
expect Scale { denominator: 750 }.ratio(150) == "1:1125"
expect Scale { denominator: 125 }.ratio(144) == "1:180"
expect Scale { denominator: 750 }.round_step(20.0) == 20

test "a round scale fits, and fills at least two thirds of the room" (extra: u16) {
  meters = 35.0 + F64(extra)
  expect 233.3 <= Scale.fitting(meters, 350.0).on_paper(meters) <= 350.0
}

test "a view puts things where its scales say" {
  along = Axis.fitting(-50.0, 250.0, 320.0, 10.0, 10.0)
  up = Axis.fitting(100.0, 120.0, 115.0, 10.0, 5.0)
  view = View { left: 20.0, top: 40.0, along, up }
  expect along.scale.ratio() == "1:1000" and up.scale.ratio() == "1:200"
  expect view.place(-50.0, 120.0) == (30.0, 45.0)
  expect view.place(250.0, 100.0) == (330.0, 145.0)
  expect view.right() == 340.0 and view.bottom() == 155.0
  expect along.ticks(30.0) == [-50, 0, 50, 100, 150, 200, 250]
}
