fn spread(wanted: [F64]) -> List<F64> {
  centers(wanted.map(center => Wish { center, width: 10.0 }), 0.0, 100.0)
}

expect spread([]).is_empty()
expect spread([20.0, 70.0]) == [20.0, 70.0]
expect spread([20.0, 50.0, 50.0]) == [20.0, 45.0, 55.0]
expect spread([0.0, 1.0, 100.0]) == [5.0, 15.0, 95.0]

test "labels never overlap, or leave their row" (labels: List<(u8, u8)>, slack: u8) {
  wishes = labels.map(((center, width)) => Wish { center: F64(center), width: F64(width) })
  right = wishes.sum(wish => wish.width) + F64(slack)
  placed = centers(wishes, 0.0, right)
  expect placed.size == wishes.size

  var edge = 0.0
  for index, wish in wishes {
    expect placed[index] - wish.width / 2.0 >= edge - 1e-9
    edge = placed[index] + wish.width / 2.0
  }

  expect edge <= right + 1e-9
}
