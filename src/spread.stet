// Moves a row of labels apart until none overlap, and no further than it has to.

pub data Wish { center: F64, width: F64 }

// Labels that touch, and so move together. Each would like the row to start somewhere, and `total`
// is the sum of those places.
data Group { count: Size, total: F64 }

fn Group.start(self) -> F64 { @total / F64(@count) }

// Returns each label's center. They keep their order, and stay between `left` and `right`, which
// have to leave room for them all.
pub fn centers(wishes: [Wish], left: F64, right: F64) -> List<F64> {
  var groups = List<Group>(), offsets = List<F64>(), used = 0.0
  for wish in wishes {
    offset = used + wish.width / 2.0
    offsets.push(offset)
    used += wish.width

    var group = Group { count: 1, total: wish.center - offset }
    while groups.last() is some(before) and before.start() > group.start() {
      group = Group { count: before.count + group.count, total: before.total + group.total }
      _ = groups.pop()
    }

    groups.push(group)
  }

  var placed = List<F64>()
  for group in groups {
    start = max(left, min(group.start(), right - used))
    for _ in 0..group.count { placed.push(start + offsets[placed.size]) }
  }

  placed
}
