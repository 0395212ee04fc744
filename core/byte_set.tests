// Has the offsets at which `flags` is true.
pub fn set_of(flags: [Bool]) -> ByteSet {
  var set = ByteSet(), start = 0
  for run in flags.chunks_by(flag => flag) {
    if run[0] { set.push(Stretch { start, end: start + run.size }) }
    start += run.size
  }

  set
}

type Near = Int where 0 <= it <= 40

test "the first stretch is cut to the part that's asked about" {
  set = set_of([false, true, true, true, false, true])
  expect set.first_in(each(0, 1), each(4, no_end)) == Stretch { start: 1, end: 4 }
  expect set.first_in(2, 3) == Stretch { start: 2, end: 3 }
  expect set.first_in(4, no_end) == Stretch { start: 5, end: 6 }
  (from, to) = each((0, 1), (2, 2), (3, 2), (4, 5), (6, no_end))
  expect set.first_in(from, to) is none
}

test "everything is one open range" {
  expect ByteSet.everything().first_in(7, no_end) == Stretch { start: 7, end: no_end }
}

test "a part of a set has just its offsets in that part" (flags: [Bool], from: Near, to: Near) {
  var part = ByteSet()
  part.push_part_of(set_of(flags), from, to)
  expect part == set_of(List.filled_by(flags.size, at => flags[at] and from <= at < to))
}

// Joins one pair at a time.
fn plainly_joined(take ranges: List<Stretch>, count: Int) -> List<Stretch> {
  while ranges.size > count {
    var best = 1
    for at in 2..ranges.size {
      if ranges[at].start - ranges[at - 1].end < ranges[best].start - ranges[best - 1].end {
        best = at
      }
    }

    end = ranges.remove(best).end
    ranges[best - 1] = Stretch { start: ranges[best - 1].start, end }
  }

  ranges
}

test "ranges are joined across the shortest spaces, earliest first" (flags: [Bool]) {
  set = set_of(flags)
  for count in 1..set.ranges.size + 2 {
    expect set.joined(count).ranges == plainly_joined(set.ranges, count)
  }
}
