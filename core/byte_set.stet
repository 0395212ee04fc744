// A set of a recording's byte offsets, kept as ranges.

// No offset in a packet is this high, so a range that ends here is open-ended.
pub const no_end = 1 << 48

pub type Position = Int where 0 <= it <= no_end

// The offsets in `start..end`.
pub data Stretch { start: Position, end: Position } where start < end

// Returns none if it's open-ended.
pub fn Stretch.size(self) -> Size? {
  if @end == no_end { none } else { @end - @start }
}

pub type ByteSet { pub readonly ranges: List<Stretch> = [] }
  // The ranges are in order, and never touch.
  claim every later in 0..@ranges.size {
    every earlier in 0..later { @ranges[earlier].end < @ranges[later].start }
  }

pub spec fn ByteSet.has(self, offset: Int) -> Bool {
  opaque
  any range in @ranges { range.start <= offset < range.end }
}

pub spec fn ByteSet.has_all_in(self, from: Int, to: Int) -> Bool {
  every offset in from..to { @has(offset) }
}

pub spec fn ByteSet.has_none_in(self, from: Int, to: Int) -> Bool {
  every offset in from..to { not @has(offset) }
}

pub fn ByteSet.new() -> ByteSet {
  claim every offset: Int { not result.has(offset) }

  ByteSet {}
}

pub fn ByteSet.everything() -> ByteSet {
  claim every offset: Int { result.has(offset) == (0 <= offset < no_end) }

  ByteSet { ranges: [Stretch { start: 0, end: no_end }] }
}

// Adds a range after all the others.
pub fn ByteSet.push(edit self, range: Stretch) {
  proved require every offset: Int {
    if @has(offset) { offset + 1 < range.start }
  }

  claim @ranges == old @ranges + [range]
  claim every offset: Int {
    @has(offset) == ((old self).has(offset) or range.start <= offset < range.end)
  }

  prove every earlier in @ranges { @has(earlier.end - 1) }
  @ranges.push(range)
}

// Adds the offsets that `other` has in `from..to`, after all the others.
pub fn ByteSet.push_part_of(edit self, other: ByteSet, from: Position, to: Position) {
  proved require every offset: Int {
    if @has(offset) { offset + 1 < from }
  }

  claim every offset: Int {
    @has(offset) == ((old self).has(offset) or (from <= offset < to and other.has(offset)))
  }

  var at = from
  while other.first_in(at, to) is some(range) {
    decreases no_end - at
    invariant from <= at and (at == from or at == to or (at < to and not other.has(at)))
    invariant every offset: Int {
      @has(offset) == ((old self).has(offset) or (from <= offset < at and other.has(offset)))
    }

    @push(range)
    at = range.end
  }
}

// Returns the first unbroken stretch that the set has in `from..to`.
pub inline fn ByteSet.first_in(self, from: Position, to: Position) -> Stretch? {
  claim @has_none_in(from, result?.start else to)
  claim if result is some(found) {
    from <= found.start
      and @has_all_in(found.start, found.end)
      and (found.end == to or (found.end < to and not @has(found.end)))
  }

  // An ordinary pass is always in its first range, and needs no search.
  var range = try @ranges.first()
  if range.end <= from {
    range = try @ranges.get(@ranges.partition_point(each => each.end <= from))
  }

  (start, end) = (max(range.start, from), min(range.end, to))
  if start < end { Stretch { start, end } } else { none }
}

// Returns a set of at most `count` ranges, by joining neighbors across the shortest spaces.
pub fn ByteSet.joined(self, count: Int) -> ByteSet {
  require count >= 1
  claim result.ranges.size == min(count, @ranges.size)
  claim every offset: Int {
    if @has(offset) { result.has(offset) }
  }

  // Only whole spaces are added, and none while a shorter one, or an earlier one as short, is left.
  claim every range in result.ranges { @has(range.start) and @has(range.end - 1) }
  claim every added in 0..@ranges.size - 1 {
    every left in 0..@ranges.size - 1 {
      if result.has(@ranges[added].end) and not result.has(@ranges[left].end) {
        saving = @space_size(left) - @space_size(added)
        saving > 0 or (saving == 0 and added < left)
      }
    }
  }

  joins = @ranges.size - count
  if joins <= 0 { return self }
  spaces = List.filled_by(@ranges.size - 1, at => @space_after(at))
  shortest_first = spaces.sorted()
  last_joined = shortest_first[joins - 1]

  // No two spaces have the same place, so just `count - 1` of them come after the last one joined.
  prove every at in 0..spaces.size { spaces[at].0 == @space_size(at) and spaces[at].1 == at }
  prove spaces.count(each => each > last_joined) == count - 1

  var joined = ByteSet(), start = @ranges[0].start
  for at, space in spaces {
    invariant joined.ranges.size == spaces[..at].count(each => each > last_joined)
    invariant start <= @ranges[at].start and @has(start)
    invariant every range in joined.ranges { @has(range.start) and @has(range.end - 1) }
    invariant every offset: Int {
      if joined.has(offset) { offset + 1 < start } else { offset >= start or not @has(offset) }
    }

    invariant every earlier in 0..at {
      end = @ranges[earlier].end
      (spaces[earlier] > last_joined) == (end < start and not joined.has(end))
    }

    if space > last_joined {
      joined.push(Stretch { start, end: @ranges[at].end })
      start = @ranges[at + 1].start
    }
  }

  joined.push(Stretch { start, end: @ranges[spaces.size].end })
  joined
}

spec fn ByteSet.space_size(self, at: Int) -> Int {
  (@ranges.get(at + 1)?.start else 0) - (@ranges.get(at)?.end else 0)
}

// Returns the size of the space after a range, and then its place, so that the earlier of two that
// tie comes first.
fn ByteSet.space_after(self, at: Size) -> (Int, Int) {
  require at + 1 < @ranges.size

  (@ranges[at + 1].start - @ranges[at].end, at)
}

// Each range takes a byte, and so does each space.
pub proof fn has_few_ranges(set: ByteSet, count: Size) {
  require count <= set.ranges.size
  claim count == 0 or 2 * count - 1 <= set.ranges[count - 1].end

  if count > 1 { has_few_ranges(set, count - 1) }
}
