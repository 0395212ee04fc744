// The terms in which claims speak of the stream that was sent. An exclusive-or treats each byte
// position by itself, so they're about one position at a time.

import ./packet_set { PacketNumber, PacketSet }
import ./xor { byte_at }

const number_count = 1 << 32

// The byte at position `at` of each data packet of some stream, by packet number. It can also
// stand for a change: the exclusive-or of two streams, which is zero wherever they're the same.
pub spec data Column { at: Int, bytes: List<u8> }

pub spec fn Column.of(self, number: Int) -> u8 { byte_at(@bytes, number) }

// The exclusive-or of the packets in a list.
pub spec fn Column.sum(self, numbers: [PacketNumber]) -> u8 {
  last = numbers.last() else return 0
  @sum(numbers[..numbers.size - 1]) ^ @of(last)
}

// The exclusive-or of the packets in a set.
pub spec fn Column.total(self, set: PacketSet) -> u8 { @total_below(set, number_count) }

spec fn Column.total_below(self, set: PacketSet, end: Int) -> u8 {
  if end <= 0 { return 0 }
  @total_below(set, end - 1) ^ @term(set, end - 1)
}

spec fn Column.term(self, set: PacketSet, number: Int) -> u8 {
  if set.contains(number) { @of(number) } else { 0 }
}

pub spec fn Column.matches_from(self, start: Int, other: Column) -> Bool {
  every n: Int {
    if n >= start { @of(n) == other.of(n) }
  }
}

// Returns this column, with some bits flipped in one packet's byte.
pub spec fn Column.flipped(self, number: PacketNumber, bits: u8) -> Column {
  opaque

  claim every n: Int {
    result.of(n) == if n == number { @of(n) ^ bits } else { @of(n) }
  }

  claim every set: PacketSet {
    result.total(set) == if set.contains(number) { @total(set) ^ bits } else { @total(set) }
  }

  size = max(@bytes.size, number + 1)
  padded = @bytes + repeated_byte(0, size - @bytes.size)
  after = Column { ..self, bytes: padded.with_item_at(number, @of(number) ^ bits) }
  prove every set: PacketSet {
    after.total(set) == if set.contains(number) { @total(set) ^ bits } else { @total(set) }
  } by {
    flipped_below(self, after, set, number, bits, number_count)
  }

  after
}

// A change to just one packet.
pub spec fn change_to(number: PacketNumber) -> Column {
  opaque

  claim every n: Int {
    result.of(n) == if n == number { 1 } else { 0 }
  }

  claim every set: PacketSet {
    result.total(set) == if set.contains(number) { 1 } else { 0 }
  }

  blank = Column { at: 0, bytes: [] }
  prove every set: PacketSet { blank.total(set) == 0 } by {
    prove every end in 0..=number_count { blank.total_below(set, end) == 0 }
  }

  blank.flipped(number, 1)
}

proof fn flipped_below(
  before: Column,
  after: Column,
  set: PacketSet,
  number: PacketNumber,
  bits: u8,
  end: Int,
) {
  require every n: Int {
    after.of(n) == if n == number { before.of(n) ^ bits } else { before.of(n) }
  }

  claim after.total_below(set, end)
    == before.total_below(set, end) ^ if number < end and set.contains(number) { bits } else { 0 }

  if end > 0 {
    flipped_below(before, after, set, number, bits, end - 1)
    regroup(
      before.total_below(set, end - 1),
      if number < end - 1 and set.contains(number) { bits } else { 0 },
      before.term(set, end - 1),
      if number == end - 1 and set.contains(number) { bits } else { 0 },
    )
  }
}

pub proof fn total_of_same(a: Column, b: Column, set: PacketSet) {
  require every n: Int {
    if set.contains(n) { a.of(n) == b.of(n) }
  }

  claim a.total(set) == b.total(set)
}

pub proof fn sum_of_same(a: Column, b: Column, numbers: [PacketNumber]) {
  require every number in numbers { a.of(number) == b.of(number) }
  claim a.sum(numbers) == b.sum(numbers)
}

pub proof fn sum_of_zeros(column: Column, numbers: [PacketNumber]) {
  require every number in numbers { column.of(number) == 0 }
  claim column.sum(numbers) == 0
}

pub proof fn total_of_none(column: Column, set: PacketSet) {
  require every n: Int { not set.contains(n) }
  claim column.total(set) == 0

  prove every end in 0..=number_count { column.total_below(set, end) == 0 }
}

pub proof fn total_of_one(column: Column, set: PacketSet, number: PacketNumber) {
  require every n: Int { set.contains(n) == (n == number) }
  claim column.total(set) == column.of(number)

  prove every end in 0..=number_count {
    column.total_below(set, end) == if number < end { column.of(number) } else { 0 }
  }
}

pub proof fn total_after_toggle(
  column: Column,
  before: PacketSet,
  after: PacketSet,
  number: PacketNumber,
) {
  require every n: Int { after.contains(n) == (before.contains(n) != (n == number)) }
  claim column.total(after) == column.total(before) ^ column.of(number)

  toggled_below(column, before, after, number, number_count)
}

proof fn toggled_below(
  column: Column,
  before: PacketSet,
  after: PacketSet,
  number: PacketNumber,
  end: Int,
) {
  require every n: Int { after.contains(n) == (before.contains(n) != (n == number)) }
  claim column.total_below(after, end)
    == column.total_below(before, end) ^ if 0 <= number < end { column.of(number) } else { 0 }

  if end > 0 {
    toggled_below(column, before, after, number, end - 1)
    regroup(
      column.total_below(before, end - 1),
      if 0 <= number < end - 1 { column.of(number) } else { 0 },
      column.term(before, end - 1),
      if number == end - 1 { column.of(number) } else { 0 },
    )
  }
}

pub proof fn total_after_toggle_all(column: Column, a: PacketSet, b: PacketSet, both: PacketSet) {
  require every n: Int { both.contains(n) == (a.contains(n) != b.contains(n)) }
  claim column.total(both) == column.total(a) ^ column.total(b)

  all_toggled_below(column, a, b, both, number_count)
}

proof fn all_toggled_below(column: Column, a: PacketSet, b: PacketSet, both: PacketSet, end: Int) {
  require every n: Int { both.contains(n) == (a.contains(n) != b.contains(n)) }
  claim column.total_below(both, end) == column.total_below(a, end) ^ column.total_below(b, end)

  if end > 0 {
    last = end - 1
    all_toggled_below(column, a, b, both, last)
    prove column.term(both, last) == column.term(a, last) ^ column.term(b, last)
    regroup(
      column.total_below(a, last),
      column.total_below(b, last),
      column.term(a, last),
      column.term(b, last),
    )
  }
}

pub proof fn regroup(a: u8, b: u8, c: u8, d: u8) { claim (a ^ b) ^ (c ^ d) == (a ^ c) ^ (b ^ d) }
