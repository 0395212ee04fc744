// Solves for the missing packets in a sliding window, by Gauss-Jordan elimination as each equation
// comes in.

part undetermined

import ./column {
  Column, change_to, regroup, sum_of_zeros, total_of_same, total_after_toggle,
  total_after_toggle_all, total_of_none, total_of_one,
}
import ./packet_set { PacketNumber, PacketSet }
import ./stream { Stream }
import ./xor { byte_at, xor_into }

pub const max_window = 65_535
pub type WindowSize = Int where 1 <= it <= max_window

// A place between packets, from before the first to after the last that a stream could have.
pub type Boundary = Int where 0 <= it <= 1 << 32

// Says that the exclusive-or of some missing packets is `sum`. Its pivot is the oldest of them.
type Equation { unknowns: PacketSet, sum: List<u8> }

// This is zero if the equation is true of the stream.
spec fn Equation.error(self, sent: Column) -> u8 { byte_at(@sum, sent.at) ^ sent.total(@unknowns) }

spec fn Equation.is_within(self, start: Int, end: Int) -> Bool {
  every n: Int {
    if @unknowns.contains(n) { start <= n < end }
  }
}

spec fn Equation.pivot(self) -> Int {
  opaque

  claim 0 <= result < 1 << 32
  claim every n: Int {
    if @unknowns.contains(n) { @unknowns.contains(result) and result <= n }
  }

  claim if @unknowns.oldest() is some(oldest) { result == oldest }

  @unknowns.oldest() else 0
}

// True if each equation has a pivot, which no other mentions.
spec fn are_reduced(equations: [Equation]) -> Bool {
  every i in 0..equations.size {
    every j in 0..equations.size {
      equations[i].unknowns.contains(equations[j].pivot()) == (i == j)
    }
  }
}

spec fn Equation.has_room_for(self, sent: Stream) -> Bool {
  every n: Int {
    if @unknowns.contains(n) { sent.packet_fits_in(n, @sum.size) }
  }
}

fn Equation.add_known(edit self, packet: [u8]) {
  claim identical(@unknowns, old @unknowns) and @sum.size >= old @sum.size
  claim every sent: Column {
    @error(sent) == (old self).error(sent) ^ byte_at(packet, sent.at)
  }

  xor_into(edit @sum, packet)
}

fn Equation.add_unknown(edit self, number: PacketNumber) {
  claim every n: Int {
    @unknowns.contains(n) == ((old @unknowns).contains(n) != (n == number))
  }

  claim every sent: Column { @error(sent) == (old self).error(sent) ^ sent.of(number) } by {
    total_after_toggle(sent, old @unknowns, @unknowns, number)
  }

  claim every change: Column {
    change.total(@unknowns) == change.total(old @unknowns) ^ change.of(number)
  }

  @unknowns.toggle(number)
}

spec fn Equation.is_sum(self, a: Equation, b: Equation) -> Bool {
  @sum.size == max(a.sum.size, b.sum.size)
    and every n: Int {
      @unknowns.contains(n) == (a.unknowns.contains(n) != b.unknowns.contains(n))
    }
    and every sent: Column {
      sent.total(@unknowns) == sent.total(a.unknowns) ^ sent.total(b.unknowns)
    }
    and every sent: Column { @error(sent) == a.error(sent) ^ b.error(sent) }
}

fn Equation.add(edit self, other: Equation) {
  claim @is_sum(old self, other)

  @unknowns.toggle_all(other.unknowns)
  xor_into(edit @sum, other.sum)
  prove every sent: Column {
    sent.total(@unknowns) == sent.total(old @unknowns) ^ sent.total(other.unknowns)
      and @error(sent) == (old self).error(sent) ^ other.error(sent)
  } by {
    total_after_toggle_all(sent, old @unknowns, other.unknowns, @unknowns)
    regroup(
      byte_at(old @sum, sent.at),
      byte_at(other.sum, sent.at),
      sent.total(old @unknowns),
      sent.total(other.unknowns),
    )
  }
}

// The window is the packets from `start` on, with one item of `packets` for each.
//
// The equations are kept reduced: none mentions a packet that's known, or another one's pivot. So a
// packet is determined exactly when it's alone in an equation. And since a pivot is the oldest
// packet of its equation, one that ages out takes just that equation with it, which says nothing
// about the packets that stay.
pub type Solver {
  pub readonly start: Boundary = 0,
  pub readonly size: WindowSize,
  packets: Deque<List<u8>?>,
  equations: List<Equation> = [],
}
  claim @packets.size == @size
  claim every equation in @equations { equation.is_within(@start, @start + @size) }
  claim every equation in @equations { @lacks_all(equation.unknowns) }
  claim are_reduced(@equations)

spec fn Solver.lacks_all(self, set: PacketSet) -> Bool {
  every n: Int {
    if set.contains(n) { not @knows(n) }
  }
}

// True if all that the solver holds is true of the stream.
pub spec fn Solver.agrees_with(self, sent: Column) -> Bool {
  every at in 0..@packets.size {
    if @packets[at] is some(packet) { byte_at(packet, sent.at) == sent.of(@start + at) }
  } and every equation in @equations { equation.error(sent) == 0 }
}

// True if nothing that the solver holds is shorter than the packets that it stands for. A column
// can't say that, since it takes a missing byte for a zero.
pub spec fn Solver.has_room_for(self, sent: Stream) -> Bool {
  every at in 0..@packets.size {
    if @packets[at] is some(packet) { sent.packet_fits_in(@start + at, packet.size) }
  } and every equation in @equations { equation.has_room_for(sent) }
}

pub spec fn Solver.is_true_of(self, sent: Stream) -> Bool {
  @has_room_for(sent) and every column: Column {
    if sent.has_column(column) { @agrees_with(column) }
  }
}

pub spec fn Solver.knows(self, number: Int) -> Bool {
  @start <= number < @start + @packets.size and @packets[number - @start] is not none
}

// True if a stream could be changed in this way, and all that the solver holds would be the same.
pub spec fn Solver.is_blind_to(self, change: Column) -> Bool {
  every n: Int {
    if @knows(n) { change.of(n) == 0 }
  } and every equation in @equations { change.total(equation.unknowns) == 0 }
}

// True if no packet is left alone in an equation.
pub spec fn Solver.is_settled(self) -> Bool {
  every equation in @equations { equation.unknowns.only() is none }
}

pub fn Solver.new(size: WindowSize) -> Solver {
  claim result.start == 0 and result.size == size and result.is_settled()
  claim every sent: Stream { result.is_true_of(sent) }

  Solver { size, packets: Deque.of(List<List<u8>?>.filled(size, none)) }
}

// Returns the number after the window's last.
pub fn Solver.end(self) -> Int { @start + @size }

// Returns a packet that's in the window, and was received or solved for. One that was solved for
// may have extra zeros at its end.
pub fn Solver.get(self, number: Boundary) -> [u8]? {
  claim (result is not none) == @knows(number)
  claim if result is some(packet) {
    every sent: Stream {
      if @has_room_for(sent) { sent.packet_fits_in(number, packet.size) }
    }
  }

  claim if result is some(packet) {
    @start <= number < @end() and every sent: Column {
      if @agrees_with(sent) { byte_at(packet, sent.at) == sent.of(number) }
    }
  }

  if @packets.get(number - @start) is some(some(packet)) { packet } else { none }
}

pub fn Solver.add_packet(edit self, number: PacketNumber, packet: [u8]) {
  require @start <= number < @end()
  claim @start == old @start and @size == old @size
  claim every sent: Column {
    if (old self).agrees_with(sent) and byte_at(packet, sent.at) == sent.of(number) {
      @agrees_with(sent)
    }
  }

  claim every sent: Stream {
    if (old self).has_room_for(sent) and sent.packet_fits_in(number, packet.size) {
      @has_room_for(sent)
    }
  }

  claim every change: Column {
    if @is_blind_to(change) { (old self).is_blind_to(change) and change.of(number) == 0 }
  }

  claim if (old self).is_settled() { @is_settled() }

  if @get(number) is not none { return }
  if @equations.any(equation => equation.unknowns.has(number)) {
    @add_sum([number], packet)
  } else {
    @packets[number - @start] = copy packet
  }
}

// Adds the equation that the exclusive-or of the selected packets is `sum`.
pub fn Solver.add_sum(edit self, selected: [PacketNumber], sum: [u8]) {
  proved require every number in selected { @start <= number < @end() }
  claim @start == old @start and @size == old @size
  claim every sent: Column {
    if (old self).agrees_with(sent) and byte_at(sum, sent.at) == sent.sum(selected) {
      @agrees_with(sent)
    }
  }

  claim every sent: Stream {
    if (old self).has_room_for(sent)
        and every number in selected { sent.packet_fits_in(number, sum.size) } {
      @has_room_for(sent)
    }
  }

  claim every change: Column {
    if @is_blind_to(change) { (old self).is_blind_to(change) and change.sum(selected) == 0 }
  }

  claim if (old self).is_settled() { @is_settled() }

  // On a good link most repairs have nothing to repair, and this saves adding up their packets.
  if selected.all(number => @get(number) is not none) {
    prove every change: Column {
      if @is_blind_to(change) { change.sum(selected) == 0 }
    } by {
      sum_of_zeros(change, selected)
    }

    return
  }

  var equation = @without_known(selected, sum)
  @remove_pivots(edit equation)
  prove every sent: Column {
    if @agrees_with(sent) and byte_at(sum, sent.at) == sent.sum(selected) {
      equation.error(sent) == 0
    }
  }

  @insert(equation)
  @collect_solved()
}

// Moves the window forward, and forgets the packets before `start`.
pub fn Solver.slide_to(edit self, start: Boundary) {
  require start >= @start
  claim @start == start and @size == old @size
  claim every sent: Column {
    if (old self).agrees_with(sent) { @agrees_with(sent) }
  }

  claim every sent: Stream {
    if (old self).has_room_for(sent) { @has_room_for(sent) }
  }

  claim every change: Column {
    if @is_blind_to(change) { (old self).hidden(change).matches_from(start, change) }
  } by {
    // An equation that's forgotten can always be met by changing its pivot, which has left too.
    sliding_loses_nothing(old self, self, change)
  }

  claim if (old self).is_settled() { @is_settled() }

  for step in 0..min(start - @start, @size) {
    invariant every at in 0..@size {
      @packets[at] == if at + step < @size { (old @packets)[at + step] } else { none }
    }

    @packets.pop_front()
    @packets.push_back(none)
  }

  forget_before(edit @equations, start)
  @start = start
}

fn forget_before(edit equations: List<Equation>, start: Boundary) {
  proved require are_reduced(equations)
  claim are_reduced(equations)
  claim every kept in equations {
    kept.pivot() >= start and any each in old equations { identical(each, kept) }
  }

  claim every each in old equations {
    if each.pivot() >= start {
      any kept in equations { identical(kept, each) }
    }
  }

  equations.retain(equation => equation.unknowns.oldest() is some(pivot) and pivot >= start)
}

// Returns what a sum says about the packets that are missing.
fn Solver.without_known(self, selected: [PacketNumber], sum: [u8]) -> Equation {
  proved require every number in selected { @start <= number < @end() }
  claim result.is_within(@start, @end()) and @lacks_all(result.unknowns)
  claim every sent: Column {
    if @agrees_with(sent) {
      result.error(sent) == byte_at(sum, sent.at) ^ sent.sum(selected)
    }
  }

  claim every change: Column {
    if @is_blind_to(change) { change.total(result.unknowns) == change.sum(selected) }
  }

  claim result.sum.size >= sum.size
  claim every n: Int {
    if result.unknowns.contains(n) {
      any number in selected { number == n }
    }
  }

  var equation = Equation { unknowns: PacketSet(), sum }
  prove every sent: Column { sent.total(equation.unknowns) == 0 } by {
    total_of_none(sent, equation.unknowns)
  }

  for at, number in selected {
    invariant every change: Column {
      if @is_blind_to(change) {
        change.total(equation.unknowns) == change.sum(selected[..at])
      }
    }

    invariant every sent: Column {
      if @agrees_with(sent) {
        equation.error(sent) == byte_at(sum, sent.at) ^ sent.sum(selected[..at])
      }
    }

    if @get(number) is some(packet) {
      equation.add_known(packet)
    } else {
      equation.add_unknown(number)
    }
  }

  equation
}

// Adds to an equation each one whose pivot it mentions.
fn Solver.remove_pivots(self, edit equation: Equation) {
  proved require equation.is_within(@start, @end()), @lacks_all(equation.unknowns)
  claim equation.is_within(@start, @end()) and @lacks_all(equation.unknowns)
  claim every other in @equations { not equation.unknowns.contains(other.pivot()) }
  claim every sent: Column {
    if @agrees_with(sent) { equation.error(sent) == (old equation).error(sent) }
  }

  claim every sent: Stream {
    if @has_room_for(sent) and (old equation).has_room_for(sent) { equation.has_room_for(sent) }
  }

  claim every change: Column {
    if @is_blind_to(change) {
      change.total(equation.unknowns) == change.total(old equation.unknowns)
    }
  }

  for other in @equations {
    invariant every change: Column {
      if @is_blind_to(change) {
        change.total(equation.unknowns) == change.total(old equation.unknowns)
      }
    }

    invariant every sent: Column {
      if @agrees_with(sent) { equation.error(sent) == (old equation).error(sent) }
    }

    if other.unknowns.oldest() is some(pivot) and equation.unknowns.has(pivot) {
      equation.add(other)
    }
  }
}

fn Solver.insert(edit self, take equation: Equation) {
  proved require equation.is_within(@start, @end()), @lacks_all(equation.unknowns)
  proved require every other in @equations { not equation.unknowns.contains(other.pivot()) }
  claim @start == old @start and @size == old @size
  claim every sent: Column {
    if (old self).agrees_with(sent) and equation.error(sent) == 0 { @agrees_with(sent) }
  }

  claim every sent: Stream {
    if (old self).has_room_for(sent) and equation.has_room_for(sent) { @has_room_for(sent) }
  }

  claim every change: Column {
    if @is_blind_to(change) {
      (old self).is_blind_to(change) and change.total(equation.unknowns) == 0
    }
  }

  // If nothing is left, the other equations already implied this one.
  pivot = equation.unknowns.oldest() else {
    prove every change: Column { change.total(equation.unknowns) == 0 } by {
      total_of_none(change, equation.unknowns)
    }

    return
  }

  for at in 0..@equations.size {
    invariant @equations.size == old @equations.size
    invariant every i in at..@equations.size { identical(@equations[i], (old @equations)[i]) }
    invariant every i in 0..at { @equations[i].is_eliminated((old @equations)[i], equation) }

    @equations[at].eliminate(pivot, equation)
  }

  @equations.push(equation)
}

// True if this is `before`, with `other` added if that takes out the pivot of `other`.
spec fn Equation.is_eliminated(self, before: Equation, other: Equation) -> Bool {
  @pivot() == before.pivot()
    and if before.unknowns.contains(other.pivot()) {
      @is_sum(before, other)
    } else {
      identical(self, before)
    }
}

inline fn Equation.eliminate(edit self, pivot: PacketNumber, other: Equation) {
  proved require pivot == other.pivot(), not other.unknowns.contains(@pivot())
  claim @is_eliminated(old self, other)

  if @unknowns.has(pivot) { @add(other) }
}

fn Solver.collect_solved(edit self) {
  claim @start == old @start and @size == old @size
  claim every sent: Column {
    if (old self).agrees_with(sent) { @agrees_with(sent) }
  }

  claim every sent: Stream {
    if (old self).has_room_for(sent) { @has_room_for(sent) }
  }

  claim every change: Column {
    if @is_blind_to(change) { (old self).is_blind_to(change) }
  }

  claim @is_settled()

  for at in reverse 0..@equations.size {
    invariant every i in at..@equations.size { @equations[i].unknowns.only() is none }

    if @equations[at].unknowns.only() is some(number) { @collect(at, number) }
  }
}

// Turns an equation that mentions just one packet into that packet.
fn Solver.collect(edit self, at: Size, number: PacketNumber) {
  proved require at < @equations.size
  proved require every n: Int { @equations[at].unknowns.contains(n) == (n == number) }
  claim @start == old @start and @size == old @size
  claim identical(@equations, (old @equations).swap_removed(at))
  claim every sent: Column {
    if (old self).agrees_with(sent) { @agrees_with(sent) }
  }

  claim every sent: Stream {
    if (old self).has_room_for(sent) { @has_room_for(sent) }
  }

  claim every change: Column {
    if @is_blind_to(change) { (old self).is_blind_to(change) }
  }

  prove every sent: Column { sent.total(@equations[at].unknowns) == sent.of(number) } by {
    total_of_one(sent, @equations[at].unknowns, number)
  }

  @packets[number - @start] = @equations.swap_remove(at).sum
}
