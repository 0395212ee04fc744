// Solves for the missing packets in a sliding window, by Gauss-Jordan elimination as each equation
// comes in.

import ./packet_set { PacketNumber, PacketSet }
import ./xor { xor_into }

pub const max_window = 65_535
pub type WindowSize = Int where 1 <= it <= max_window

// A place between packets, from before the first to after the last that a stream could have.
pub type Boundary = Int where 0 <= it <= 1 << 32

// Says that the exclusive-or of some missing packets is `sum`. Its pivot is the oldest of them.
type Equation { unknowns: PacketSet, sum: List<u8> }

fn Equation.add(edit self, other: Equation) {
  @unknowns.toggle_all(other.unknowns)
  xor_into(edit @sum, other.sum)
}

// The window is the packets from `start` on, with one item of `packets` for each.
//
// The equations are kept reduced: none mentions a packet that's known, or another one's pivot. So a
// packet is determined exactly when it's alone in an equation. And since a pivot is the oldest
// packet of its equation, one that ages out takes just that equation with it, which says nothing
// about the packets that stay.
pub type Solver {
  pub readonly start: Boundary = 0,
  packets: Deque<List<u8>?>,
  equations: List<Equation> = [],
}

pub fn Solver.new(window: WindowSize) -> Solver {
  Solver { packets: Deque.of(List<List<u8>?>.filled(window, none)) }
}

// Returns the number after the window's last.
pub fn Solver.end(self) -> Int { @start + @packets.size }

// Returns a packet that's in the window, and was received or solved for. One that was solved for
// may have extra zeros at its end.
pub fn Solver.get(self, number: Int) -> [u8]? {
  if @packets.get(number - @start) is some(some(packet)) { packet } else { none }
}

pub fn Solver.add_packet(edit self, number: PacketNumber, packet: [u8]) {
  require @start <= number < @end()

  if @get(number) is not none { return }
  if @equations.any(equation => equation.unknowns.has(number)) {
    @add_sum([number], packet)
  } else {
    @packets[number - @start] = copy packet
  }
}

// Adds the equation that the exclusive-or of the selected packets is `sum`.
pub fn Solver.add_sum(edit self, selected: [PacketNumber], sum: [u8]) {
  require selected.all(number => @start <= number < @end())

  // On a good link most repairs have nothing to repair, and this saves adding up their packets.
  if selected.all(number => @get(number) is not none) { return }

  var equation = Equation { unknowns: PacketSet(), sum }
  for number in selected {
    match @get(number) {
      some(packet) => xor_into(edit equation.sum, packet)
      none => equation.unknowns.toggle(number)
    }
  }

  @insert(equation)
  @collect_solved()
}

// Moves the window forward, and forgets the packets before `start`.
pub fn Solver.slide_to(edit self, start: Boundary) {
  require start >= @start

  for _ in 0..min(start - @start, @packets.size) {
    @packets.pop_front()
    @packets.push_back(none)
  }

  @equations.retain(equation => equation.unknowns.oldest() is some(pivot) and pivot >= start)
  @start = start
}

fn Solver.insert(edit self, take equation: Equation) {
  for other in @equations {
    if other.unknowns.oldest() is some(pivot) and equation.unknowns.has(pivot) {
      equation.add(other)
    }
  }

  // If nothing is left, the other equations already implied this one.
  pivot = equation.unknowns.oldest() else return
  for edit other in @equations {
    if other.unknowns.has(pivot) { other.add(equation) }
  }

  @equations.push(equation)
}

fn Solver.collect_solved(edit self) {
  for at in reverse 0..@equations.size {
    if @equations[at].unknowns.only() is some(number) {
      @packets[number - @start] = @equations.swap_remove(at).sum
    }
  }
}
