// Why a solver misses nothing: since its equations are reduced, any change to the packets that
// aren't known can be hidden from it, by changing the pivots to match.

part of solver

// Returns `change`, with just the known packets and the pivots adjusted so that it can't be seen.
pub spec fn Solver.hidden(self, change: Column) -> Column {
  opaque

  claim @is_blind_to(result)
  claim every n: Int {
    if @leaves_alone(change, n) { result.of(n) == change.of(n) }
  }

  cleared = @without_known_changes(change)
  prove every equation in @equations {
    cleared.total(equation.unknowns) == change.total(equation.unknowns)
  } by {
    total_of_same(cleared, change, equation.unknowns)
  }

  with_pivots_solved(@equations, cleared, @equations.size)
}

spec fn Solver.leaves_alone(self, change: Column, number: Int) -> Bool {
  (not @knows(number) or change.of(number) == 0) and every equation in @equations {
    if equation.pivot() == number { change.total(equation.unknowns) == 0 }
  }
}

spec fn Solver.without_known_changes(self, change: Column) -> Column {
  opaque

  claim every n: Int {
    result.of(n) == if @knows(n) { 0 } else { change.of(n) }
  }

  bytes = range_list(0, change.bytes.size).map(n => if @knows(n) { u8(0) } else { change.of(n) })
  Column { ..change, bytes }
}

// Adjusts the pivots of the first `count` equations, so that each of those adds up to zero.
spec fn with_pivots_solved(equations: [Equation], change: Column, count: Int) -> Column {
  require are_reduced(equations), 0 <= count <= equations.size
  claim every i in 0..equations.size {
    result.total(equations[i].unknowns)
      == if i < count { 0 } else { change.total(equations[i].unknowns) }
  }

  claim every i in 0..count {
    pivot = equations[i].pivot()
    result.of(pivot) == change.of(pivot) ^ change.total(equations[i].unknowns)
  }

  claim every n: Int {
    result.of(n) == change.of(n) or any i in 0..count {
      equations[i].pivot() == n and change.total(equations[i].unknowns) != 0
    }
  }

  if count == 0 { return change }
  last = equations[count - 1]
  earlier = with_pivots_solved(equations, change, count - 1)
  error = change.total(last.unknowns)
  solved = earlier.flipped(last.pivot(), error)
  prove last.unknowns.contains(last.pivot()) and earlier.total(last.unknowns) == error
  prove solved.total(last.unknowns) == 0
  prove every i in 0..equations.size {
    if i != count - 1 {
      solved.total(equations[i].unknowns) == earlier.total(equations[i].unknowns)
    }
  }

  solved
}

// Returns a change to a missing packet, and maybe to others, that the solver can't see. So what it
// holds doesn't determine that packet.
pub spec fn Solver.unseen_change(self, number: PacketNumber) -> Column {
  opaque

  require @is_settled(), not @knows(number)
  claim @is_blind_to(result) and result.of(number) != 0

  at = @equations.find_where(equation => equation.pivot() == number) else {
    prove @leaves_alone(change_to(number), number)
    return @hidden(change_to(number))
  }

  // A pivot has to change along with any other packet in its equation.
  unknowns = @equations[at].unknowns
  other = unknowns.other_than(number)
  prove change_to(other).total(unknowns) == 1
  with_pivots_solved(@equations, change_to(other), @equations.size)
}

// A change that a solver can't see after it slides, it couldn't see before either, if the packets
// that left the window are changed to match.
proof fn sliding_loses_nothing(before: Solver, after: Solver, change: Column) {
  require every n: Int {
    if n >= after.start and before.knows(n) { after.knows(n) }
  }

  require every equation in before.equations {
    if equation.pivot() >= after.start {
      any kept in after.equations { identical(kept, equation) }
    }
  }

  require after.is_blind_to(change)
  claim before.hidden(change).matches_from(after.start, change)

  prove every n: Int {
    if n >= after.start { before.leaves_alone(change, n) }
  }
}
