// Joins the solver's claims to the packets that it was given, to show that it knows each packet in
// its window that they determine.

import ./column { Column, sum_of_same }
import ./evidence { determines, goes_unnoticed, mentions }
import ./packet_set { PacketNumber }
import ./solver { Solver }

// True if the solver holds all that these packets say about its window.
pub spec fn accounts_for(solver: Solver, packets: [List<u8>]) -> Bool {
  opaque
  solver.is_settled() and every change: Column {
    if solver.is_blind_to(change) { can_hide(packets, solver.start, change) }
  }
}

// True if a change could go unnoticed, along with some change to the packets before `start`.
spec fn can_hide(packets: [List<u8>], start: Int, change: Column) -> Bool {
  opaque
  any whole: Column {
    whole.matches_from(start, change) and goes_unnoticed(packets, whole)
  }
}

pub proof fn accounts_after_slide(before: Solver, after: Solver, packets: [List<u8>]) {
  require accounts_for(before, packets), before.start <= after.start
  require if before.is_settled() { after.is_settled() }
  require every change: Column {
    if after.is_blind_to(change) { before.hidden(change).matches_from(after.start, change) }
  }

  claim accounts_for(after, packets)

  prove every change: Column {
    if after.is_blind_to(change) { can_hide(packets, after.start, change) }
  } by {
    hidden = before.hidden(change)
    prove can_hide(packets, before.start, hidden)
  }
}

pub proof fn accounts_after_adding(
  before: Solver,
  after: Solver,
  packets: [List<u8>],
  packet: List<u8>,
) {
  require accounts_for(before, packets), before.start == after.start
  require if before.is_settled() { after.is_settled() }
  require every number in mentions(packet) { number >= before.start }
  require every change: Column {
    if after.is_blind_to(change) {
      before.is_blind_to(change) and change.sum(mentions(packet)) == 0
    }
  }

  claim accounts_for(after, packets + [packet])

  prove every change: Column {
    if after.is_blind_to(change) { can_hide(packets + [packet], after.start, change) }
  } by {
    prove can_hide(packets, after.start, change)
    prove every whole: Column {
      if whole.matches_from(after.start, change) and goes_unnoticed(packets, whole) {
        can_hide(packets + [packet], after.start, change)
      }
    } by {
      sum_of_same(whole, change, mentions(packet))
    }
  }
}

pub proof fn knows_what_is_determined(solver: Solver, packets: [List<u8>]) {
  require accounts_for(solver, packets)
  claim every number: PacketNumber {
    if number >= solver.start and not solver.knows(number) { not determines(packets, number) }
  } by {
    change = solver.unseen_change(number)
    prove can_hide(packets, solver.start, change)
  }
}
