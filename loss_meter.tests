import random

// Each run is some losses and then some arrivals.
fn rate_for(span: WindowSize, runs: [(Size, Size)]) -> RepairRate? {
  var meter = LossMeter(span)
  for (losses, arrivals) in runs {
    meter.record_losses(losses)
    for _ in 0..arrivals { meter.record_arrival() }
  }

  meter.suggested_rate()
}

fn repeated(count: Size, losses: Size, arrivals: Size) -> List<(Size, Size)> {
  List.filled(count, (losses, arrivals))
}

test "there's no suggestion until something has arrived" {
  expect rate_for(100, [(each(0, 5), 0)]) is none
}

test "a clean link keeps a few repairs" {
  expect rate_for(100, [(0, 1000)]) == 2
  expect rate_for(65_535, [(0, 1000)]) == 1
}

test "bursts need more repairs than the same loss spread out" {
  expect rate_for(100, repeated(100, losses: 1, arrivals: 19)) == 8
  expect rate_for(100, repeated(5, losses: 20, arrivals: 380)) == 24
}

test "a burst is given up on if it's a thousandth of the pass" {
  expect rate_for(100, [(20, 1000)]) == 22
  expect rate_for(100, [(20, 20_000)]) == 4
}

test "an outage doesn't raise the rate" {
  expect rate_for(100, [(0, 500), (each(201, 4_000_000_000), 500)]) == 2
  expect rate_for(100, [(0, 500), (100, 500)]) == 112
  expect rate_for(100, [(0, 500), (200, 500)]) == 123
}

test "a short pass is judged by its share of losses" { expect rate_for(100, [(2, 2)]) == 104 }

test "a hopeless link gets the highest rate" {
  expect rate_for(each(1, 100), repeated(10, losses: 30, arrivals: 1)) == max_repair_rate
}

// A pass with one run of losses. `usual` repairs arrive after each data packet, but only `nearby`
// ones in each space that's next to a loss.
fn rate_for_burst(losses: Size, usual: RepairCount, nearby: RepairCount) -> RepairRate? {
  var meter = LossMeter(100)
  for _ in 0..400 { meter.record_arrival(usual) }
  meter.record_arrival(nearby)
  meter.record_losses(losses, nearby)
  for _ in 0..400 { meter.record_arrival(usual) }
  meter.suggested_rate()
}

test "a burst counts the repairs that it took, up to a whole span" {
  expect rate_for_burst(10, usual: 0, nearby: 0) == 13
  expect rate_for_burst(10, usual: 2, nearby: each(2, 10)) == 13
  expect rate_for_burst(10, usual: 2, nearby: 1) == 13 + 11
  expect rate_for_burst(10, usual: 2, nearby: 0) == 13 + 22
  expect rate_for_burst(10, usual: 10, nearby: 0) == 104
}

test "the repairs that an outage took aren't counted" {
  var meter = LossMeter(100)
  for (losses, nearby) in [(0, 2), (201, 0), (10, 2)] {
    meter.record_losses(losses, nearby)
    for _ in 0..300 { meter.record_arrival(2) }
  }

  expect meter.suggested_rate() == 13
}

// A slow and plain account of the suggestion, which shares nothing with the meter.
fn plain_rate(span: Int, runs: [(Size, Size)]) -> Int? {
  var is_lost = List<Bool>()
  for (losses, arrivals) in runs {
    if losses <= 2 * span or losses <= 32 { is_lost.grow_by(losses, true) }
    is_lost.grow_by(arrivals, false)
  }

  var crowds = List<Int>()
  for at, lost in is_lost {
    if lost {
      crowds.push(is_lost[max(at + 1 - span, 0)..=at].count(each => each))
    }
  }

  arrived = is_lost.size - crowds.size
  if arrived == 0 { return none }
  var needed = crowds.sorted().reversed().get(is_lost.size / 1000) else 0
  while needed * is_lost.size < crowds.size * span { needed += 1 }

  // The lowest rate at which two more repairs than that get through in each span.
  var rate = 0
  while rate < 1000 and rate * span * arrived < 100 * (needed + 2) * is_lost.size { rate += 1 }
  rate
}

test "the suggestion is the plain account's" (seed: Int) {
  var rng = random.new(seed), runs = List<(Size, Size)>()
  span = each(1, 8, 35, 64)
  for _ in 0..rng.below(40) {
    losses = rng.below(if rng.chance(0.8) { 4 } else { 70 + span })
    runs.push((losses, 1 + rng.below(if rng.chance(0.8) { span } else { 1000 })))
  }

  expect rate_for(span, runs) == plain_rate(span, runs)
}

test "an outage is a run that's longer than both twice the span and 32" {
  (span, longest) = each((8, 32), (16, 32), (17, 34), (32, 64), (33, 66), (65_535, 131_070))
  clean = rate_for(span, [(0, 500)])
  expect rate_for(span, [(longest, 500)]) != clean
  expect rate_for(span, [(longest + 1, 500)]) == clean
}
