// Each run is some losses and then some arrivals.
fn rate_for(span: WindowSize, runs: [(Size, Size)]) -> RepairRate? {
  var meter = LossMeter(span)
  for (losses, arrivals) in runs {
    meter.record_losses(losses)
    for _ in 0..arrivals { meter.record_arrival() }
  }

  meter.suggested_rate()
}

fn repeated(count: Size, losses: Size, arrivals: Size) -> List<(Size, Size)> {
  List.filled(count, (losses, arrivals))
}

test "there's no suggestion until something has arrived" {
  expect rate_for(100, [(each(0, 5), 0)]) is none
}

test "a clean link keeps a few repairs" {
  expect rate_for(100, [(0, 1000)]) == 2
  expect rate_for(65_535, [(0, 1000)]) == 1
}

test "bursts need more repairs than the same loss spread out" {
  expect rate_for(100, repeated(100, losses: 1, arrivals: 19)) == 8
  expect rate_for(100, repeated(5, losses: 20, arrivals: 380)) == 24
}

test "a burst is given up on if it's a thousandth of the pass" {
  expect rate_for(100, [(20, 1000)]) == 22
  expect rate_for(100, [(20, 20_000)]) == 4
}

test "an outage doesn't raise the rate" {
  expect rate_for(100, [(0, 500), (each(101, 4_000_000_000), 500)]) == 2
  expect rate_for(100, [(0, 500), (100, 500)]) == 112
}

test "a short pass is judged by its share of losses" { expect rate_for(100, [(2, 2)]) == 104 }

test "a hopeless link gets the highest rate" {
  expect rate_for(each(1, 100), repeated(10, losses: 30, arrivals: 1)) == max_repair_rate
}
