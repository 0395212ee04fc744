// Measures the loss of data packets before any repair, and suggests a repair rate for it.
//
// An average isn't enough, since losses come in bursts, and a burst needs a repair for each of its
// packets within one span. So each loss is counted by its crowd, which is the number of losses in
// the span that ends with it.

import ./core/solver { Boundary, WindowSize }
import ./core/tally { Tally }
import ./settings { RepairRate, max_repair_rate }

// The suggestion gives up on the worst crowds, up to one packet in this many.
const tolerance = 1000

// A repair selects at random, so it may say nothing new. This many more are allowed for each crowd.
const spare_repairs = 2

// With a small span, plain bad luck would pass for an outage if it weren't for this.
const short_run = 32

pub type LossMeter {
  pub readonly span: WindowSize,
  pub readonly arrived: Boundary = 0,
  pub readonly lost: Boundary = 0,
  // The losses since the last arrival, which aren't counted until it's known how many there are.
  run: Boundary = 0,
  // Where the losses in the latest span were, among the packets that have been counted.
  crowd: Deque<Size> = Deque(),
  // How many losses had a crowd of each size.
  losses_by_crowd: List<Size>,
}
  claim @recorded() <= 1 << 32
  claim @losses_by_crowd.size == @span + 1 and every losses in @losses_by_crowd { losses <= @lost }
  claim @losses_by_crowd.sum() == @lost
  claim every at in 0..@crowd.size { @crowd[at] + (@crowd.size - at) <= @arrived + @lost }

pub spec fn LossMeter.recorded(self) -> Int { @arrived + @lost + @run }

pub spec fn LossMeter.tally(self) -> Tally {
  Tally { span: @span, arrived: @arrived, lost: @lost, run: @run }
}

pub fn LossMeter.new(span: WindowSize) -> LossMeter {
  claim result.tally() == Tally { span }

  LossMeter { span, losses_by_crowd: List.filled(span + 1, Size(0)) }
}

// Packets have to be recorded in the order of their numbers.
pub fn LossMeter.record_losses(edit self, count: Size) {
  proved require @recorded() + count <= 1 << 32
  claim @tally() == (old self).tally().with_losses(count)

  @run += count
}

pub fn LossMeter.record_arrival(edit self) {
  proved require @recorded() < 1 << 32
  claim @tally() == (old self).tally().with_arrival()

  @end_run()
  @arrived += 1
}

// Counts the losses since the last arrival.
pub fn LossMeter.end_run(edit self) {
  claim @tally() == (old self).tally().closed()

  // An outage is left out. No repair that's sent after it reaches back to its start, so a higher
  // rate would only waste the next pass.
  if @run > max(@span, short_run) { @run = 0 }
  while @run > 0 { @count_loss() }
}

// True if more repairs would get through than data packets were lost, or else no rate is higher,
// and if repairs would come often enough for every packet to be in one.
pub spec fn is_enough(rate: Int, loss: Tally) -> Bool {
  (rate * loss.arrived > 100 * loss.lost or rate == max_repair_rate) and rate * loss.span >= 100
}

// Returns none if nothing has arrived to judge by.
pub fn LossMeter.suggested_rate(self) -> RepairRate? {
  claim (result is none) == (@arrived == 0)
  claim if result is some(rate) { is_enough(rate, @tally()) }

  if @arrived == 0 { return none }

  counted = @arrived + @lost
  average_crowd = (@lost * @span).ceil_div(counted)
  needed = max(@crowd_to_cover(), average_crowd) + spare_repairs

  // Repairs get lost as often as data does, so more have to be sent than are needed.
  rate = (100 * needed * counted).ceil_div(@span * @arrived)
  prove rate * @span * @arrived >= 100 * needed * counted
  prove rate * @arrived > 100 * @lost
  min(rate, max_repair_rate)
}

// Counts the first loss of the run.
fn LossMeter.count_loss(edit self) {
  require @run > 0
  claim @tally() == Tally { ..(old self).tally(), lost: old @lost + 1, run: old @run - 1 }

  position = @arrived + @lost
  while @crowd.first() is some(oldest) and oldest <= position - @span { @crowd.pop_front() }

  @crowd.push_back(position)
  @losses_by_crowd[@crowd.size] += 1
  @lost += 1
  @run -= 1
}

fn LossMeter.crowd_to_cover(self) -> Size {
  claim result <= @span

  var allowance = (@arrived + @lost) / tolerance
  for crowd, losses in reverse @losses_by_crowd {
    if losses > allowance { return crowd }
    allowance -= losses
  }

  0
}
