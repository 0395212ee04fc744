// Measures the loss of data packets before any repair, and suggests a repair rate for it.
//
// An average isn't enough, since losses come in bursts, and a burst needs a repair for each of its
// packets within one span. So each loss is counted by its crowd, which is the number of losses in
// the span that ends with it.
//
// A burst takes repairs as well as data, so the more repairs a pass has, the smaller its crowds
// look. To make up for that, the meter also counts the repairs that went missing next to losses.

import ./core/solver { Boundary, WindowSize }
import ./core/tally { Tally }
import ./repair_counts { RepairCount, max_repair_count }
import ./settings { RepairRate, max_repair_rate }

// The suggestion gives up on the worst crowds, up to one packet in this many.
const tolerance = 1000

// A repair selects at random, so it may say nothing new. This many more are allowed for each crowd.
const spare_repairs = 2

// With a small span, plain bad luck would pass for an outage if it weren't for this.
const short_run = 32

// Some of the spaces between one data packet and the next, and the repairs that arrived in them.
type Spaces { count: Size = 0, repairs: Size = 0 }
  claim @repairs <= max_repair_count * @count

fn Spaces.plus(self, count: Size, repairs: Size) -> Spaces {
  proved require @count + count <= 1 << 33, repairs <= max_repair_count * count

  Spaces { count: @count + count, repairs: @repairs + repairs }
}

pub type LossMeter {
  pub readonly span: WindowSize,
  pub readonly arrived: Boundary = 0,
  pub readonly lost: Boundary = 0,
  // The losses since the last arrival, which aren't counted until it's known how many there are.
  run: Boundary = 0,
  // Where the losses in the latest span were, among the packets that have been counted.
  crowd: Deque<Size> = Deque(),
  // How many losses had a crowd of each size.
  losses_by_crowd: List<Size>,
  // The spaces between two arrivals, and those next to a loss that isn't in an outage.
  calm: Spaces = Spaces {},
  lossy: Spaces = Spaces {},
  repairs_since_arrival: Size = 0,
}
  claim @recorded() <= 1 << 32
  claim @losses_by_crowd.size == @span + 1 and every losses in @losses_by_crowd { losses <= @lost }
  claim @losses_by_crowd.sum() == @lost
  claim every at in 0..@crowd.size { @crowd[at] + (@crowd.size - at) <= @arrived + @lost }
  claim @calm.count <= @arrived and @lossy.count <= 2 * @lost
  claim @repairs_since_arrival <= max_repair_count * (@run + 1)

pub spec fn LossMeter.recorded(self) -> Int { @arrived + @lost + @run }

pub spec fn LossMeter.tally(self) -> Tally {
  Tally { span: @span, arrived: @arrived, lost: @lost, run: @run }
}

pub fn LossMeter.new(span: WindowSize) -> LossMeter {
  claim result.tally() == Tally { span }

  LossMeter { span, losses_by_crowd: List.filled(span + 1, Size(0)) }
}

// Packets have to be recorded in the order of their numbers. `repairs` is how many arrived after
// each one.
pub fn LossMeter.record_losses(edit self, count: Size, repairs: RepairCount = 0) {
  proved require @recorded() + count <= 1 << 32
  claim @tally() == (old self).tally().with_losses(count)

  @run += count
  @repairs_since_arrival += count * repairs
}

pub fn LossMeter.record_arrival(edit self, repairs: RepairCount = 0) {
  proved require @recorded() < 1 << 32
  claim @tally() == (old self).tally().with_arrival()

  if @run > 0 { @end_run() } else if @arrived > 0 { @calm = @calm.plus(1, @repairs_since_arrival) }

  @arrived += 1
  @repairs_since_arrival = repairs
}

// Counts the losses since the last arrival.
pub fn LossMeter.end_run(edit self) {
  claim @tally() == (old self).tally().closed()

  // An outage is left out, since a rate that allowed for it could waste most of the next pass. A
  // run that's only longer than the span can be mended, as more repairs leave less data in a fade.
  if @run > max(2 * @span, short_run) { @run = 0 }

  losses = @run
  repairs = replace(edit @repairs_since_arrival, 0)
  while @run > 0 { @count_loss() }
  if losses > 0 { @lossy = @lossy.plus(losses + 1, repairs) }
}

// True if more repairs would get through than data packets were lost, or else no rate is higher,
// and if repairs would come often enough for every packet to be in one.
pub spec fn is_enough(rate: Int, loss: Tally) -> Bool {
  (rate * loss.arrived > 100 * loss.lost or rate == max_repair_rate) and rate * loss.span >= 100
}

// Returns none if nothing has arrived to judge by.
pub fn LossMeter.suggested_rate(self) -> RepairRate? {
  claim (result is none) == (@arrived == 0)
  claim if result is some(rate) { is_enough(rate, @tally()) }

  if @arrived == 0 { return none }

  counted = @arrived + @lost
  average_crowd = (@lost * @span).ceil_div(counted)
  crowd = @crowd_to_cover()
  burst = crowd + crowd * @repairs_lost_with_data() / 100

  // A span needs a repair to be sent for each packet of a burst, of either kind. This is how many
  // of those would get through, up to the most that any crowd needs.
  for_burst = min((burst * @arrived).ceil_div(counted), @span)
  needed = max(max(crowd, for_burst), average_crowd) + spare_repairs

  // Repairs get lost as often as data does, so more have to be sent than are needed.
  rate = (100 * needed * counted).ceil_div(@span * @arrived)
  prove rate * @span * @arrived >= 100 * needed * counted
  prove rate * @arrived > 100 * @lost
  min(rate, max_repair_rate)
}

// Estimates how many repairs were lost along with every 100 lost data packets. If packets are lost
// independently, as many repairs arrive next to a loss as anywhere else, so it's about zero.
fn LossMeter.repairs_lost_with_data(self) -> Size {
  claim result <= 2 * max_repair_rate

  if @calm.count == 0 or @lost == 0 { return 0 }
  calm_rate: RepairRate = 100 * @calm.repairs / @calm.count
  max(calm_rate * @lossy.count - 100 * @lossy.repairs, 0) / @lost
}

// Counts the first loss of the run.
fn LossMeter.count_loss(edit self) {
  require @run > 0
  proved require @repairs_since_arrival == 0
  claim @tally() == Tally { ..(old self).tally(), lost: old @lost + 1, run: old @run - 1 }

  position = @arrived + @lost
  while @crowd.first() is some(oldest) and oldest <= position - @span { @crowd.pop_front() }

  @crowd.push_back(position)
  @losses_by_crowd[@crowd.size] += 1
  @lost += 1
  @run -= 1
}

fn LossMeter.crowd_to_cover(self) -> Size {
  claim result <= @span

  var allowance = (@arrived + @lost) / tolerance
  for crowd, losses in reverse @losses_by_crowd {
    if losses > allowance { return crowd }
    allowance -= losses
  }

  0
}
