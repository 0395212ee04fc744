// The repair rate that a whole pass suggests, and whether it carries the next one.

import random
import /slr { Gap, Receiver, RepairRate }
import ./support/link { Fate, Span, drain, events, new_receiver, new_sender, packets_of, transmit }

type RunSpan = Int where 1 <= it <= 100
type Run = Int where 1 <= it <= 300

// README.md asks for a span that's several times the longest burst.
type Burst = Int where 1 <= it <= 20

// Sends data packets of 8 bytes over a link that asks `is_lost` about each packet's place in the
// pass. Returns the receiver, with all of its events still to be read.
fn receiver_after(
  span: Int,
  repair_rate: Int,
  packet_count: Size,
  is_lost: fn(Int) -> Bool,
) -> Receiver {
  var receiver = new_receiver(2 * span, span)
  for time, packet in packets_of(
    List.filled(8 * packet_count, u8(1)),
    new_sender(8, span, repair_rate),
  ) {
    if not is_lost(time) {
      receiver.push(packet) catch :ended {}
    }
  }

  receiver.finish()
  receiver
}

// `lost` counts the data packets that were gaps.
data Report { lost: Int, suggestion: Int? }

// Reports on such a pass, at a span of 64.
fn pass_over(repair_rate: Int, is_lost: fn(Int) -> Bool, packet_count: Size = 5000) -> Report {
  var receiver = receiver_after(span: 64, repair_rate, packet_count, is_lost)
  lost = events(edit receiver).sum(event => if event is :gap(gap) { gap.packet_count } else { 0 })
  Report { lost, suggestion: receiver.suggested_repair_rate() }
}

// The same, over a link that loses `burst` packets at a time, and `percent` of them in all.
fn lossy_pass(repair_rate: Int, percent: Int, burst: Int, seed: Int) -> Report {
  var rng = random.new(seed), silent_until = 0
  pass_over(repair_rate, time => {
    if rng.below(100 * burst) < percent { silent_until = time + burst }
    time < silent_until
  })
}

// A pass with no repairs, which loses just one run of its data packets.
fn receiver_after_run(span: Int, run: Int) -> Receiver {
  receiver_after(span, repair_rate: 0, packet_count: 5000, time => 1000 <= time < 1000 + run)
}

test "the suggested rate carries the next pass, without drowning it in repairs" {
  (percent, burst, highest_rate) = each((1, 1, 12), (10, 1, 30), (30, 1, 80), (5, 10, 60))
  first = lossy_pass(0, percent, burst, seed: 1)
  rate = try first.suggestion
  expect first.lost > 25 and rate <= highest_rate
  expect lossy_pass(rate, percent, burst, seed: 2).lost <= 5
}

test "a pass that had repairs to spare suggests enough for the next" {
  first = pass_over(100, time => time % 500 >= 480)
  expect first.lost == 0
  expect pass_over(try first.suggestion, time => time % 500 >= 480).lost <= 5
}

test "a link that fades for longer than the span is carried, pass after pass" {
  set_time_limit(120s)
  (fade, period, first_rate) = each((100, 1000, 25), (70, 1400, 4))
  var rate = first_rate
  for pass in 0..5 {
    report = pass_over(rate, time => time % period >= period - fade, packet_count: 30_000)
    if pass > 0 { expect report.lost <= 30 }
    rate = try report.suggestion
    expect rate <= 150
  }
}

test "a run of up to the span or 32 raises the suggestion" {
  (span, run, rate) = each((64, 64, 97), (8, 32, 126))
  expect receiver_after_run(span, run).suggested_repair_rate() == rate
}

test "a run of up to twice the span raises the suggestion" {
  (span, run, lowest_rate) = each((64, 65, 97), (64, 128, 97), (20, 40, 111))
  expect (try receiver_after_run(span, run).suggested_repair_rate()) >= lowest_rate
}

test "a run of more than twice the span and 32 is an outage, and gets a clean pass's suggestion" {
  (span, run, rate) = each((64, 129, 4), (64, 2000, 4), (20, 41, 10), (8, 33, 25))
  expect receiver_after_run(span, run).suggested_repair_rate() == rate
}

test "a run passes for a clean link only if it's an outage, wherever it falls" (
  span: RunSpan,
  drawn: Run,
) {
  longest = max(2 * span, 32)
  run = each(drawn, longest, longest + 1)
  var sender = new_sender(1, span, repair_rate: 0)
  sender.push(List.filled(run + 20, u8(1)))

  first_lost = each(0, 10, 20)
  var receiver = new_receiver(span * each(1, 4), span), clean = new_receiver(window: span, span)
  for number, packet in drain(edit sender) {
    clean.push(packet)
    if not first_lost <= number < first_lost + run { receiver.push(packet) }
  }

  // Only a repair can tell the receiver of a run that ends the pass.
  receiver.push(try sender.extra_repair())
  receiver.finish()
  clean.finish()
  rise = (try receiver.suggested_repair_rate()) - (try clean.suggested_repair_rate())
  expect rise.sign() == if run <= longest { 1 } else { 0 }
}

test "a run is one gap, whether or not it's an outage" {
  (run, size) = each((128, 1024), (129, 1032))
  var receiver = receiver_after_run(span: 64, run)
  expect events(edit receiver).filter(event => event is :gap(_))
    == [:gap(Gap { offset: 8000, size, first_packet: 1000, packet_count: run })]
}

// If a span has fewer repairs than a burst takes packets, fewer packets arrive than it has data.
test "whatever a pass's rate, it suggests a repair in each span for each packet of a burst" (
  rate: RepairRate,
  burst: Burst,
  seed: Int,
) {
  set_time_limit(120s)
  var rng = random.new(seed), burst_start = 100
  first = pass_over(rate, time => {
    if time == burst_start + burst { burst_start += rng.between(100, 500) }
    time >= burst_start
  })

  expect (try first.suggestion) * 64 >= 100 * burst
}

// Nearer to twice the span, too few repairs reach back to a fade's start. README.md has figures.
test "whatever a pass's rate, its suggestion carries fades of up to one and a half spans" {
  set_time_limit(120s)
  fade = each(65, 72, 80, 88, 96)
  first = pass_over(each(0, 4, 25, 100, 1000), time => time % 1100 < fade)
  expect pass_over(try first.suggestion, time => time % 1100 < fade).lost <= 5
}

test "repairs don't raise the suggestion if packets are lost independently" {
  (percent, highest_rate) = each((1, 12), (10, 30), (30, 80))
  expect (try lossy_pass(each(25, 100, 1000), percent, burst: 1, seed: 1).suggestion)
    <= highest_rate
}

test "the suggestion doesn't depend on the window, or on the order within it" (
  span: Span,
  rate: RepairRate,
  seed: Int,
) {
  var sender = new_sender(1, span, rate), rng = random.new(seed)
  sender.push(rng.bytes(200))
  arrivals = transmit(drain(edit sender), List.filled(50, Fate.arrives) + [:outage], seed)
  var jumbled = copy arrivals
  rng.shuffle(edit jumbled)

  var narrow = new_receiver(window: span, span), wide = new_receiver(200, span)
  for packet in arrivals { narrow.push(packet) }
  for packet in jumbled { wide.push(packet) }
  narrow.finish()
  wide.finish()
  expect narrow.suggested_repair_rate() == wide.suggested_repair_rate()
}
