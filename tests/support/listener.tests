// A slow and plain model of what the spec says that a receiver knows.

import /core/model { Model }
import /slr { Receiver }
import ./link { parsed }

pub type Listener {
  window: Int,
  equations: Model = Model(),
  // The packets that were determined while they were in the window.
  pub readonly known: Set<Int> = Set(),
  // One more than the highest number that any packet has mentioned.
  pub readonly heard: Int = 0,
}

pub fn Listener.new(window: Int) -> Listener { Listener { window } }

fn Listener.hear(edit self, numbers: [Int]) {
  @heard = max(@heard, (numbers.max() else 0) + 1)
  if numbers.all(number => number >= @heard - @window) { @equations.add(numbers) }
  for number in @heard - @window..@heard {
    if not @known.has(number) and @equations.determines(number) { @known.add(number) }
  }
}

// The known packets that no longer have to wait for an earlier one.
pub fn Listener.deliverable(self) -> List<Int> {
  var until = max(@heard - @window, 0)
  while @known.has(until) { until += 1 }
  @known.keys().filter(number => number < until).sorted()
}

fn mentioned(packet: [u8]) -> List<Int> {
  match parsed(packet) {
    :data(data) => [data.number]
    :repair(repair) => repair.selected.map(number => Int(number))
  }
}

// Gives a receiver and its model one arrival. The model only hears a packet that's intact.
pub fn push_to_both(
  edit receiver: Receiver,
  edit listener: Listener,
  arrival: [u8],
  sent: [List<u8>],
) {
  receiver.push(arrival) catch _ {}
  if sent.first_where(packet => arrival.starts_with(packet)) is some(packet) {
    listener.hear(mentioned(packet))
  }
}
