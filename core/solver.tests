import random
import ./model { Model }

// Packets differ in size, so that sums have to pad them.
fn packet(number: Int) -> List<u8> { random.new(number).bytes(1 + number % 4) }

fn padded(bytes: [u8]) -> List<u8> { List.filled_by(4, at => bytes.get(at) else 0) }

fn sum_of(numbers: [PacketNumber]) -> List<u8> {
  var sum = List.filled(4, u8(0))
  for number in numbers {
    for at, byte in packet(number) { sum[at] ^= byte }
  }

  sum
}

fn Solver.tell(edit self, numbers: [PacketNumber]) {
  if numbers is [number] {
    @add_packet(number, packet(number))
  } else {
    @add_sum(numbers, sum_of(numbers))
  }
}

fn Solver.has_solved(self, number: Int) -> Bool {
  @get(number) is some(found) and padded(found) == padded(packet(number))
}

test "packets are solved for when no single equation gives one" {
  var solver = Solver(3)
  solver.tell([0, 1])
  solver.tell([1, 2])
  expect [0, 1, 2].all(number => solver.get(number) is none)
  solver.tell([0, 1, 2])
  expect [0, 1, 2].all(number => solver.has_solved(number))
}

test "a packet that arrives late settles the equations that mention it" {
  var solver = Solver(3)
  solver.tell([0, 1])
  solver.tell([1, 2])
  solver.tell([each(0, 1, 2)])
  expect [0, 1, 2].all(number => solver.has_solved(number))
}

test "what two equations say about other packets outlives a packet that ages out" {
  var solver = Solver(3)
  solver.tell([0, 1])
  solver.tell([0, 2])
  solver.slide_to(1)
  solver.tell([2])
  expect solver.has_solved(1) and solver.get(0) is none
}

// Makes random calls, and after each one compares the whole window with the model.
fn compare_with_model(seed: Int, window: WindowSize, start: Boundary, steps: Int) {
  var rng = random.new(seed), solver = Solver(window), model = Model()
  solver.slide_to(start)
  for _ in 0..steps {
    if rng.below(4) == 0 {
      solver.slide_to(solver.start + if rng.below(20) == 0 { rng.below(2 * window) } else { 1 })
    } else {
      places = List.filled_by(window, place => PacketNumber(solver.start + place))
      numbers = rng.sample(places, rng.between(1, min(window, 4)))
      solver.tell(numbers)
      model.add(numbers.map(number => Int(number)))
    }

    for number in solver.start..solver.end() {
      expect if model.determines(number) {
        solver.has_solved(number)
      } else {
        solver.get(number) is none
      }
    }
  }
}

test "a small window solves exactly the packets that are determined" (seed: Int) {
  compare_with_model(seed, window: each(1, 2, 5, 12), start: 55, steps: 40)
}

test "so does a window of several words" {
  compare_with_model(each(0..3), window: 130, start: 4_000_000_000, steps: 200)
}
