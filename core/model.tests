// A slow and plain account of which packets some equations determine. It never forgets an equation,
// and shares no code with the solver.

// Each equation is kept under its highest number, which is no other's highest.
pub type Model { equations: Map<Int, Set<Int>> = Map() }

pub fn Model.new() -> Model { Model {} }

pub fn Model.add(edit self, numbers: [Int]) {
  rest = @remainder(Set.of(numbers))
  if rest.keys().max() is some(highest) { @equations[highest] = rest }
}

// A packet is determined if some of the equations add up to that packet alone.
pub fn Model.determines(self, number: Int) -> Bool { @remainder(Set.of([number])).size == 0 }

fn Model.remainder(self, take numbers: Set<Int>) -> Set<Int> {
  while numbers.keys().max() is some(highest) and @equations.get(highest) is some(known) {
    numbers = numbers.union(known).difference(numbers.intersection(known))
  }

  numbers
}

test "two sums of three packets determine none, and one more packet determines all" {
  var model = Model()
  model.add([0, 1])
  model.add([1, 2])
  model.add([0, 2])
  expect [0, 1, 2].all(number => not model.determines(number))
  model.add([1])
  expect [0, 1, 2].all(number => model.determines(number)) and not model.determines(3)
}
