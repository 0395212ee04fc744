// A slow and plain account of which packets some equations determine. It never forgets an equation,
// and shares no code with the solver.

pub type Model { equations: List<Set<Int>> = [] }

pub fn Model.new() -> Model { Model {} }

// Each equation is kept with a highest number that no other has as its highest.
pub fn Model.add(edit self, numbers: [Int]) {
  rest = @remainder(Set.of(numbers))
  if rest.size > 0 { @equations.push(rest) }
}

// A packet is determined if some of the equations add up to that packet alone.
pub fn Model.determines(self, number: Int) -> Bool { @remainder(Set.of([number])).size == 0 }

fn Model.remainder(self, take numbers: Set<Int>) -> Set<Int> {
  while @equations.first_where(known => known.keys().max() == numbers.keys().max()) is some(known) {
    numbers = numbers.union(known).difference(numbers.intersection(known))
  }

  numbers
}

test "two sums of three packets determine none, and one more packet determines all" {
  var model = Model()
  model.add([0, 1])
  model.add([1, 2])
  model.add([0, 2])
  expect [0, 1, 2].all(number => not model.determines(number))
  model.add([1])
  expect [0, 1, 2].all(number => model.determines(number)) and not model.determines(3)
}
