// These span a few words, and repeat often enough to cancel.
type Place = Int where 0 <= it < 12

fn number_at(base: Int, place: Place) -> PacketNumber { base + place * 21 }

fn set_of(base: Int, places: [Place]) -> PacketSet {
  var set = PacketSet()
  for place in places { set.toggle(number_at(base, place)) }
  set
}

test "a set holds the numbers that were toggled an odd number of times" (a: [Place], b: [Place]) {
  base = each(0, 1000, (1 << 32) - 1 - 11 * 21)
  var set = set_of(base, a)
  set.toggle_all(set_of(base, b))

  var members = List<PacketNumber>()
  for place in 0..12 {
    is_member = (a + b).count(each => each == place) % 2 == 1
    expect set.has(number_at(base, place)) == is_member
    if is_member { members.push(number_at(base, place)) }
  }

  expect set.oldest() == members.first()
  expect set.only() == if members.size == 1 { members.first() } else { none }
}

test "a set that moves along the stream stays small" {
  var set = PacketSet()
  set.toggle(0)
  for number in 1..1000 {
    set.toggle(number)
    set.toggle(number - 1)
    expect set.run.words.size == 1
  }
}
