fn Ledger.wanted_ranges(self) -> List<(Int, Int)> {
  @want_list(rate: none).wanted.ranges.map(range => (Int(range.start), Int(range.end)))
}

fn after_two_chunks() -> Ledger {
  var ledger = Ledger(WantList.everything(1))
  ledger.hand_over(Stretch { start: 0, end: 2 })
  ledger.hand_over(Stretch { start: 4, end: 6 })
  ledger
}

test "a byte is wanted until it's handed over, on this pass or the next" {
  expect after_two_chunks().wanted_ranges() == [(2, 4), (6, no_end)]
  var next = Ledger(after_two_chunks().want_list(rate: none))
  next.hand_over(Stretch { start: 7, end: 8 })
  expect next.wanted_ranges() == [(2, 4), (6, 7), (8, no_end)]
}

test "only an end in the open range shows the length" {
  var ledger = after_two_chunks()
  ledger.mark_end(8)
  expect ledger.limit == 8 and ledger.wanted_ranges() == [(2, 4), (6, 8)]

  var next = Ledger(after_two_chunks().want_list(rate: none))
  next.mark_end(each(0..6))
  expect next.limit == no_end
  next.mark_end(6)
  expect next.limit == 6 and next.wanted_ranges() == [(2, 4)]
}

test "a length never changes" {
  var ledger = after_two_chunks()
  ledger.mark_end(8)
  var next = Ledger(ledger.want_list(rate: none))
  next.mark_end(each(0..10))
  expect next.want_list(rate: none) == ledger.want_list(rate: none)
}
