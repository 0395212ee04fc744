// The claim on `run_pass` would hold if it gave no chunks, so this shows that it does.
test "a pass gives its chunks, including one that had to be rebuilt" {
  sending: List<SenderCall> = [:push([1, 2, 3]), :flush, :next_packet, :next_packet, :extra_repair]
  receiving: List<ReceiverCall> = [
    :push(Arrival { index: 2, padding: [9] }),
    :push(Arrival { index: 0, padding: [] }),
    :next_event,
    :next_event,
  ]

  pass = run_pass(
    SenderSettings { stream: 1, packet_size: 41, span: 2, repair_rate: 0 },
    sending,
    ReceiverSettings { stream: 1, span: 2, window: 2 },
    receiving,
  )

  expect pass.pushed == [1, 2, 3]
  expect pass.chunks == [Chunk { offset: 0, bytes: [1, 2] }, Chunk { offset: 2, bytes: [3] }]
}

fn attempt(base_list: List<u8>?, sender_calls: List<SenderCall>) -> Attempt {
  Attempt {
    sender_settings: SenderSettings { stream: 1, packet_size: 41, span: 2, repair_rate: 0 },
    base_list,
    sender_calls,
    span: 2,
    window: 2,
    receiver_calls: [:push(Arrival { index: 0, padding: [] }), :finish, :next_event],
  }
}

// The same goes for the claim on `run_passes`.
test "a second pass gives what the first one missed" {
  first = attempt(none, [:push([1, 2, 3, 4]), :next_packet, :next_packet])
  list = run_passes([1, 2, 3, 4], [first]).list
  second = attempt(list, [:skip_to(2), :push([3, 4]), :next_packet])
  expect run_passes([1, 2, 3, 4], [first, second]).chunks
    == [Chunk { offset: 0, bytes: [1, 2] }, Chunk { offset: 2, bytes: [3, 4] }]
}

test "winding up leaves the due repairs, the end and a span's worth of repairs" {
  var sender = Sender(SenderSettings { stream: 1, packet_size: 41, span: 2, repair_rate: 250 })
  sender.push([1; 100])
  _ = sender.next_packet()
  expect wind_up_and_drain(edit sender).size == 2 + 1 + 5
}
