test "a backlog turns away frames first, and then its own caller's commands" {
  var outbox = Outbox()
  for _ in 0..8 {
    expect outbox.has_room_for_frame()
    outbox.add(List.filled(64 << 10, u8(0)))
  }

  expect not outbox.has_room_for_frame() and not outbox.is_full()
  for _ in 0..5 { outbox.add(List.filled(64 << 10, u8(0))) }
  expect outbox.is_full()

  expect outbox.take_output().bytes.size == 64 << 10 and outbox.is_full()
  expect not outbox.take_output().is_last and not outbox.is_full()
}
