// In each case the device's system last took bytes at 0 s, and the device last sent at `heard`.
test "a device has a minute after its last message, or longer while it sends and may be reading" {
  (untaken, has_had_data, reading_time, heard, deadline) = each(
    (1, false, 0s, 30s, 60s),
    (1, true, 5m, 30s, 60s),
    (0, false, 5m, 30s, 0s),
    (0, true, 5s, 30s, 60s),
    (0, true, 5m, 0s, 60s),
    (0, true, 5m, 30s, 90s),
    (0, true, 5m, 290s, 5m),
  )

  start = Clock.monotonic()
  reader = Reader { has_had_data, reading_time, untaken, taken_at: start, heard_at: start + heard }
  expect reader.deadline() - start == deadline
}

test "only taking in more bytes puts off the drop of a device that has some left to take" {
  start = Clock.monotonic()
  var reader = Reader {
    has_had_data: true,
    reading_time: 5m,
    untaken: 9,
    taken_at: start,
    heard_at: start,
  }

  reader.observe(start + 10s, 5, has_sent: false)
  reader.observe(start + 20s, 5, has_sent: true)
  expect reader.deadline() - start == 70s
}
