test "a time reads back to the microsecond" (seconds: u32, fraction: u32) {
  micros = Int(fraction) % 1_000_000
  expect parse_time("{seconds}.{micros.zero_pad(6)}") == Moment.from_seconds(seconds) + 1us * micros
}
