// A simulated desk has no memory limit, so the scripts in test/ check the measured numbers.

test "a desk serves with fewer connections, as long as over a quarter of them fit" {
  expect room_for(101, 100) == :enough
  expect room_for(100, 100) == :enough
  expect room_for(99, 100) == :fewer_connections(99)
  expect room_for(26, 100) == :fewer_connections(26)
  expect room_for(25, 100) == :too_little
  expect room_for(0, 100) == :too_little
}

test "startup allows for each layer's latest to become the longest reference" {
  expect reversal_bytes(1) == 126
  expect reversal_bytes(64) == 0
  expect worst_reversal_bytes == 128
}
