test retry_delay {
  0s  => 1s
  50s => 5s
  3h  => 1m
}
