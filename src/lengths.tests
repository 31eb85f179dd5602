test length_toward_stop {
  10, 7  => 7
  10, 11 => 5
  10, 20 => 10
}
