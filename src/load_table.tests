test whole {
  0.0     => 0
  82.4999 => 82
  82.5    => 83
  1.7e19  => 17_000_000_000_000_000_000
}
