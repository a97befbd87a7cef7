test default_effort {
  1       => 400
  60      => 400
  1000    => 24
  100_000 => 1
}
