test median_in_halves {
  [-35]                    => -70
  [50, 0, 80]              => 100
  [80, 50, 0, 10, -30, 25] => 35
  [0, -5]                  => -5
  [100, 5, 100, 100]       => 200
}
