test ratio {
  0, 0, "%"      => "-"
  0, 7, "%"      => "0.00%"
  700, 7, "%"    => "100.00%"
  100, 32, "%"   => "3.13%"
  201, 200, ""   => "1.01"
  1004, 1000, "" => "1.00"
  5, 3, ""       => "1.67"
}
