test width {
  0      => 1
  35     => 1
  36     => 2
  1295   => 2
  1296   => 3
  46_655 => 3
  46_656 => 4
}
