test count_untraced {
  [1, 2], [], 2        => 0  // Both places are still free.
  [1, 2], [], 1        => 2  // Either may have been cut.
  [1, 2], [1], 2       => 0  // The adopted offer is too early to have taken either.
  [1, 2], [2], 1       => 1  // It can only have taken the first.
  [1, 2], [3], 1       => 2  // It may have taken either.
  [1, 1, 2], [2, 2], 1 => 2  // Two adopted offers account for two missing places.
  [1, 2, 2], [2, 2], 1 => 3  // Here they can only reach one, so another was cut.
}
