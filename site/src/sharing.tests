test share {
  10, [9, 9, 9]                  => [4, 3, 3]
  1760, [636, 636, 59, 636, 636] => [426, 425, 59, 425, 425]
  11, [3, 0, 9, 9]               => [3, 0, 4, 4]
  10, [3, 0, 9, 9]               => [3, 0, 4, 3]
  12, [9, 1, 2]                  => [9, 1, 2]
  1, [0, 5, 5]                   => [0, 1, 0]
  1_000_000, [1_000_000]         => [1_000_000]
}
