test "the table has a label for every block of any range" (count: Size) {
  size = block_size_for(count)
  expect size.is_power_of_two() and count / size < max_blocks
}

expect [1_048_575, 1_048_576, 2_097_152].map(block_size_for) == [32, 64, 128]
