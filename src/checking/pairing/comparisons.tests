import ../../sketches { compared, level_lines }

test "a stroke that's as near to two of hers is in neither's place" {
  expect nearest(level_lines([0, 8, 12]).map(taught => [compared(taught, level_lines([10])[0])]), 0)
    is none
}
