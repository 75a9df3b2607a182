fn name(pattern: Setting, file: Size, first: Number = 0, step: Number = 1) -> Text? {
  (try Pattern.parse(pattern, Numbering { first, step })).path(file).display()
}

test "the number is padded to at least the width of the run, wherever that is" {
  expect name("snap_###.bin", 7) == "snap_007.bin"
  expect name("snap_###.bin", 1234) == "snap_1234.bin"
  expect name("#", 0) == "0"
  expect name("/runs/step#/../t.raw", 2, first: 5, step: 5) == "/runs/step15/../t.raw"
  expect name("######################", 999_999, max_number, max_number) == "0001000000000000000000"
}

test "a pattern has exactly one run of #" {
  expect name("snap", 0) is none
  expect name("day#/snap_#.bin", 0) is none
  expect name("##_##", 0) is none
}
