// Key-ups are negative.
fn scan_all(bytes: [u8], piece_size: Int = 1000) -> List<Int> {
  var scanner = Scanner.new(), durations = List<Int>()
  for piece in bytes.chunks(piece_size) {
    scanner.scan(piece, (key, ms) => durations.push(if key is :down { ms } else { -ms }))
  }

  scanner.end_duration((key, ms) => durations.push(if key is :down { ms } else { -ms }))
  durations
}

test "signs, white space and comments" {
  expect scan_all("+100 -90\r\n\t+300# -1 é\n# 5\n-007 -8", each(1, 2, 1000))
    == [100, -90, 300, -7, -8]
  expect scan_all("").is_empty()
}

test "durations with no sign take turns" {
  expect scan_all("1 2 3 -4 -5 6 7") == [1, -2, 3, -4, -5, 6, -7]
}

test "any durations are read back, in pieces of any size" (
  durations: List<(Bool, Milliseconds)>,
  piece_size: u8,
) {
  file = durations.map(((is_down, ms)) => if is_down { "+{ms}" } else { "-{ms}" }).join(" ")
  expect scan_all(file, Int(piece_size) + 1)
    == durations.map(((is_down, ms)) => if is_down { ms } else { -ms })
}

test "anything else is refused" {
  expect scan_all(
    each("x", "+", "- 1", "+-1", "1-1", "1.5", "1,200", "10ms", "-#")
  ) fails Problem.not_a_duration
  expect scan_all(
    each("0", "-0", "1000000000001", "99999999999999999999999")
  ) fails Problem.out_of_range
  expect scan_all("1000000000000") == [1_000_000_000_000]
}
