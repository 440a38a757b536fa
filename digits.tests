fn bytes_of(number: Count) -> List<u8> {
  var bytes = List<u8>()
  put_number(edit bytes, number)
  bytes
}

fn number_in(bytes: [u8]) -> Count? {
  var input = cursor.new(bytes)
  read_number(edit input) catch _ { none }
}

test bytes_of {
  0    => [0]
  63   => [63]
  64   => [65, 0]
  4101 => [65, 64, 5]
}

test "a number reads back, whatever follows it" (number: Count, later: List<u8>) {
  expect number_in(bytes_of(number) + later) == number
}

test "the largest number is 2^127 - 1" {
  expect number_in([u8(65)] + List.filled(20, u8(127)) + [63]) == i128.max_value()
  expect number_in([u8(66)] + List.filled(20, u8(64)) + [0]) is none
}

test "a number that's cut short, or has a marker in it, is refused" {
  expect number_in([]) is none and number_in([65]) is none and number_in([65, 128, 0]) is none
}
