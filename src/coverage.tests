type PathNumber = Int where 0 <= it < 8

test "the commonest unmatched paths come first, with ties in byte order" (drawn: List<PathNumber>) {
  in_byte_order = ["(malformed)", "/", "/Z", "/a", "/a/b", "/a10", "/a2", "/é"]
  var coverage = Coverage()
  for number in drawn {
    coverage.add(:unmatched, in_byte_order[number])
    coverage.add(if number < 3 { :left_out } else { :matched("kind") }, "/known")
  }

  var expected = List<(Str, Int)>()
  for count in reverse 1..drawn.size + 1 {
    for number, path in in_byte_order {
      if drawn.count(other => other == number) == count { expected.push((path, count)) }
    }
  }

  expect coverage.commonest_unmatched(5) == expected.first_items(5)
  expect coverage.unmatched() == drawn.size
  expect coverage.left_out == drawn.count(number => number < 3)
  expect coverage.matched == drawn.count(number => number >= 3)
}
