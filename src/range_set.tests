fn set_of(ranges: [(i8, i8)]) -> RangeSet {
  var set = RangeSet()
  for (start, end) in ranges.sorted() { set.add(start, end) }
  set
}

test "ranges that touch, overlap or hold one another are one run" {
  set = set_of([(1, 3), (3, 9), (4, 5), (8, 11), (12, 13), (20, 20)])
  expect [0, 1, 10, 11, 12, 20].map(from => set.next_absent(from)) == [0, 11, 11, 11, 13, 20]
}

test "a set has just the numbers of its ranges" (ranges: List<(i8, i8)>, from: i8) {
  var absent = Int(from)
  while ranges.any(((start, end)) => start <= absent < end) { absent += 1 }
  expect set_of(ranges).next_absent(from) == absent
}

test "members are counted and found as in a plain list" (ranges: List<(i8, i8)>, from: i8) {
  set = set_of(ranges)
  var seen = 0
  for number in Int(from)..128 {
    expect set.count_in(from, number) == seen
    if ranges.any(((start, end)) => start <= number < end) {
      expect set.nth_from(from, seen) == number
      seen += 1
    }
  }

  expect set.nth_from(from, seen) is none
}
