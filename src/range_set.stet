// A set of whole numbers that come in long runs, such as days off.

// The numbers from `start` up to, but not including, `end`.
type Run { start: Int, end: Int }

pub type RangeSet { runs: List<Run> = [] }
  // The runs are in order, with a gap after each.
  claim every run in @runs { run.start < run.end }
  claim every later, run in @runs {
    every earlier in 0..later { @runs[earlier].end < run.start }
  }

pub spec fn RangeSet.has(self, number: Int) -> Bool {
  any run in @runs { run.start <= number < run.end }
}

pub fn RangeSet.new() -> RangeSet {
  claim every number: Int { not result.has(number) }

  RangeSet {}
}

// Ranges may overlap or be empty, but have to be added in the order of their starts.
pub fn RangeSet.add(edit self, start: Int, end: Int) {
  claim every number: Int {
    @has(number) == ((old self).has(number) or start <= number < end)
  }

  if start >= end { return }
  if edit @runs.last() is some(last) and start <= last.end {
    if start < last.start { panic("ranges are added in order") }
    last.end = max(last.end, end)
  } else {
    @runs.push(Run { start, end })
  }
}

// The first number, from this one on, that isn't in the set.
pub fn RangeSet.next_absent(self, from: Int) -> Int {
  claim result >= from and not @has(result)
  claim every number in from..result { @has(number) }

  at = @runs.partition_point(run => run.end <= from)
  if @runs.get(at) is some(run) and run.start <= from { run.end } else { from }
}
