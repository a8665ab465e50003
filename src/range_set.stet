// A set of whole numbers that come in long runs, such as days off or working minutes.

// The numbers from `start` up to, but not including, `end`. The set has `below` smaller ones.
type Run { start: Int, end: Int, below: Int }

fn Run.count_through(self) -> Int { @below + (@end - @start) }

pub type RangeSet { runs: List<Run> = [] }
  // The runs are in order, with a gap after each.
  claim every run in @runs { run.start < run.end }
  claim every later, run in @runs {
    every earlier in 0..later { @runs[earlier].end < run.start }
  }
  claim every at in 1..@runs.size {
    @runs[at].below == @runs[at - 1].below + @runs[at - 1].end - @runs[at - 1].start
  }

pub spec fn RangeSet.has(self, number: Int) -> Bool {
  any run in @runs { run.start <= number < run.end }
}

pub fn RangeSet.new() -> RangeSet {
  claim every number: Int { not result.has(number) }

  RangeSet {}
}

// Ranges may overlap or be empty, but have to be added in the order of their starts.
pub fn RangeSet.add(edit self, start: Int, end: Int) {
  claim every number: Int {
    @has(number) == ((old self).has(number) or start <= number < end)
  }

  if start >= end { return }
  if edit @runs.last() is some(last) and start <= last.end {
    if start < last.start { panic("ranges are added in order") }
    last.end = max(last.end, end)
  } else {
    @runs.push(Run { start, end, below: @size() })
  }
}

// The first number, from this one on, that isn't in the set.
pub fn RangeSet.next_absent(self, from: Int) -> Int {
  claim result >= from and not @has(result)
  claim every number in from..result { @has(number) }

  at = @runs.partition_point(run => run.end <= from)
  if @runs.get(at) is some(run) and run.start <= from { run.end } else { from }
}

fn RangeSet.size(self) -> Int { @runs.last()?.count_through() else 0 }

fn RangeSet.count_below(self, number: Int) -> Int {
  run = @runs.get(@runs.partition_point(one => one.end <= number)) else return @size()
  run.below + max(number - run.start, 0)
}

pub spec fn RangeSet.members_in(self, start: Int, end: Int) -> Int {
  range_list(start, end).count(number => @has(number))
}

pub fn RangeSet.count_in(self, start: Int, end: Int) -> Int {
  require start <= end
  claim result == @members_in(start, end)

  @count_below(end) - @count_below(start)
}

// The member that's next after skipping this many, from `start` on.
pub fn RangeSet.nth_from(self, start: Int, skipped: Int) -> Int? {
  require skipped >= 0
  claim if result is some(number) {
    start <= number and @has(number) and @members_in(start, number) == skipped
  } else {
    every end: Int { @members_in(start, end) <= skipped }
  }

  below = @count_below(start) + skipped
  run = try @runs.get(@runs.partition_point(one => one.count_through() <= below))
  run.start + (below - run.below)
}
