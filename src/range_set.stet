// A set of whole numbers that come in long runs, such as days off or working minutes.

// The numbers from `start` up to, but not including, `end`. The set has `below` smaller ones.
type Run { start: Int, end: Int, below: Int }

fn Run.count_through(self) -> Int { @below + (@end - @start) }

pub type RangeSet { runs: List<Run> = [] }
  // The runs are in order, with a gap after each.
  claim every run in @runs { run.start < run.end }
  claim every later, run in @runs {
    every earlier in 0..later { @runs[earlier].end < run.start }
  }
  claim @runs.size == 0 or @runs[0].below == 0
  claim every at in 1..@runs.size {
    @runs[at].below == @runs[at - 1].below + @runs[at - 1].end - @runs[at - 1].start
  }

pub spec fn RangeSet.has(self, number: Int) -> Bool {
  any run in @runs { run.start <= number < run.end }
}

pub fn RangeSet.new() -> RangeSet {
  claim every number: Int { not result.has(number) }

  RangeSet {}
}

// Ranges may overlap or be empty, but have to be added in the order of their starts.
pub fn RangeSet.add(edit self, start: Int, end: Int) {
  claim every number: Int {
    @has(number) == ((old self).has(number) or start <= number < end)
  }

  if start >= end { return }
  if edit @runs.last() is some(last) and start <= last.end {
    if start < last.start { panic("ranges are added in order") }
    last.end = max(last.end, end)
  } else {
    @runs.push(Run { start, end, below: @size() })
  }
}

// The first number, from this one on, that isn't in the set.
pub fn RangeSet.next_absent(self, from: Int) -> Int {
  claim result >= from and not @has(result)
  claim every number in from..result { @has(number) }

  at = @runs.partition_point(run => run.end <= from)
  if @runs.get(at) is some(run) and run.start <= from { run.end } else { from }
}

// The first number, from this one on, that is.
pub fn RangeSet.next_present(self, from: Int) -> Int? {
  claim every number: Int {
    if from <= number and @has(number) { result is some(first) and first <= number }
  }

  run = try @runs.get(@runs.partition_point(one => one.end <= from))
  max(run.start, from)
}

fn RangeSet.size(self) -> Int { @runs.last()?.count_through() else 0 }

// How many members of the first `count` runs are below the number.
spec fn RangeSet.rank(self, count: Int, number: Int) -> Int {
  if count <= 0 or count > @runs.size { return 0 }

  run = @runs[count - 1]
  if number < run.start {
    @rank(count - 1, number)
  } else {
    run.below + min(number, run.end) - run.start
  }
}

fn RangeSet.count_below(self, number: Int) -> Int {
  claim result == @rank(@runs.size, number)

  at = @runs.partition_point(one => one.end <= number)
  proof rank_by_run(self, @runs.size, at, number)
  run = @runs.get(at) else return @size()
  run.below + max(number - run.start, 0)
}

pub spec fn RangeSet.members_in(self, start: Int, end: Int) -> Int {
  range_list(start, end).count(number => @has(number))
}

pub fn RangeSet.count_in(self, start: Int, end: Int) -> Int {
  require start <= end
  claim result == @members_in(start, end)

  proof ranks_count_members(self, start, end)
  @count_below(end) - @count_below(start)
}

// The member that's next after skipping this many, from `start` on.
pub fn RangeSet.nth_from(self, start: Int, skipped: Int) -> Int? {
  require skipped >= 0
  claim if result is some(number) {
    start <= number and @has(number) and @members_in(start, number) == skipped
  } else {
    every end: Int { @members_in(start, end) <= skipped }
  }

  below = @count_below(start) + skipped
  at = @runs.partition_point(one => one.count_through() <= below)
  prove at == 0 or @runs[at - 1].below + @runs[at - 1].end - @runs[at - 1].start <= below
  run = @runs.get(at) else {
    prove every end: Int { @members_in(start, end) <= skipped } by {
      rank_is_at_most_size(self, @runs.size, end)
    }

    return none
  }

  found = run.start + (below - run.below)
  prove run.start <= found < run.end
  proof rank_by_run(self, @runs.size, at, found)
  proof ranks_count_members(self, min(start, found), max(start, found))
  found
}

// A rank can be read from `at`, the first run that ends after the number.
proof fn rank_by_run(set: RangeSet, count: Int, at: Int, number: Int) {
  require 0 <= at <= count <= set.runs.size
  require at == 0 or set.runs[at - 1].end <= number
  require at == count or number < set.runs[at].end
  claim set.rank(count, number)
    == if at < count {
      set.runs[at].below + max(number - set.runs[at].start, 0)
    } else if at > 0 {
      set.runs[at - 1].below + set.runs[at - 1].end - set.runs[at - 1].start
    } else {
      0
    }

  if at < count { rank_by_run(set, count - 1, at, number) }
}

proof fn rank_is_at_most_size(set: RangeSet, count: Int, number: Int) {
  require 0 <= count <= set.runs.size
  claim set.rank(count, number) >= 0
  claim if set.runs.get(count - 1) is some(last) {
    set.rank(count, number) <= last.below + last.end - last.start
  }

  if count > 0 { rank_is_at_most_size(set, count - 1, number) }
}

proof fn rank_steps_at_members(set: RangeSet, count: Int, number: Int) {
  require 0 <= count <= set.runs.size
  claim set.rank(count, number + 1) - set.rank(count, number)
    == if (any at in 0..count { set.runs[at].start <= number < set.runs[at].end }) { 1 } else { 0 }

  if count > 0 { rank_steps_at_members(set, count - 1, number) }
}

proof fn ranks_count_members(set: RangeSet, start: Int, end: Int) {
  require start <= end
  decreases end - start
  claim set.members_in(start, end) == set.rank(set.runs.size, end) - set.rank(set.runs.size, start)

  if start < end {
    ranks_count_members(set, start, end - 1)
    rank_steps_at_members(set, set.runs.size, end - 1)
  }
}
