// Sets of stripes. A collection can have a million, so a set is kept as its runs.
import server/store

// The stripes from `first` up to `end`, which isn't one of them.
pub data Run { first: Size, end: Size }

pub spec fn Run.contains(self, stripe: Int) -> Bool { @first <= stripe < @end }

// Copies share the list, so reading a row that has one costs little.
pub type Runs { list: Frozen<List<Run>> }
  // They're in order, with a gap after each.
  claim every run in @list { run.first < run.end }
  claim every i in 1..@list.size { @list[i - 1].end < @list[i].first }

pub Runs is store.Row

pub spec fn Runs.contains(self, stripe: Int) -> Bool {
  opaque
  any run in @list { run.contains(stripe) }
}

pub fn Runs.new() -> Runs {
  claim every stripe: Int { not result.contains(stripe) }

  Runs { list: Frozen.of([]) }
}

pub fn Runs.below(end: Size) -> Runs {
  claim every stripe: Int { result.contains(stripe) == (0 <= stripe < end) }

  Runs { list: Frozen.of(if end > 0 { [Run { first: 0, end }] } else { [] }) }
}

// The runs may overlap, and be in any order.
pub fn Runs.of(runs: [Run]) -> Runs {
  claim every stripe: Int {
    result.contains(stripe) == any run in runs { run.contains(stripe) }
  }

  var set = Runs()
  for run in runs { set.add(run) }
  set
}

pub fn Runs.add(edit self, run: Run) {
  claim every stripe: Int {
    @contains(stripe) == ((old self).contains(stripe) or run.contains(stripe))
  }

  if run.end <= run.first { return }

  // The runs in low..high overlap or touch the new one.
  low = @list.partition_point(other => other.end < run.first)
  high = @list.partition_point(other => other.first <= run.end)
  merged = if low < high {
    Run { first: min(run.first, @list[low].first), end: max(run.end, @list[high - 1].end) }
  } else {
    run
  }

  @list = Frozen.of(@list[..low] + [merged] + @list[high..])
}

// Returns the run that has the stripe, or else the first one after it.
fn Runs.run_from(self, stripe: Size) -> Run? {
  @list.get(@list.partition_point(run => run.end <= stripe))
}

pub fn Runs.has(self, stripe: Size) -> Bool {
  claim result == @contains(stripe)

  @run_from(stripe) is some(run) and run.first <= stripe
}

// Returns the lowest stripe from `start` on that's in the set.
pub fn Runs.first_in(self, start: Size) -> Size? {
  claim if result is some(found) { found >= start and @contains(found) }
  claim every stripe: Int {
    if stripe >= start and @contains(stripe) { result is some(found) and found <= stripe }
  }

  max(start, (try @run_from(start)).first)
}

// Returns the lowest stripe from `start` on that isn't in the set.
pub fn Runs.first_out(self, start: Size) -> Size {
  claim result >= start and not @contains(result)
  claim every stripe: Int {
    if start <= stripe < result { @contains(stripe) }
  }

  if @run_from(start) is some(run) and run.first <= start { run.end } else { start }
}

pub fn Runs.has_all(self, other: Runs) -> Bool {
  claim result == every stripe: Int { @contains(stripe) or not other.contains(stripe) }

  other.list.all(run => @first_out(run.first) >= run.end)
}

pub fn Runs.count(self) -> Int {
  claim @has_count(result)

  var total = 0
  spec var counted = 0
  for run in @list {
    invariant total == @count_below(counted)

    // The gap before this run adds nothing, and the run adds its length.
    proof count_grows(self, counted, run.first, false)
    proof count_grows(self, run.first, run.end, true)
    total += run.end - run.first
    spec counted = run.end
  }

  total
}

// The set has that many stripes.
pub spec fn Runs.has_count(self, count: Int) -> Bool {
  opaque
  any end: Int { @ends_by(end) and @count_below(end) == count }
}

spec fn Runs.ends_by(self, end: Int) -> Bool {
  every stripe: Int { stripe < end or not @contains(stripe) }
}

spec fn Runs.count_below(self, end: Int) -> Int {
  if end <= 0 { return 0 }
  @count_below(end - 1) + (if @contains(end - 1) { 1 } else { 0 })
}

proof fn count_grows(runs: Runs, first: Int, end: Int, is_inside: Bool) {
  require 0 <= first <= end, every stripe in first..end { runs.contains(stripe) == is_inside }
  claim runs.count_below(end) == runs.count_below(first) + (if is_inside { end - first } else { 0 })

  if first < end { count_grows(runs, first, end - 1, is_inside) }
}

// What a repair is to rebuild, and how much of that it has.
pub data Tally { wanted: Runs, rebuilt: Runs }

pub spec fn Tally.lacks(self, stripe: Int) -> Bool {
  @wanted.contains(stripe) and not @rebuilt.contains(stripe)
}

pub fn Tally.is_missing(self, stripe: Size) -> Bool {
  claim result == @lacks(stripe)

  @wanted.has(stripe) and not @rebuilt.has(stripe)
}

// Returns the lowest missing stripe from `start` on.
pub fn Tally.first_missing(self, start: Size = 0) -> Size? {
  claim if result is some(found) { found >= start and @lacks(found) }
  claim every stripe: Int {
    if stripe >= start and @lacks(stripe) { result is some(found) and found <= stripe }
  }

  var next = start
  loop {
    wanted = try @wanted.first_in(next)
    next = @rebuilt.first_out(wanted)
    if next == wanted { return next }
  }
}

// Returns the missing stripes, ascending, in the fewest runs.
pub fn Tally.missing(self) -> List<Run> {
  claim every stripe: Int {
    @lacks(stripe) == any run in result { run.contains(stripe) }
  }

  claim every run in result { run.first < run.end }
  claim every i in 1..result.size { result[i - 1].end < result[i].first }

  var runs = List<Run>(), end: Size = 0
  while @first_missing(end) is some(first) {
    invariant every stripe: Int {
      (stripe < end and @lacks(stripe)) == any run in runs { run.contains(stripe) }
    }

    invariant runs.last() is not some(last) or (last.end == end and not @lacks(end))

    end = @wanted.first_out(first)
    if @rebuilt.first_in(first) is some(rebuilt) and rebuilt < end { end = rebuilt }
    runs.push(Run { first, end })
  }

  runs
}
