type Bound = Int where 0 <= it <= 24

fn runs_of(bounds: [(Bound, Bound)]) -> Runs {
  Runs.of(bounds.map(((first, end)) => Run { first, end }))
}

fn members_of(bounds: [(Bound, Bound)]) -> List<Int> {
  List.filled_by(25, n => n).filter(n => bounds.any(((first, end)) => first <= n < end))
}

test "runs that overlap or touch are merged, in whatever order they come" {
  expect runs_of([(7, 8), (3, 5), (4, 5), (5, 6)]).list.value
    == [Run { first: 3, end: 6 }, Run { first: 7, end: 8 }]
}

test "a set of runs agrees with a plain list of its stripes" (bounds: List<(Bound, Bound)>) {
  (runs, members) = (runs_of(bounds), members_of(bounds))
  expect runs.count() == members.size
  for start in 0..26 {
    expect runs.has(start) == members.has(start)
    expect runs.first_in(start) == members.filter(n => n >= start).min()

    var outside = start
    while members.has(outside) { outside += 1 }
    expect runs.first_out(start) == outside
  }
}

test "the missing stripes are the wanted ones that aren't rebuilt, in the fewest runs" (
  wanted: [(Bound, Bound); 3],
  rebuilt: [(Bound, Bound); 2],
) {
  tally = Tally { wanted: runs_of(wanted), rebuilt: runs_of(rebuilt) }
  missing = members_of(wanted).filter(n => not members_of(rebuilt).has(n))
  expect tally.rebuilt.has_all(tally.wanted) == missing.is_empty()
  expect tally.first_missing() == missing.first()

  runs = tally.missing()
  expect runs.flat_map(run => List.filled_by(run.end - run.first, i => run.first + i)) == missing
  expect runs.size == missing.count(n => not missing.has(n - 1))
}
