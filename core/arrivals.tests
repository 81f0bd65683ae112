type Small = Int where 0 <= it <= 12

test "the runs hold just what arrived, in order and as long as can be" (numbers: List<Small>) {
  var arrivals = Arrivals.new()
  for number in numbers { arrivals.add(number) }
  runs = arrivals.newest_first()
  for n in 0..=13 {
    expect runs.any(run => run.first <= n <= run.last) == numbers.any(number => number == n)
  }

  for i in 1..runs.size { expect runs[i].last + 1 < runs[i - 1].first }
}

test "old runs are forgotten" {
  var arrivals = Arrivals.new()
  for i in 0..1000 { arrivals.add(2 * i) }
  expect arrivals.runs.size == max_runs
  arrivals.forget_before(1996)
  expect arrivals.newest_first().map(run => run.first) == [1998, 1996]
}
