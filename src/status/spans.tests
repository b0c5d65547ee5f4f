fn days(first: DayNumber, last: DayNumber) -> Span { Span { first, last } }

test "a break one day short of the gap joins, and a break of the gap doesn't" {
  expect join([days(1, 10), days(40, 50)], 30) == [days(1, 50)]
  expect join([days(1, 10), days(41, 50)], 30) == [days(1, 10), days(41, 50)]
}

test "a short span inside a long one doesn't end the run" {
  expect join([days(101, 110), days(5, 6), days(1, 100)], 1) == [days(1, 110)]
}

test "with a gap of 0, only spans that share a day join" {
  expect join([days(1, 5), days(5, 6), days(7, 9)], 0) == [days(1, 6), days(7, 9)]
}

expect join([], 30).is_empty()
expect count_days([days(1, 10), days(10, 20), days(1, 10), days(25, 99)], days(1, 30)) == 26

test "counting on skips free days, and counts a shared day once" {
  spans = [days(21, 30), days(1, 12), days(15, 25), days(16, 17)]
  expect [1, 2, 3, 18, 19].map(n => nth_day_after(spans, 10, n, 30)) == [11, 12, 15, 30, none]
  expect nth_day_after(spans, 10, Int.max_value(), 30) is none
}

test "counting on stops at a break of the gap" {
  expect nth_day_after([days(40, 50)], 10, 1, 30) == 40
  expect nth_day_after([days(41, 50)], 10, 1, 30) is none
}

test "with a gap of 0, counting goes on only through spans that share a day" {
  spans = [days(1, 5), days(5, 6), days(7, 9)]
  expect nth_day_after(spans, 3, 3, 0) == 6
  expect nth_day_after(spans, 3, 4, 0) is none
}

type Start = Int where 0 <= it < 40
type UpToSix = Int where 0 <= it <= 6

test "joining and counting agree with a walk through the calendar" (
  drawn: List<(Start, UpToSix)>,
  gap: UpToSix,
) {
  spans = drawn.map(((first, extra)) => days(first, first + extra))
  var runs = List<Span>(), count = 0, free_days = 99
  for day in 0..50 {
    if not spans.any(span => span.first <= day <= span.last) {
      free_days += 1
      continue
    }

    if free_days > gap { runs.push(days(day, day)) } else { runs[runs.size - 1].last = day }
    if 10 <= day <= 30 { count += 1 }
    free_days = 0
  }

  expect join(spans, gap + 1) == runs
  expect count_days(spans, days(10, 30)) == count
}
