// Arithmetic on runs of calendar days, which may overlap and come in any order.
pub module

part proofs/spans

import time { Date, DayNumber }

// Both ends are included.
pub data Span { first: DayNumber, last: DayNumber } where first <= last

pub fn Span.size(self) -> Int { @last - @first + 1 }

pub fn Span.has(self, day: Int) -> Bool {
  // Several claims share this test with their code, such as the one on too few logs in a period.
  claim result == (@first <= day and day <= @last)

  @first <= day <= @last
}

pub fn Span.contains(self, other: Span) -> Bool { @first <= other.first and other.last <= @last }

// Returns the days that both spans have, or none if they share no day.
pub fn Span.overlap(self, other: Span) -> Span? {
  claim every day: Int {
    (result is some(both) and both.has(day)) == (@has(day) and other.has(day))
  }

  first = max(@first, other.first)
  last = min(@last, other.last)
  if first <= last { Span { first, last } } else { none }
}

pub spec fn covers(spans: [Span], day: Int) -> Bool {
  any span in spans { span.first <= day <= span.last }
}

// Joins spans that have fewer than `gap` free days between them, and returns them earliest first.
pub fn join(spans: [Span], gap: Size) -> List<Span> {
  // No span is lost or cut in two.
  claim every span in spans {
    any run in result { run.contains(span) }
  }

  // What's left apart has a break of at least the gap.
  claim every j in 0..result.size {
    every i in 0..j { result[j].first - result[i].last > gap }
  }

  // Nothing is joined across such a break.
  claim every run in result { is_unbroken(run, spans, gap) }

  sorted = spans.sorted_by(span => span.first)
  var runs = List<Span>()
  for at, span in sorted {
    invariant every run in runs { at > 0 and run.first <= sorted[at - 1].first }

    if runs.last() is some(run) and span.first - run.last - 1 < gap {
      runs[runs.size - 1] = Span { first: run.first, last: max(run.last, span.last) }
    } else {
      runs.push(span)
    }
  }

  runs
}

// The run begins and ends on a covered day, and none of its days is the last of `gap` free ones.
// With a gap of 0, some span has to run on from each of its days into the next.
pub spec fn is_unbroken(run: Span, spans: [Span], gap: Int) -> Bool {
  covers(spans, run.first)
    and covers(spans, run.last)
    and every day in run.first..run.last { is_in_reach(spans, day, gap) }
}

spec fn is_in_reach(spans: [Span], day: Int, gap: Int) -> Bool {
  any span in spans { span.first <= day and day - span.last < gap }
}

// Goes through the calendar from `from` up to but not including `to`, and counts the covered days.
pub spec fn days_covered(spans: [Span], from: Int, to: Int) -> Int {
  decreases to - from
  claim 0 <= result <= max(to - from, 0)
  claim (result > 0) == any span in spans { from < to and span.first < to and from <= span.last }

  if to <= from {
    0
  } else {
    days_covered(spans, from, to - 1) + Int(covers(spans, to - 1))
  }
}

// Counts the days of `period` that are in at least one of the spans.
pub fn count_days(spans: [Span], period: Span) -> Int {
  claim result == days_covered(spans, period.first, period.last + 1)
  claim (result > 0)
    == any span in spans { span.first <= period.last and period.first <= span.last }
  claim if any span in spans { span.contains(period) } { result == period.size() }

  sorted = spans.sorted_by(span => span.first)
  end = period.last + 1
  var count = 0, next: Int = period.first  // The days before `next` have been dealt with.
  for at, span in sorted {
    invariant count == days_covered(spans, period.first, next)
    invariant next == end or every i in 0..at { sorted[i].last < next }

    from = min(max(span.first, next), end)
    to = min(max(span.last + 1, from), end)
    proof free_days_add_nothing(spans, period.first, next, from)
    proof covered_days_add_one_each(spans, period.first, from, to)
    count += to - from
    next = to
  }

  count
}

// Returns the `n`th covered day after `start`, or none if the spans run out first. A break that
// `join` wouldn't cross ends them too.
pub fn nth_day_after(spans: [Span], start: DayNumber, n: Int, gap: Size) -> DayNumber? {
  require n >= 1
  claim if result is some(day) { is_nth_day_after(day, spans, start, n, gap) }
  claim every day: Int {
    if is_nth_day_after(day, spans, start, n, gap) { result == day }
  }

  sorted = spans.sorted_by(span => span.first)
  var left = n, last = start  // The days up to `last` have been dealt with.
  for at, span in sorted {
    invariant left == n - days_covered(spans, start + 1, last + 1)
    invariant every i in 0..at { sorted[i].last <= last }
    invariant every day in start..last { day - start < gap or is_in_reach(spans, day, gap) }
    invariant last == start or covers(spans, last)

    if span.last <= last { continue }
    if span.first - last - 1 >= gap {
      proof no_nth_day_follows_a_break(spans, start, n, gap, last)
      return none
    }

    first = max(span.first, last + 1)
    size = span.last - first + 1
    proof free_days_add_nothing(spans, start + 1, last + 1, first)
    proof covered_days_add_one_each(spans, start + 1, first, first + min(left, size))
    proof the_nth_day_is_unique(spans, start, n, gap)
    if left <= size { return first + left - 1 }
    left -= size
    last = span.last
  }

  none
}

// `day` is covered, brings the count since `start` to `n`, and has no break of the gap before it.
pub spec fn is_nth_day_after(day: Int, spans: [Span], start: Int, n: Int, gap: Int) -> Bool {
  start < day
    and covers(spans, day)
    and days_covered(spans, start + 1, day + 1) == n
    and every passed in start..day { passed - start < gap or is_in_reach(spans, passed, gap) }
}
