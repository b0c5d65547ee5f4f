// Why the counts of covered days are right.
part of spans

pub proof fn counts_days_where(spans: [Span], from: Int, to: Int, wanted: fn(Int) -> Bool) {
  require every day: Int { covers(spans, day) == wanted(day) }
  decreases to - from
  claim days_covered(spans, from, to) == range_list(from, to).count(wanted)

  if from < to { counts_days_where(spans, from, to - 1, wanted) }
}

proof fn free_days_add_nothing(spans: [Span], start: Int, from: Int, to: Int) {
  require start <= from <= to
  require from == to or every span in spans { span.last < from or to <= span.first }
  decreases to - from
  claim days_covered(spans, start, to) == days_covered(spans, start, from)

  if from < to { free_days_add_nothing(spans, start, from, to - 1) }
}

proof fn covered_days_add_one_each(spans: [Span], start: Int, from: Int, to: Int) {
  require start <= from <= to
  require from == to or any span in spans { span.first <= from and to <= span.last + 1 }
  decreases to - from
  claim days_covered(spans, start, to) == days_covered(spans, start, from) + to - from

  if from < to { covered_days_add_one_each(spans, start, from, to - 1) }
}

proof fn no_nth_day_follows_a_break(spans: [Span], start: Int, n: Int, gap: Size, last: Int) {
  require start <= last and days_covered(spans, start + 1, last + 1) < n
  require every span in spans { span.last <= last or span.first - last > gap }
  claim every day: Int { not is_nth_day_after(day, spans, start, n, gap) }

  prove not is_in_reach(spans, last + gap, gap)
}

proof fn the_nth_day_is_unique(spans: [Span], start: Int, n: Int, gap: Int) {
  claim every day: Int {
    every other: Int {
      if is_nth_day_after(day, spans, start, n, gap)
          and is_nth_day_after(other, spans, start, n, gap) {
        day <= other
      }
    }
  }
}
