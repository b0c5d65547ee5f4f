// Why the search for changes misses nothing, and why each change gives its band.
part of changes

spec fn severity_after(rules: Rules, against: [Factor], removed: [Factor]) -> Int {
  opaque
  rules.band(without(against, removed)).severity
}

spec fn is_minimal(rules: Rules, against: [Factor], removed: [Factor]) -> Bool {
  reached = severity_after(rules, against, removed)
  reached < rules.band(against).severity and every kept in removed {
    severity_after(rules, against, without(removed, [kept])) > reached
  }
}

proof fn removing_more_never_hurts(
  rules: Rules,
  against: [Factor],
  fewer: [Factor],
  more: [Factor],
) {
  require is_part_of(fewer, more)
  claim severity_after(rules, against, more) <= severity_after(rules, against, fewer)

  more_factors_never_help(rules, without(against, more), without(against, fewer))
}

// Needless factors are dropped one at a time, until the rest are all needed.
spec fn minimal_part(rules: Rules, against: [Factor], removed: [Factor]) -> [Factor] {
  require removed.size <= 1 << 48
  require severity_after(rules, against, removed) < rules.band(against).severity
  decreases removed.size
  claim result.size <= removed.size
    and is_part_of(result, removed)
    and is_minimal(rules, against, result)
  claim severity_after(rules, against, result) <= severity_after(rules, against, removed)

  reached = severity_after(rules, against, removed)
  needless = removed.first_where(
    kept => severity_after(rules, against, without(removed, [kept])) <= reached
  ) else return removed
  minimal_part(rules, against, without(removed, [needless]))
}

proof fn only_factors_that_count_are_needed(rules: Rules, against: [Factor], removed: [Factor]) {
  require is_minimal(rules, against, removed)
  claim every kept in removed { against.has(kept) } by {
    if not against.has(kept) {
      more_factors_never_help(
        rules,
        without(against, without(removed, [kept])),
        without(against, removed),
      )
    }
  }
}

proof fn order_is_ignored(rules: Rules, against: [Factor], a: [Factor], b: [Factor]) {
  require is_part_of(a, b), is_part_of(b, a), is_minimal(rules, against, a)
  claim is_minimal(rules, against, b)
    and severity_after(rules, against, a) == severity_after(rules, against, b)

  prove every kept in b {
    severity_after(rules, against, without(b, [kept])) > severity_after(rules, against, b)
  } by {
    removing_more_never_hurts(rules, against, without(b, [kept]), without(a, [kept]))
  }
}

proof fn a_minimal_part_is_tried(
  rules: Rules,
  against: [Factor],
  tried: [List<Factor>],
  removed: [Factor],
) {
  require has_every_subset(tried, against)
  require severity_after(rules, against, removed) < rules.band(against).severity
  claim any subset in tried {
    is_part_of(subset, removed)
      and is_minimal(rules, against, subset)
      and severity_after(rules, against, subset) == severity_after(rules, against, removed)
  }

  needed = minimal_part(rules, against, removed)
  removing_more_never_hurts(rules, against, needed, removed)
  only_factors_that_count_are_needed(rules, against, needed)
  prove any subset in tried { is_part_of(subset, needed) and is_part_of(needed, subset) }
  if tried.first_where(subset => is_part_of(subset, needed) and is_part_of(needed, subset))
      is some(same) {
    order_is_ignored(rules, against, needed, same)
  }
}

// `left` may list the factors that remain in any order.
pub proof fn keeps_its_promise(rules: Rules, against: [Factor], change: Change, left: [Factor]) {
  require find(rules, against).has(change)
  require every factor: Factor {
    left.has(factor) == (against.has(factor) and not change.factors.has(factor))
  }

  claim rules.band(left) == change.band

  more_factors_never_help(rules, without(against, change.factors), left)
  more_factors_never_help(rules, left, without(against, change.factors))
}
