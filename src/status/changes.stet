// Finds the factors that would have to change for an engagement to reach a lower band.
pub module

part proofs/changes

import ./factors { Factor }
import ./rules { Band, Rules, more_factors_never_help, no_factors_means_contractor }

// If all of these factors were shown to point to independence, the band would be `band`.
pub data Change { band: Band, factors: List<Factor> }

// Returns every change that has no needless part, with the lowest band and the shortest first.
pub fn find(rules: Rules, against: [Factor]) -> List<Change> {
  // Each change reaches the band that it promises, which is lower than today's.
  claim every change in result {
    change.band == rules.band(without(against, change.factors))
      and change.band.severity < rules.band(against).severity
  }

  // It falls short if any one of its factors stays as it is.
  claim every change in result {
    every kept in change.factors {
      rules.band(without(against, without(change.factors, [kept]))).severity > change.band.severity
    }
  }

  // Whatever else would lower the band, some part of it is listed, and reaches the same band.
  claim every removed: List<Factor> {
    reached = rules.band(without(against, removed))
    if reached.severity < rules.band(against).severity {
      any change in result {
        change.band == reached and is_part_of(change.factors, removed)
      }
    }
  }

  // So there's always a way to the lowest band.
  claim rules.band(against) == :contractor or any change in result { change.band == :contractor }

  today = rules.band(against)
  tried = subsets(against)
  found = tried
    .map(factors => Change { band: rules.band(without(against, factors)), factors })
    .filter(change => change.band.severity < today.severity and needs_all(rules, against, change))
    .sorted_by(change => (change.band.severity, change.factors.size))

  prove every subset in tried {
    if is_minimal(rules, against, subset) {
      any change in found {
        change.factors == subset and change.band.severity == severity_after(rules, against, subset)
      }
    }
  }

  prove every removed: List<Factor> {
    if severity_after(rules, against, removed) < today.severity {
      any change in found {
        change.band.severity == severity_after(rules, against, removed)
          and is_part_of(change.factors, removed)
      }
    }
  } by {
    a_minimal_part_is_tried(rules, against, tried, removed)
  }

  prove severity_after(rules, against, against) == 0 by {
    no_factors_means_contractor(rules)
    more_factors_never_help(rules, without(against, against), [])
  }

  found
}

spec fn is_part_of(part: [Factor], whole: [Factor]) -> Bool {
  every factor in part { whole.has(factor) }
}

fn needs_all(rules: Rules, against: [Factor], change: Change) -> Bool {
  change.factors.all(kept => {
    rules.band(without(against, without(change.factors, [kept]))).severity > change.band.severity
  })
}

fn without(all: [Factor], removed: [Factor]) -> List<Factor> {
  claim every factor: Factor {
    result.has(factor) == (all.has(factor) and not removed.has(factor))
  }

  all.filter(factor => not removed.has(factor))
}

// There are at most 64, so it's cheap to try them all.
fn subsets(against: [Factor]) -> List<List<Factor>> {
  claim has_every_subset(result, against)

  var found: List<List<Factor>> = [[]]
  for at, factor in Factor.all {
    invariant every wanted: List<Factor> {
      found.has(Factor.all[..at].filter(one => against.has(one) and wanted.has(one)))
    }

    if against.has(factor) { found.append(found.map(subset => subset + [factor])) }
  }

  found
}

spec fn has_every_subset(tried: [List<Factor>], all: [Factor]) -> Bool {
  every wanted: List<Factor> {
    if is_part_of(wanted, all) {
      any subset in tried { is_part_of(subset, wanted) and is_part_of(wanted, subset) }
    }
  }
}
