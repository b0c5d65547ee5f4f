// Finds the factors that would have to change for an engagement to reach a lower band.
pub module

import ./factors { Factor }
import ./rules { Band, Rules }

// If all of these factors were shown to point to independence, the band would be `band`.
pub data Change { band: Band, factors: List<Factor> }

// Returns every change that has no needless part, with the lowest band and the shortest first.
pub fn find(rules: Rules, against: [Factor]) -> List<Change> {
  // Each change reaches the band that it promises, which is lower than today's.
  claim every change in result {
    change.band == rules.band(without(against, change.factors))
      and change.band.severity < rules.band(against).severity
  }

  // It falls short if any one of its factors stays as it is.
  claim every change in result {
    every kept in change.factors {
      rules.band(without(against, without(change.factors, [kept]))).severity > change.band.severity
    }
  }

  today = rules.band(against)
  subsets(against)
    .map(factors => Change { band: rules.band(without(against, factors)), factors })
    .filter(change => change.band.severity < today.severity and needs_all(rules, against, change))
    .sorted_by(change => (change.band.severity, change.factors.size))
}

fn needs_all(rules: Rules, against: [Factor], change: Change) -> Bool {
  change.factors.all(kept => {
    rules.band(without(against, without(change.factors, [kept]))).severity > change.band.severity
  })
}

fn without(all: [Factor], removed: [Factor]) -> List<Factor> {
  claim every factor: Factor {
    result.has(factor) == (all.has(factor) and not removed.has(factor))
  }

  all.filter(factor => not removed.has(factor))
}

// There are at most 64, so it's cheap to try them all.
fn subsets(against: [Factor]) -> List<List<Factor>> {
  var found: List<List<Factor>> = [[]]
  for factor in Factor.all {
    if against.has(factor) { found.append(found.map(subset => subset + [factor])) }
  }

  found
}
