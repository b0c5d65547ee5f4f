// How a band depends on its factors, for the proofs in other modules.
part of rules

pub proof fn more_factors_never_help(rules: Rules, fewer: [Factor], more: [Factor]) {
  require every factor in fewer { more.has(factor) }
  claim rules.band(fewer).severity <= rules.band(more).severity
}

pub proof fn no_factors_means_contractor(rules: Rules) { claim rules.band([]) == :contractor }
