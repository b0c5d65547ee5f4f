// Why the band of the whole alone is the one that it gets without `recent_days`.
part of verdicts

proof fn the_whole_decides_alone(engagement: Engagement, rules: Rules) {
  spec verdict = judge(engagement, rules)
  spec alone = open_factors(verdict.practice, rules)

  require judge(engagement, rules) returns _
  require verdict.stretch is none

  claim verdict.band == rules.band(alone)

  more_factors_never_help(rules, alone, counted(verdict.findings))
  more_factors_never_help(rules, counted(verdict.findings), alone)
}

proof fn the_whole_ignores_recent_days(practice: Practice, rules: Rules) {
  spec plain = Rules { ..rules, recent_days: none }
  spec asked = open_factors(practice, rules)
  spec unasked = open_factors(practice, plain)

  claim plain.band(unasked) == rules.band(asked)
}
