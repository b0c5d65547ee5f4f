// Why a decision has the right terms, and why they all reach the verdict.
part of verdicts

proof fn right_terms_give_the_ids(decision: Decision, contracts: [Contract], stretch: Stretch?) {
  require has_right_terms(decision, contracts, stretch)
  require decision.finding.contradicted_contracts
    == decision.contradicted.flat_map(term => term.contracts)
  claim lists_contradicted(decision.finding, contracts, stretch)
}

proof fn right_terms_are_reported(
  engagement: Engagement,
  decisions: [Decision],
  stretch: Stretch?,
) {
  spec listed = contradictions(engagement, decisions)

  require contradictions(engagement, decisions) returns _
  require every one in decisions { has_right_terms(one, engagement.contracts, stretch) }

  claim every one in decisions {
    is_reported(one.finding, engagement.contracts, stretch, listed)
  }

  claim every reported in listed {
    if reported is :term(term) {
      any one in decisions { is_real(term, one.finding, engagement.contracts, stretch) }
    }
  }
}
