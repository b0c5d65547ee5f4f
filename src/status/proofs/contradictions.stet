// Why a decision has the right terms, and why they all reach the verdict.
part of verdicts

// `group` has those of the contracts that are compared with one practice, which is `shown`.
proof fn group_terms_are_right(
  finding: Finding,
  contracts: [Contract],
  stretch: Stretch?,
  group: [Contract],
  shown: Bool?,
  is_recent: Bool,
) {
  spec terms = contradicted_terms(finding.factor, shown, group, is_recent)

  require contradicted_terms(finding.factor, shown, group, is_recent) returns _
  require stretch is not none
    and finding.comparison is some(both)
    and both.basis != :whole
    and shown == if is_recent { both.in_stretch } else { both.in_whole }
  require every contract in group {
    contracts.has(contract) and ran_in(contract, stretch) == is_recent
  }

  claim every term in terms { is_real(term, finding, contracts, stretch) }
  claim every contract in group {
    if contradicts(contract, finding, stretch) {
      any term in terms { names(term, contract, finding, stretch) }
    }
  }
}

proof fn right_terms_give_the_ids(decision: Decision, contracts: [Contract], stretch: Stretch?) {
  require has_right_terms(decision, contracts, stretch)
  require decision.finding.contradicted_contracts
    == decision.contradicted.flat_map(term => term.contracts)
  claim lists_contradicted(decision.finding, contracts, stretch)
}

proof fn right_terms_are_reported(
  engagement: Engagement,
  decisions: [Decision],
  stretch: Stretch?,
) {
  spec listed = contradictions(engagement, decisions)

  require contradictions(engagement, decisions) returns _
  require every one in decisions { has_right_terms(one, engagement.contracts, stretch) }

  claim every one in decisions {
    is_reported(one.finding, engagement.contracts, stretch, listed)
  }

  claim every reported in listed {
    if reported is :term(term) {
      any one in decisions { is_real(term, one.finding, engagement.contracts, stretch) }
    }
  }
}
