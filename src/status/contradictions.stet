// Lists where the contracts and the practice disagree.
part of verdicts

fn contradictions(engagement: Engagement, decisions: [Decision]) -> List<Contradiction> {
  claim if engagement.engaged_days > engagement.contracted_days {
    any one in result { one is :no_contract(_) }
  }

  claim every decision in decisions {
    every term in decision.contradicted { result.has(:term(term)) }
  }

  claim every one in result {
    match one {
      :no_contract(work) =>
        work.days > 0 and work.days == engagement.engaged_days - engagement.contracted_days
      :term(term) => any decision in decisions { decision.contradicted.has(term) }
    }
  }

  var all = List<Contradiction>()
  days = engagement.engaged_days - engagement.contracted_days
  if days > 0 { all.push(:no_contract(UncontractedWork { days })) }

  for decision in decisions {
    all.append(decision.contradicted.map(term => Contradiction.term(term)))
  }

  all
}

// Returns one contradiction that names all the contracts which say the opposite, if any do.
fn contradicted_terms(
  factor: Factor,
  shown: Bool?,
  contracts: [Contract],
  is_recent: Bool?,
) -> List<ContradictedTerm> {
  claim every term in result {
    term.factor == factor
      and shown == term.in_practice
      and term.is_recent == is_recent
      and not term.contracts.is_empty()
      and every id in term.contracts {
        any contract in contracts {
          contract.id == id and contract.terms.say(factor) == (not term.in_practice)
        }
      }
  }

  claim every contract in contracts {
    if shown is some(held) and contract.terms.say(factor) == (not held) {
      any term in result { term.contracts.has(contract.id) }
    }
  }

  in_practice = shown else return []
  ids = findings.contradicted_ids(factor, in_practice, contracts)
  if ids.is_empty() { return [] }
  [ContradictedTerm { factor, contracts: ids, in_practice, is_recent }]
}

// A term is compared with the stretch's practice if the stretch decides its factor, and the
// contract ran in it. Any other is compared with the whole's.
spec fn is_recent_term(contract: Contract, finding: Finding, stretch: Stretch?) -> Bool {
  finding.comparison is some(both) and both.basis != :whole and ran_in(contract, stretch)
}

spec fn contradicts(contract: Contract, finding: Finding, stretch: Stretch?) -> Bool {
  opaque
  shown = if finding.comparison is some(both) and both.basis != :whole and stretch is not none {
    if ran_in(contract, stretch) { both.in_stretch } else { both.in_whole }
  } else {
    finding.in_practice
  }

  shown is some(held) and contract.terms.say(finding.factor) == (not held)
}

// `term` lists the contract, and says rightly which way it's contradicted, and by which practice.
spec fn names(
  term: ContradictedTerm,
  contract: Contract,
  finding: Finding,
  stretch: Stretch?,
) -> Bool {
  opaque
  term.factor == finding.factor
    and term.contracts.has(contract.id)
    and contract.terms.say(term.factor) == (not term.in_practice)
    and term.is_recent == stretch.map(_ => is_recent_term(contract, finding, stretch))
}

// Each of the decision's terms is really contradicted, and none that's contradicted is left out.
spec fn has_right_terms(decision: Decision, contracts: [Contract], stretch: Stretch?) -> Bool {
  opaque
  finding = decision.finding
  are_real = every term in decision.contradicted { is_real(term, finding, contracts, stretch) }
  are_real and every contract in contracts {
    if contradicts(contract, finding, stretch) {
      any term in decision.contradicted { names(term, contract, finding, stretch) }
    }
  }
}

spec fn is_reported(
  finding: Finding,
  contracts: [Contract],
  stretch: Stretch?,
  listed: [Contradiction],
) -> Bool {
  opaque
  every contract in contracts {
    if contradicts(contract, finding, stretch) {
      any one in listed {
        one is :term(term) and names(term, contract, finding, stretch)
      }
    }
  }
}

spec fn is_real(
  term: ContradictedTerm,
  finding: Finding,
  contracts: [Contract],
  stretch: Stretch?,
) -> Bool {
  opaque
  not term.contracts.is_empty() and every id in term.contracts {
    any contract in contracts {
      contract.id == id
        and contradicts(contract, finding, stretch)
        and names(term, contract, finding, stretch)
    }
  }
}

// The finding names each contract whose term is contradicted, and no other.
spec fn lists_contradicted(finding: Finding, contracts: [Contract], stretch: Stretch?) -> Bool {
  opaque
  has_each = every contract in contracts {
    if contradicts(contract, finding, stretch) { finding.contradicted_contracts.has(contract.id) }
  }

  has_each and every id in finding.contradicted_contracts {
    any contract in contracts {
      contract.id == id and contradicts(contract, finding, stretch)
    }
  }
}
