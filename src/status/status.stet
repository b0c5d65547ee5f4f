// The library's entry point, which assesses every engagement in a company's records. It sorts each
// freelancer's records by `engagements.find`, judges each engagement by `verdicts.judge`, and looks
// ahead from the latest by `warnings.find`.
pub module

part refusals, specs/status, proofs/status

import json { Json }
import time { Date }
import ./engagements { Engagement }
import ./factors { Factor }
import ./findings { Practice }
import ./ids
import ./records { Answers, Contract, Freelancer, Records }
import ./rules { Rules }
import ./verdicts { Verdict }
import ./warnings { Warning }

pub data Assessment {
  freelancer: Text,  // their id
  name: Text,
  from: Date,
  to: Date,
  contracts: List<Text>,  // their ids
  verdict: Verdict,
  // Only a freelancer's latest engagement can have this.
  ahead: Warning? = none,
}

pub Assessment is Json

// Returns one assessment for each engagement, in the order of the freelancers and then by date.
pub fn assess(records: Records, rules: Rules) -> List<Assessment> fails Refusal {
  // Every engagement is assessed once, and nothing else is.
  claim if succeeds {
    result == records.freelancers.flat_map(
      one => assess_engagements(
        one,
        engagements.find(one, records.as_of, rules.renewal_gap_days),
        rules,
      )
    )
  }

  // The records are refused just when someone is listed twice, or some evidence would go unseen.
  claim succeeds
    == (are_distinct(records.freelancers) and every one in records.freelancers {
      has_no_stray_evidence(
        one,
        engagements.find(one, records.as_of, rules.renewal_gap_days),
        records.as_of,
      )
    })

  // Ids that differ only by invisible characters are never two people.
  claim if succeeds {
    every j in 0..records.freelancers.size {
      every i in 0..j {
        ids.visible(records.freelancers[i].id) != ids.visible(records.freelancers[j].id)
      }
    }
  }

  // No answer is lost. Each falls within the dates of one of that freelancer's assessments.
  claim if succeeds {
    every one in records.freelancers { covers_answers(result, one) }
  }

  // A question shows independence only if nobody said yes within those dates, and someone said no
  // about a day that isn't before the first contract to admit the factor. If there's a stretch,
  // the same has to be true of its own answers and contracts.
  claim if succeeds {
    every assessed in result {
      any one in records.freelancers { assessed.heeds_answers(one) }
    }
  }

  // A warning's day is a contracted one after `as_of`, and its band is never lower than today's.
  claim if succeeds {
    every assessed in result {
      any one in records.freelancers { assessed.warns_soundly(one, records.as_of) }
    }
  }

  var assessments = List<Assessment>(), seen = Set<Text>()
  for at, freelancer in records.freelancers {
    spec done = records.freelancers[..at]

    // The answers of everyone so far are in their assessments.
    invariant every one in done { covers_answers(assessments, one) }

    invariant are_distinct(done)
    invariant every key: Text {
      seen.has(key) == any one in done { ids.key(one.id) == key }
    }

    // Nobody so far had evidence that would have gone unseen.
    invariant every one in done {
      has_no_stray_evidence(
        one,
        engagements.find(one, records.as_of, rules.renewal_gap_days),
        records.as_of,
      )
    }

    // Two entries for one person would hide the renewals between them.
    if not seen.add(ids.key(freelancer.id)) {
      fail Refusal { freelancer: freelancer.id, reason: :listed_twice }
    }

    found = engagements.find(freelancer, records.as_of, rules.renewal_gap_days)
    if misdated_evidence(freelancer, found, records.as_of) is some(reason) {
      fail Refusal { freelancer: freelancer.id, reason }
    }

    own = assess_engagements(freelancer, found, rules)
    prove covers_answers(own, freelancer)
    proof own_warnings_are_sound(freelancer, records.as_of, rules)
    assessments.append(own)
  }

  assessments
}

fn assess_engagements(
  freelancer: Freelancer,
  found: [Engagement],
  rules: Rules,
) -> List<Assessment> {
  claim result.size == found.size
  claim every at, one in result {
    one.freelancer == freelancer.id
      and one.name == freelancer.name
      and one.from.day_number() == found[at].span.first
      and one.to.day_number() == found[at].span.last
      and one.contracts == found[at].contracts.map(contract => contract.id)
      and one.verdict == verdicts.judge(found[at], rules)
  }

  claim every at, one in result {
    if found[at].has_own_records(freelancer) { one.heeds_answers(freelancer) }
  } by {
    own_answers_are_heeded(one, freelancer, found[at], rules)
  }

  // The latest engagement gets any warning, and no other does.
  claim every at, one in result {
    one.ahead
      == if at == found.size - 1 {
        warnings.find(found[at], one.verdict, freelancer.contracts, rules)
      } else {
        none
      }
  }

  List.filled_by(found.size, at => {
    engagement = found[at]
    verdict = verdicts.judge(engagement, rules)
    ahead = if at == found.size - 1 {
      warnings.find(engagement, verdict, freelancer.contracts, rules)
    } else {
      none
    }

    Assessment {
      freelancer: freelancer.id,
      name: freelancer.name,
      from: Date.from_day_number(engagement.span.first),
      to: Date.from_day_number(engagement.span.last),
      contracts: engagement.contracts.map(contract => contract.id),
      verdict,
      ahead,
    }
  })
}
