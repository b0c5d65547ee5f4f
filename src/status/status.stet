// The library's entry point, which assesses every engagement in a company's records.
pub module

part proofs/status

import json { Json }
import time { Date }
import unicode
import ./engagements { Engagement }
import ./factors { Factor }
import ./findings { Practice }
import ./records { Answers, Contract, Freelancer, Records }
import ./rules { Rules }
import ./verdicts { Verdict }
import ./warnings { Warning }

pub data Assessment {
  freelancer: Text,  // their id
  name: Text,
  from: Date,
  to: Date,
  contracts: List<Text>,  // their ids
  verdict: Verdict,
  // Only a freelancer's latest engagement can have this.
  ahead: Warning? = none,
}

pub Assessment is Json

pub data Refusal { freelancer: Text, reason: Reason }
pub type Reason = listed_twice | future_work(Date) | stray_answers(Date)

pub Refusal is Shown {
  fn text(self) -> Text {
    "freelancer {@freelancer} " + match @reason {
      :listed_twice => "is listed twice"
      :future_work(day) => "has work logged or invoiced from {day}, which is after as_of"
      :stray_answers(day) => "has answers about {day}, which is in none of their engagements"
    }
  }
}

// Returns one assessment for each engagement, in the order of the freelancers and then by date.
pub fn assess(records: Records, rules: Rules) -> List<Assessment> fails Refusal {
  // Every engagement is assessed once, and nothing else is.
  claim if succeeds {
    result == records.freelancers.flat_map(
      one => assess_engagements(
        one,
        engagements.find(one, records.as_of, rules.renewal_gap_days),
        rules,
      )
    )
  }

  // The records are refused just when someone is listed twice, or some evidence would go unseen.
  claim succeeds
    == (are_distinct(records.freelancers) and every one in records.freelancers {
      has_no_stray_evidence(
        one,
        engagements.find(one, records.as_of, rules.renewal_gap_days),
        records.as_of,
      )
    })

  // Ids that differ only by invisible characters are never two people.
  claim if succeeds {
    every j in 0..records.freelancers.size {
      every i in 0..j {
        visible(records.freelancers[i].id) != visible(records.freelancers[j].id)
      }
    }
  }

  // No answer is lost. Each falls within the dates of one of that freelancer's assessments.
  claim if succeeds {
    every one in records.freelancers { covers_answers(result, one) }
  }

  // A question shows independence only if nobody said yes within those dates, and someone said no
  // about a day that isn't before the first contract to admit the factor. If there's a stretch,
  // the same has to be true of its own answers and contracts.
  claim if succeeds {
    every assessed in result {
      any one in records.freelancers { assessed.heeds_answers(one) }
    }
  }

  // A warning's day is a contracted one after `as_of`, and its band is never lower than today's.
  claim if succeeds {
    every assessed in result {
      any one in records.freelancers { assessed.warns_soundly(one, records.as_of) }
    }
  }

  var assessments = List<Assessment>(), seen = Set<Text>()
  for at, freelancer in records.freelancers {
    spec done = records.freelancers[..at]

    // The answers of everyone so far are in their assessments.
    invariant every one in done { covers_answers(assessments, one) }

    invariant are_distinct(done)
    invariant every key: Text {
      seen.has(key) == any one in done { id_key(one.id) == key }
    }

    // Nobody so far had evidence that would have gone unseen.
    invariant every one in done {
      has_no_stray_evidence(
        one,
        engagements.find(one, records.as_of, rules.renewal_gap_days),
        records.as_of,
      )
    }

    // Two entries for one person would hide the renewals between them.
    if not seen.add(id_key(freelancer.id)) {
      fail Refusal { freelancer: freelancer.id, reason: :listed_twice }
    }

    found = engagements.find(freelancer, records.as_of, rules.renewal_gap_days)
    if misdated_evidence(freelancer, found, records.as_of) is some(reason) {
      fail Refusal { freelancer: freelancer.id, reason }
    }

    own = assess_engagements(freelancer, found, rules)
    prove covers_answers(own, freelancer)
    proof own_warnings_are_sound(freelancer, records.as_of, rules)
    assessments.append(own)
  }

  assessments
}

// Two ids are one person's if they have the same key.
fn id_key(id: Str) -> Text {
  claim result == unicode.name_key(Text.from_chars(visible(id)))

  // These go first, since one could hide a space at either end, or part a letter from its accent.
  unicode.name_key(Text.from_chars(id.char_list().filter(c => not is_invisible(c))))
}

fn is_invisible(c: Char) -> Bool {
  c is '\u{ad}' | '\u{200b}'..='\u{200f}' | '\u{2060}' | '\u{feff}'
}

spec fn are_distinct(freelancers: [Freelancer]) -> Bool {
  every j in 0..freelancers.size {
    every i in 0..j { id_key(freelancers[i].id) != id_key(freelancers[j].id) }
  }
}

spec fn visible(id: Str) -> [Char] {
  id.char_list().filter(c => not (Int(c) is 0xad | 0x200b..=0x200f | 0x2060 | 0xfeff))
}

spec fn has_no_stray_evidence(freelancer: Freelancer, found: [Engagement], as_of: Date) -> Bool {
  freelancer.work_logs.all(log => log.date <= as_of)
    and freelancer.invoices.all(invoice => invoice.from <= as_of)
    and every given in freelancer.answers {
      any one in found { one.includes(given.about) }
    }
}

spec fn Assessment.includes(self, date: Date) -> Bool {
  @from.day_number() <= date.day_number() <= @to.day_number()
}

spec fn Assessment.warns_soundly(self, freelancer: Freelancer, as_of: Date) -> Bool {
  opaque
  @freelancer == freelancer.id
    and if @ahead is some(warning) {
      as_of < warning.continuity_on
        and freelancer.contracts.any(contract => contract.runs_on(warning.continuity_on))
        and warning.band.severity >= @verdict.band.severity
    }
}

spec fn covers_answers(assessments: [Assessment], freelancer: Freelancer) -> Bool {
  every given in freelancer.answers {
    any one in assessments {
      one.freelancer == freelancer.id and one.includes(given.about)
    }
  }
}

spec fn Assessment.heeds_answers(self, freelancer: Freelancer) -> Bool {
  opaque
  answers = freelancer.answers.filter(given => @includes(given.about))
  contracts = freelancer.contracts.filter(contract => @includes(contract.from))
  @freelancer == freelancer.id and follows_answers(@verdict, answers, contracts)
}

spec fn follows_answers(verdict: Verdict, answers: [Answers], contracts: [Contract]) -> Bool {
  opaque
  follows_question(verdict, :supervision, answers, contracts, given => given.supervision)
    and follows_question(
      verdict,
      :company_equipment,
      answers,
      contracts,
      given => given.company_equipment,
    )
    and follows_question(
      verdict,
      :personal_service,
      answers,
      contracts,
      given => given.personal_service,
    )
}

spec fn follows_question(
  verdict: Verdict,
  factor: Factor,
  answers: [Answers],
  contracts: [Contract],
  question: fn(Answers) -> Bool?,
) -> Bool {
  is_still_denied = if verdict.stretch is some(recent) {
    is_denied(
      factor,
      answers.filter(given => recent.from <= given.about),
      contracts.filter(contract => not contract.ended_before(recent.from)),
      question,
    )
  } else {
    true
  }

  shows_independence(verdict, factor)
    == (is_denied(factor, answers, contracts, question) and is_still_denied)
}

spec fn shows_independence(verdict: Verdict, factor: Factor) -> Bool {
  any finding in verdict.findings {
    finding.factor == factor and finding.points_to == :independence
  }
}

spec fn is_denied(
  factor: Factor,
  answers: [Answers],
  contracts: [Contract],
  question: fn(Answers) -> Bool?,
) -> Bool {
  answers.any(
    given => question(given) == false
      and not findings.is_before_admission(given.about, contracts, factor)
  ) and not answers.any(given => question(given) == true)
}

fn assess_engagements(
  freelancer: Freelancer,
  found: [Engagement],
  rules: Rules,
) -> List<Assessment> {
  claim result.size == found.size
  claim every at, one in result {
    one.freelancer == freelancer.id
      and one.name == freelancer.name
      and one.from == Date.from_day_number(found[at].span.first)
      and one.to == Date.from_day_number(found[at].span.last)
      and one.contracts == found[at].contracts.map(contract => contract.id)
      and one.verdict == verdicts.judge(found[at], rules)
  }

  claim every at, one in result {
    one.from.day_number() == found[at].span.first and one.to.day_number() == found[at].span.last
  }

  claim every at, one in result {
    if found[at].has_own_records(freelancer) { one.heeds_answers(freelancer) }
  } by {
    own_answers_are_heeded(one, freelancer, found[at], rules)
  }

  // The latest engagement gets any warning, and no other does.
  claim every at, one in result {
    one.ahead
      == if at == found.size - 1 {
        warnings.find(found[at], one.verdict, freelancer.contracts, rules)
      } else {
        none
      }
  }

  List.filled_by(found.size, at => {
    engagement = found[at]
    verdict = verdicts.judge(engagement, rules)
    ahead = if at == found.size - 1 {
      warnings.find(engagement, verdict, freelancer.contracts, rules)
    } else {
      none
    }

    Assessment {
      freelancer: freelancer.id,
      name: freelancer.name,
      from: Date.from_day_number(engagement.span.first),
      to: Date.from_day_number(engagement.span.last),
      contracts: engagement.contracts.map(contract => contract.id),
      verdict,
      ahead,
    }
  })
}

// Evidence that's in no engagement would go unseen, so a slip in one date could change a band.
fn misdated_evidence(freelancer: Freelancer, found: [Engagement], as_of: Date) -> Reason? {
  claim (result is none) == has_no_stray_evidence(freelancer, found, as_of)

  for log in freelancer.work_logs {
    if log.date > as_of { return :future_work(log.date) }
  }

  for invoice in freelancer.invoices {
    if invoice.from > as_of { return :future_work(invoice.from) }
  }

  for given in freelancer.answers {
    day = given.about.day_number()
    if not found.any(engagement => engagement.span.has(day)) { return :stray_answers(given.about) }
  }

  none
}
