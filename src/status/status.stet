// The library's entry point, which assesses every engagement in a company's records.
pub module

import json { Json }
import time { Date }
import unicode
import ./engagements { Engagement }
import ./records { Freelancer, Records }
import ./rules { Rules }
import ./verdicts { Verdict }

pub data Assessment {
  freelancer: Text,  // their id
  name: Text,
  from: Date,
  to: Date,
  contracts: List<Text>,  // their ids
  verdict: Verdict,
}

pub Assessment is Json

pub data Refusal { freelancer: Text, reason: Reason }
pub type Reason = listed_twice | future_work(Date) | stray_answers(Date)

pub Refusal is Shown {
  fn text(self) -> Text {
    "freelancer {@freelancer} " + match @reason {
      :listed_twice => "is listed twice"
      :future_work(day) => "has work logged or invoiced from {day}, which is after as_of"
      :stray_answers(day) => "has answers about {day}, which is in none of their engagements"
    }
  }
}

// Returns one assessment for each engagement, in the order of the freelancers and then by date.
pub fn assess(records: Records, rules: Rules) -> List<Assessment> fails Refusal {
  var assessments = List<Assessment>(), seen = Set<Text>()
  for freelancer in records.freelancers {
    // Two entries for one person would hide the renewals between them.
    if not seen.add(unicode.name_key(freelancer.id)) {
      fail Refusal { freelancer: freelancer.id, reason: :listed_twice }
    }

    found = engagements.find(freelancer, records.as_of, rules.renewal_gap_days)
    if misdated_evidence(freelancer, found, records.as_of) is some(reason) {
      fail Refusal { freelancer: freelancer.id, reason }
    }

    for engagement in found {
      assessments.push(Assessment {
        freelancer: freelancer.id,
        name: freelancer.name,
        from: Date.from_day_number(engagement.span.first),
        to: Date.from_day_number(engagement.span.last),
        contracts: engagement.contracts.map(contract => contract.id),
        verdict: verdicts.judge(engagement, rules),
      })
    }
  }

  assessments
}

// Evidence that's in no engagement would go unseen, so a slip in one date could change a band.
fn misdated_evidence(freelancer: Freelancer, found: [Engagement], as_of: Date) -> Reason? {
  for log in freelancer.work_logs {
    if log.date > as_of { return :future_work(log.date) }
  }

  for invoice in freelancer.invoices {
    if invoice.from > as_of { return :future_work(invoice.from) }
  }

  for given in freelancer.answers {
    day = given.about.day_number()
    if not found.any(engagement => engagement.span.has(day)) { return :stray_answers(given.about) }
  }

  none
}
