// Why `assess` refuses some records, and the check of their dates.
part of status

pub data Refusal { freelancer: Text, reason: Reason }
pub type Reason = listed_twice | future_work(Date) | stray_answers(Date)

pub Refusal is Shown {
  fn text(self) -> Text {
    "freelancer {@freelancer} " + match @reason {
      :listed_twice => "is listed twice"
      :future_work(day) => "has work logged or invoiced from {day}, which is after as_of"
      :stray_answers(day) => "has answers about {day}, which is in none of their engagements"
    }
  }
}

// Evidence that's in no engagement would go unseen, so a slip in one date could change a band.
fn misdated_evidence(freelancer: Freelancer, found: [Engagement], as_of: Date) -> Reason? {
  claim (result is none) == has_no_stray_evidence(freelancer, found, as_of)

  for log in freelancer.work_logs {
    if log.date > as_of { return :future_work(log.date) }
  }

  for invoice in freelancer.invoices {
    if invoice.from > as_of { return :future_work(invoice.from) }
  }

  for given in freelancer.answers {
    day = given.about.day_number()
    if not found.any(engagement => engagement.span.has(day)) { return :stray_answers(given.about) }
  }

  none
}

spec fn has_no_stray_evidence(freelancer: Freelancer, found: [Engagement], as_of: Date) -> Bool {
  freelancer.work_logs.all(log => log.date <= as_of)
    and freelancer.invoices.all(invoice => invoice.from <= as_of)
    and every given in freelancer.answers {
      any one in found { one.includes(given.about) }
    }
}
