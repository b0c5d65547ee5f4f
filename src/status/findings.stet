// Sets what the contracts say of a factor beside what really happened, and decides which stands.
pub module

import time { Date }
import ./coverage { Coverage }
import ./engagements { Engagement }
import ./factors { Factor }
import ./hours { Hours }
import ./income { Income }
import ./records { Answers, Contract }
import ./rules { Rules }

pub type Leaning = employment | independence | unknown

pub data Finding {
  factor: Factor,
  points_to: Leaning,
  // What the practice that decides the factor shows, or none if there's no evidence of it.
  in_practice: Bool?,
  // The ids of those whose term on this factor is contradicted, whichever way.
  contradicted_contracts: List<Text>,
  // This is set only if the engagement has a stretch.
  comparison: Comparison? = none,
}

// What the practice of the whole engagement shows, what its stretch's does, and which decides.
pub data Comparison { in_whole: Bool?, in_stretch: Bool?, basis: Basis }
pub type Basis = whole | recent_practice | stale_evidence

// The evidence of how the work was done.
pub data Practice {
  engaged_days: Int,
  hours: Hours,
  income: Income?,
  // Each is set only if that evidence would have shown independence, but covers too little.
  thin_hours: Coverage?,
  thin_income: Coverage?,
  supervision: Replies,
  company_equipment: Replies,
  personal_service: Replies,
}

// The people who gave each answer to one question.
pub data Replies {
  yes: List<Text>,
  no: List<Text>,
  // The start of the first contract to admit the factor, if all the answers are noes about earlier
  // days. They then aren't evidence.
  before_contract: Date? = none,
}

pub fn Practice.of(engagement: Engagement, rules: Rules) -> Practice {
  Practice.of_part(engagement, engagement, rules)
}

// `part` is all of `whole`, or its stretch. It's judged on its own evidence, except that continuity
// is the whole's, and that the whole's logs show which working days began in it.
pub fn Practice.of_part(part: Engagement, whole: Engagement, rules: Rules) -> Practice {
  // The first three factors come from all of the evidence, by the lawyer's thresholds.
  claim result.engaged_days == whole.engaged_days
  claim result.shows(:continuity, rules) == (whole.engaged_days >= rules.continuity.min_days)
  claim heeds_coverage(
    result.shows(:fixed_hours, rules),
    result.thin_hours,
    measured: result.hours.are_fixed(rules.fixed_hours),
    covered: coverage.timed_dates(part),
    out_of: coverage.logged_dates(part),
    rules: rules,
  )
  claim heeds_coverage(
    result.shows(:financial_dependence, rules),
    result.thin_income,
    measured: result.income?.is_dependent(rules.financial_dependence),
    covered: coverage.paid_days(part),
    out_of: part.engaged_days,
    rules: rules,
  )

  // Evidence that covers less than the lawyer's share never shows independence.
  claim if result.shows(:fixed_hours, rules) == false {
    100 * coverage.timed_dates(part) >= rules.min_coverage_percent * coverage.logged_dates(part)
  }

  claim if result.shows(:financial_dependence, rules) == false {
    100 * coverage.paid_days(part) >= rules.min_coverage_percent * part.engaged_days
  }

  // The figures that are shown are the ones that were judged.
  claim result.hours == hours.measure(whole.work_logs, rules.fixed_hours, part.span)
  claim result.income == income.measure(part.invoices, part.other_income, part.span)

  // A question is answered no only if nobody said yes, and somebody said no about a day that isn't
  // before the first contract to admit the factor.
  claim sums_up(result.shows(:supervision, rules), part, :supervision, given => given.supervision)
  claim sums_up(
    result.shows(:company_equipment, rules),
    part,
    :company_equipment,
    given => given.company_equipment,
  )
  claim sums_up(
    result.shows(:personal_service, rules),
    part,
    :personal_service,
    given => given.personal_service,
  )

  kept = hours.measure(whole.work_logs, rules.fixed_hours, part.span)
  earned = income.measure(part.invoices, part.other_income, part.span)
  Practice {
    engaged_days: whole.engaged_days,
    hours: kept,
    income: earned,
    thin_hours: if kept.are_fixed(rules.fixed_hours) == false {
      coverage.of_logs(part).if_below(rules.min_coverage_percent)
    } else {
      none
    },
    thin_income: if earned?.is_dependent(rules.financial_dependence) == false {
      coverage.of_invoices(part).if_below(rules.min_coverage_percent)
    } else {
      none
    },
    supervision: replies(part, :supervision, given => given.supervision),
    company_equipment: replies(part, :company_equipment, given => given.company_equipment),
    personal_service: replies(part, :personal_service, given => given.personal_service),
  }
}

// What was measured stands, unless it's independence from too few days. Then both counts are kept.
spec fn heeds_coverage(
  shown: Bool?,
  thin: Coverage?,
  measured: Bool?,
  covered: Int,
  out_of: Int,
  rules: Rules,
) -> Bool {
  if measured == false and 100 * covered < rules.min_coverage_percent * out_of {
    shown is none
      and thin is some(counts)
      and counts.covered_days == covered
      and counts.out_of == out_of
  } else {
    shown == measured and thin is none
  }
}

spec fn sums_up(
  shown: Bool?,
  engagement: Engagement,
  factor: Factor,
  question: fn(Answers) -> Bool?,
) -> Bool {
  if any given in engagement.answers { question(given) == true } { return shown == true }
  is_denied = any given in engagement.answers {
    question(given) == false and not is_before_admission(given.about, engagement.contracts, factor)
  }

  if is_denied { shown == false } else { shown is none }
}

// Some contract admits the factor, and none that does had begun by `day`.
pub spec fn is_before_admission(day: Date, contracts: [Contract], factor: Factor) -> Bool {
  contracts.any(contract => contract.terms.say(factor) == true) and every contract in contracts {
    if contract.terms.say(factor) == true { day < contract.from }
  }
}

fn replies(engagement: Engagement, factor: Factor, question: pure fn(Answers) -> Bool?) -> Replies {
  claim sums_up(result.answer(), engagement, factor, question)

  yes = engagement.answers.filter(given => question(given) == true)
  no = engagement.answers.filter(given => question(given) == false)
  admitted_from = engagement.contracts
    .filter(contract => contract.terms.say(factor) == true)
    .map(contract => contract.from)
    .min()
  are_early = yes.is_empty()
    and not no.is_empty()
    and admitted_from is some(start)
    and no.all(given => given.about < start)
  Replies {
    yes: yes.map(given => given.by),
    no: no.map(given => given.by),
    before_contract: if are_early { admitted_from } else { none },
  }
}

// Where people disagree, the answer that points to employment stands.
pub fn Replies.answer(self) -> Bool? {
  if not @yes.is_empty() { return true }
  if @no.is_empty() or @before_contract is not none { none } else { false }
}

// Returns whether the factor held, or none if the evidence doesn't say.
pub fn Practice.shows(self, factor: Factor, rules: Rules) -> Bool? {
  match factor {
    :continuity => @engaged_days >= rules.continuity.min_days
    :fixed_hours if @thin_hours is not none => none
    :fixed_hours => @hours.are_fixed(rules.fixed_hours)
    :financial_dependence if @thin_income is not none => none
    :financial_dependence => @income?.is_dependent(rules.financial_dependence)
    :supervision => @supervision.answer()
    :company_equipment => @company_equipment.answer()
    :personal_service => @personal_service.answer()
  }
}

// Practice outranks paper, so the contracts matter only where it shows nothing.
pub fn leaning(factor: Factor, in_practice: Bool?, contracts: [Contract]) -> Leaning {
  // Practice stands whatever the contracts say, and nothing else can show independence.
  claim if in_practice == true { result == :employment }
  claim (result == :independence) == (in_practice == false)

  // Until practice says otherwise, one contract that admits a factor is enough.
  claim if in_practice is none {
    (result == :employment) == any contract in contracts { contract.terms.say(factor) == true }
  }

  match in_practice {
    some(true) => :employment
    some(false) => :independence
    none if contracts.any(contract => contract.terms.say(factor) == true) => :employment
    none => :unknown
  }
}

pub fn contradicted_ids(factor: Factor, in_practice: Bool?, contracts: [Contract]) -> List<Text> {
  // Each term that practice contradicts is reported, and no other.
  claim result
    == contracts
      .filter(contract => {
        in_practice is some(fact) and contract.terms.say(factor) is some(term) and term != fact
      })
      .map(contract => contract.id)

  held = in_practice else return []
  contracts
    .filter(contract => contract.terms.say(factor) == (not held))
    .map(contract => contract.id)
}
