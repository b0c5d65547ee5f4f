// A slow, plain version of the library, written from README.md and NOTES.md. It goes through the
// calendar a day at a time. It must share only the library's types, and none of its functions.
import time { Date }
import ./changes { Change }
import ./coverage { Coverage }
import ./factors { Factor }
import ./findings { Basis, Comparison, Finding, Practice, Replies }
import ./hours { Hours }
import ./income { Income }
import ./records { Answers, Contract, Freelancer, Invoice, WorkLog }
import ./rules { Band, FixedHoursRule, Rules, Test }
import ./status { Assessment }
import ./stretches { Stretch }
import ./verdicts { ContradictedTerm, Contradiction, TestResult, UncontractedWork, Verdict }
import ./warnings { Warning }

// `calendar` has every day from the earliest record to `as_of`. The changes are in no set order.
pub fn assessments(freelancer: Freelancer, calendar: [Date], rules: Rules) -> List<Assessment> {
  runs = engaged_days(freelancer, calendar, rules.renewal_gap_days)
  runs.map(days => {
    (from, to) = (days[0], days[days.size - 1])
    own = records_within(freelancer, from, to)
    verdict = verdict_on(own, days, rules)
    as_of = calendar[calendar.size - 1]
    ahead = if runs.last() == days {
      warning_for(freelancer, days, verdict, as_of, rules)
    } else {
      none
    }

    Assessment {
      freelancer: own.id,
      name: own.name,
      from,
      to,
      contracts: own.contracts.map(contract => contract.id),
      verdict,
      ahead,
    }
  })
}

// Goes on from the engagement's last day, until it has continuity or a break has ended it.
fn warning_for(
  freelancer: Freelancer,
  days: [Date],
  verdict: Verdict,
  as_of: Date,
  rules: Rules,
) -> Warning? {
  if verdict.findings[0].points_to != :independence { return none }

  var day = days[days.size - 1], count = days.size, free_days = 0
  while count < rules.continuity.min_days {
    day = try day.plus_days(1)
    running = freelancer.contracts.filter(one => day > as_of and runs_on(one, day))
    if free_days >= rules.renewal_gap_days and running.all(one => one.from == day) { return none }
    if running.is_empty() {
      free_days += 1
    } else {
      count += 1
      free_days = 0
    }
  }

  others = verdict.findings.filter(one => one.points_to != :independence).map(one => one.factor)
  Warning { continuity_on: day, band: band_for(others + [Factor.continuity], rules) }
}

fn records_within(freelancer: Freelancer, from: Date, to: Date) -> Freelancer {
  dates = from.through(to)
  var own = copy freelancer
  own.contracts.retain(contract => dates.any(day => runs_on(contract, day)))
  own.work_logs.retain(log => dates.has(log.date))
  own.answers.retain(given => dates.has(given.about))
  own
}

// Returns the days of each engagement.
fn engaged_days(freelancer: Freelancer, calendar: [Date], gap: Int) -> List<List<Date>> {
  var runs = List<List<Date>>(), free_days = 0
  for day in calendar {
    starts = freelancer.contracts.filter(one => runs_on(one, day)).map(one => one.from)
      + freelancer.invoices.filter(one => bills(one, day)).map(one => one.from)
      + freelancer.work_logs.filter(log => log.date == day).map(log => log.date)
    if starts.is_empty() {
      free_days += 1
      continue
    }

    is_after_break = free_days >= gap and starts.all(start => start == day)
    if runs.is_empty() or is_after_break { runs.push([]) }
    runs[runs.size - 1].push(day)
    free_days = 0
  }

  runs
}

fn runs_on(contract: Contract, day: Date) -> Bool {
  contract.from <= day and day <= (contract.to else day)
}

// `all_logs` are the whole engagement's, even if `own` and `days` are a stretch's.
fn practice_on(own: Freelancer, all_logs: [WorkLog], days: [Date], rules: Rules) -> Practice {
  var practice = Practice {
    engaged_days: days.size,
    hours: hours_by(all_logs, rules.fixed_hours, (worked, tolerance) => {
      fitting_starts(worked.filter(day => days.has(day.date)), tolerance)
    }),
    income: income_on(days, own.invoices, own.other_income),
    thin_hours: none,
    thin_income: none,
    supervision: replies_to(own, 3, given => given.supervision),
    company_equipment: replies_to(own, 4, given => given.company_equipment),
    personal_service: replies_to(own, 5, given => given.personal_service),
  }

  measured = facts(practice, rules)
  logged = days.filter(day => own.work_logs.any(log => log.date == day))
  timed =
    logged.count(day => own.work_logs.any(log => log.date == day and shift_of(log) is not none))
  paid = days.count(day => own.invoices.any(invoice => invoice.dong > 0 and bills(invoice, day)))
  if measured[1] == false { practice.thin_hours = too_few(timed, logged.size, rules) }
  if measured[2] == false { practice.thin_income = too_few(paid, days.size, rules) }
  practice
}

fn stretch_of(own: Freelancer, days: [Date], rules: Rules) -> Stretch? {
  spanned = days[0].through(days[days.size - 1])
  dates = spanned.last_items(try rules.recent_days)
  if dates.size == spanned.size { return none }

  (from, to) = (dates[0], dates[dates.size - 1])
  var practice = practice_on(
    records_within(own, from, to),
    own.work_logs,
    days.filter(day => dates.has(day)),
    rules,
  )
  practice.engaged_days = days.size
  Stretch {
    from,
    to,
    whole_band: band_from(practice_on(own, own.work_logs, days, rules), rules),
    stretch_band: band_from(practice, rules),
    practice,
  }
}

fn band_from(practice: Practice, rules: Rules) -> Band {
  shown = facts(practice, rules)
  band_for(Factor.all.filter(factor => shown[Int(factor)] else true), rules)
}

fn verdict_on(own: Freelancer, days: [Date], rules: Rules) -> Verdict {
  practice = practice_on(own, own.work_logs, days, rules)
  stretch = stretch_of(own, days, rules)
  var found = List<Finding>(), contradictions = List<Contradiction>()
  uncontracted = days.count(day => not own.contracts.any(contract => runs_on(contract, day)))
  if uncontracted > 0 {
    contradictions.push(:no_contract(UncontractedWork { days: uncontracted }))
  }

  for at, in_whole in facts(practice, rules) {
    factor = Factor.all[at]
    var finding = Finding {
      factor,
      points_to: :unknown,
      in_practice: in_whole,
      contradicted_contracts: [],
    }

    // Each group of contracts is compared with one practice. The last group decides.
    var groups: List<(List<Contract>, Bool?, Bool?)> = [(own.contracts, in_whole, none)]
    if stretch is some(recent) {
      in_stretch = facts(recent.practice, rules)[at]
      var basis = Basis.whole
      if in_stretch == true and (in_whole == false or in_whole is none) { basis = :recent_practice }
      if in_stretch is none and in_whole == false { basis = :stale_evidence }
      finding.comparison = Comparison { in_whole, in_stretch, basis }
      groups = [(own.contracts, in_whole, false)]
      if basis != :whole {
        running = records_within(own, recent.from, recent.to).contracts
        ended = own.contracts.filter(contract => not running.has(contract))
        groups = [(ended, in_whole, false), (running, in_stretch, true)]
      }
    }

    for (signed, fact, is_recent) in groups {
      finding.in_practice = fact
      if fact is some(in_practice) {
        contracts = saying(signed, at, not in_practice)
        finding.points_to = if in_practice { :employment } else { :independence }
        finding.contradicted_contracts.extend(contracts)
        if contracts.size > 0 {
          contradictions.push(:term(ContradictedTerm { factor, contracts, in_practice, is_recent }))
        }
      } else {
        finding.points_to = if saying(signed, at, true).size > 0 { :employment } else { :unknown }
      }
    }

    found.push(finding)
  }

  known = found.filter(one => one.points_to == :employment).map(one => one.factor)
  against = known + found.filter(one => one.points_to == :unknown).map(one => one.factor)
  Verdict {
    band: band_for(against, rules),
    band_without_unknowns: band_for(known, rules),
    practice,
    stretch,
    findings: found,
    tests: rules.tests.map(test => result_of(test, against)),
    contradictions,
    changes: smallest_changes(against, rules),
  }
}

fn too_few(covered_days: Int, out_of: Int, rules: Rules) -> Coverage? {
  needed = (out_of * rules.min_coverage_percent).ceil_div(100)
  if covered_days >= needed { none } else { Coverage { covered_days, out_of } }
}

fn replies_to(own: Freelancer, factor: Int, question: fn(Answers) -> Bool?) -> Replies {
  var replies = Replies { yes: [], no: [] }
  for given in own.answers {
    is_yes = question(given) else continue
    if is_yes { replies.yes.push(given.by) } else { replies.no.push(given.by) }
  }

  latest = own.answers.filter(given => question(given) == false).map(given => given.about).max()
  first = own.contracts
    .sorted_by(contract => contract.from)
    .first_where(contract => saying([contract], factor, true).size > 0)?.from
  if replies.yes.is_empty() and latest is some(about) and first is some(start) and about < start {
    replies.before_contract = start
  }

  replies
}

// Here and below, a list has an item for each factor, in the order of README.md.
fn facts(practice: Practice, rules: Rules) -> List<Bool?> {
  var all: List<Bool?> = [practice.engaged_days >= rules.continuity.min_days, none, none]
  if practice.hours.logged_days >= rules.fixed_hours.min_logged_days {
    all[1] = is_regular(practice.hours, rules.fixed_hours)
  }

  if practice.income is some(earned) {
    percent = 100 * earned.from_company / (earned.from_company + earned.from_others)
    all[2] = percent >= rules.financial_dependence.min_percent
  }

  if practice.thin_hours is not none { all[1] = none }
  if practice.thin_income is not none { all[2] = none }

  for replies in [practice.supervision, practice.company_equipment, practice.personal_service] {
    is_silent = replies.yes.size + replies.no.size == 0 or replies.before_contract is not none
    all.push(if is_silent { none } else { replies.yes.size > 0 })
  }

  all
}

fn saying(contracts: [Contract], factor: Int, term: Bool) -> List<Text> {
  contracts.filter_map(contract => {
    terms = contract.terms
    all: List<Bool?> = [
      none,
      terms.fixed_hours,
      terms.financial_dependence,
      terms.supervision,
      terms.company_equipment,
      terms.personal_service,
    ]

    if all[factor] == term { some(contract.id) } else { none }
  })
}

fn result_of(test: Test, against: [Factor]) -> TestResult {
  match test {
    :all(list) => {
      missing = list.conditions.count(condition => not against.has(condition))
      band: Band = if missing == 0 { list.band } else { :contractor }
      out_of = list.conditions.size
      TestResult { name: list.name, band, score: out_of - missing, out_of }
    }
    :weighted(card) => {
      points: List<Int> = [
        card.weights.continuity,
        card.weights.fixed_hours,
        card.weights.financial_dependence,
        card.weights.supervision,
        card.weights.company_equipment,
        card.weights.personal_service,
      ]

      score = against.sum(factor => points[Int(factor)])
      var band = Band.contractor
      if card.borderline_at is some(mark) and mark <= score { band = :borderline }
      if card.employee_at <= score { band = :employee }
      TestResult { name: card.name, band, score, out_of: points.sum() }
    }
  }
}

fn band_for(against: [Factor], rules: Rules) -> Band {
  bands = rules.tests.map(test => result_of(test, against).band)
  [Band.employee, :borderline].first_where(band => bands.has(band)) else :contractor
}

fn smallest_changes(against: [Factor], rules: Rules) -> List<Change> {
  tried = List.filled_by(1 << against.size, mask => {
    var left = copy against
    for at in reverse 0..against.size {
      if ((mask >> at) & 1) == 1 { left.remove(at) }
    }

    changed = Factor.all.filter(factor => against.has(factor) and not left.has(factor))
    Change { band: band_for(left, rules), factors: changed }
  })

  tried[1..].filter(change => {
    tried.count(
      part => part.band == change.band and part.factors.all(one => change.factors.has(one))
    ) == 1
  })
}

pub fn hours_kept(logs: [WorkLog], rule: FixedHoursRule) -> Hours {
  hours_by(logs, rule, fitting_starts)
}

// This asks more than the rule does, so that a test can check that ignoring the ends frees nobody.
pub fn hours_kept_at_both_ends(logs: [WorkLog], rule: FixedHoursRule) -> Hours {
  hours_by(logs, rule, fitting_both_ends)
}

fn hours_by(logs: [WorkLog], rule: FixedHoursRule, hours_of: fn([Shift], Int) -> Hours) -> Hours {
  shifts = unbroken(logs.filter_map(shift_of))
  by_date = hours_of(days_by_date(shifts), rule.tolerance_minutes)
  by_rest = hours_of(days_by_rest(shifts), rule.tolerance_minutes)
  looks_free = by_rest.logged_days >= rule.min_logged_days and not is_regular(by_rest, rule)
  if looks_free { by_date } else { by_rest }
}

fn is_regular(kept: Hours, rule: FixedHoursRule) -> Bool {
  kept.regular_days >= (kept.logged_days * rule.min_percent).ceil_div(100)
}

// Both ends are in minutes since the start of day 0.
data Shift { date: Date, start: Int, end: Int }

fn shift_of(log: WorkLog) -> Shift? {
  (from, to) = (try log.start, try log.end)
  midnight = 1440 * log.date.day_number()
  start = midnight + 60 * from.hour + from.minute
  var end = midnight + 60 * to.hour + to.minute
  if end == start { return none }
  if end < start { end += 1440 }
  Shift { date: log.date, start, end }
}

// A shift begins with a row that no earlier one reaches, and goes on until nobody is clocked in.
fn unbroken(rows: [Shift]) -> List<Shift> {
  firsts = rows.filter(row => not rows.any(other => other.start < row.start <= other.end))
  Set.of(firsts.map(row => (row.date, row.start))).map(((date, start)) => {
    var end = start
    while rows.first_where(row => row.start <= end < row.end) is some(row) { end = row.end }
    Shift { date, start, end }
  })
}

fn days_by_date(shifts: [Shift]) -> List<Shift> {
  days_of(shifts, (day, next) => next.date == day.date)
}

fn days_by_rest(shifts: [Shift]) -> List<Shift> {
  days_of(shifts, (day, next) => next.start < day.end + 12 * 60 and next.end <= day.start + 20 * 60)
}

// Each day begins with the earliest shift that's left. It has all the work that's over by 05:00
// and within 23 hours, and then grows for as long as it `goes_on`.
fn days_of(shifts: [Shift], goes_on: fn(Shift, Shift) -> Bool) -> List<Shift> {
  var left = copy shifts, days = List<Shift>()
  while left.min_by(shift => shift.start) is some(first) {
    var day = copy first
    five = 1440 * first.date.day_number() + 29 * 60
    for one in left {
      if one.end <= five and one.end - first.start <= 23 * 60 { day.end = max(day.end, one.end) }
    }

    loop {
      left.retain(shift => shift.end > day.end)
      next = left.min_by(shift => shift.start) else break
      if not goes_on(day, next) { break }
      day.end = next.end
    }

    days.push(day)
  }

  days
}

fn fitting_starts(days: [Shift], tolerance: Int) -> Hours {
  // A best time of day can be moved later until some day's start only just fits.
  var best: Size = 0
  for time in days.map(day => day.start + tolerance) {
    fits = days.count(day => {
      min((day.start - time).floor_mod(1440), (time - day.start).floor_mod(1440)) <= tolerance
    })

    best = max(best, fits)
  }

  Hours { logged_days: days.size, regular_days: best }
}

fn fitting_both_ends(days: [Shift], tolerance: Int) -> Hours {
  // Each day is set beside a schedule on its own date, and on the dates before and after.
  placings = days.map(day => [-1, 0, 1].map(offset => {
    midnight = 1440 * (day.date.day_number() + offset)
    (day.start - midnight, day.end - midnight)
  }))

  all = placings.flat_map(own => own)

  // A best schedule can be moved later until some day's start, and some day's end, only just fit.
  var best: Size = 0
  for start in all.map(times => times.0 + tolerance) {
    for end in all.map(times => times.1 + tolerance) {
      fits = placings.count(
        own => own.any(((from, to)) => max((from - start).abs(), (to - end).abs()) <= tolerance)
      )
      best = max(best, fits)
    }
  }

  Hours { logged_days: days.size, regular_days: best }
}

pub fn income_on(days: [Date], invoices: [Invoice], other_income: [Invoice]) -> Income? {
  invoiced = days.filter(day => invoices.any(invoice => bills(invoice, day)))
  if not invoiced.any(day => other_income.any(other => bills(other, day))) { return none }

  from_company = invoices.sum(invoice => {
    outside = invoice.from.through(invoice.to).filter(day => not invoiced.has(day))
    invoice.dong - part_of(invoice, outside)
  })

  from_others = other_income.sum(other => part_of(other, invoiced))
  if from_company == 0 and from_others == 0 { none } else { Income { from_company, from_others } }
}

fn bills(invoice: Invoice, day: Date) -> Bool { invoice.from <= day and day <= invoice.to }

fn part_of(invoice: Invoice, days: [Date]) -> i128 {
  billed = invoice.from.through(invoice.to)
  i128(invoice.dong) * billed.count(day => days.has(day)) / billed.size
}
