// Types from which a test can generate whole records and rules. Their numbers are small, so that
// periods often overlap or leave a break, and thresholds are often met exactly.
import time { Date, TimeOfDay }
import ./factors { Factor }
import ./records { Answers, Contract, Freelancer, Invoice, Records, Terms, WorkLog }
import ./rules {
  Checklist, ContinuityRule, DependenceRule, FixedHoursRule, Rules, Scorecard, Test, Weights,
}

pub type Day = Int where 0 <= it <= 20
pub type LastDay = Int where 15 <= it <= 25
pub type Few = Int where 0 <= it <= 4
pub type OneToFour = Int where 1 <= it <= 4
pub type OneToSix = Int where 1 <= it <= 6
pub type OneToEight = Int where 1 <= it <= 8

// Day 12 is a new year's day.
pub fn day(number: Int) -> Date {
  Date { year: 2025, month: 12, day: 20 }.plus_days(number) else panic("that's a date")
}

pub data DrawnContract { from: Day, extra_days: Few, terms: Terms }
pub data DrawnInvoice { from: Day, extra_days: Few, dong: u8 }
pub data DrawnLog { date: Day, times: (Few, Few)? }

pub data DrawnFreelancer {
  contracts: List<DrawnContract>,
  open_ended: (LastDay, Terms)?,
  invoices: List<DrawnInvoice>,
  other_income: List<DrawnInvoice>,
  work_logs: List<DrawnLog>,
  answers: List<(Day, [Bool?; 3])>,
} where contracts.size <= 5, invoices.size <= 3, other_income.size <= 3, work_logs.size <= 8

// None of these records should be refused.
pub fn records_of(people: [DrawnFreelancer], last_day: Int) -> Records {
  freelancers = List.filled_by(people.size, at => people[at].freelancer(at, last_day))
  Records { as_of: day(last_day), freelancers }
}

fn DrawnFreelancer.freelancer(self, number: Int, last_day: Int) -> Freelancer {
  var made = Freelancer {
    id: "F{number}",
    name: "Name {number}",
    invoices: @invoices.filter(one => one.from <= last_day).map(one => one.invoice(1)),
    other_income: @other_income.map(one => one.invoice(5)),
    work_logs: @work_logs.filter(log => log.date <= last_day).map(log => log.work_log()),
  }

  for at, one in @contracts {
    to = day(one.from + one.extra_days)
    made.contracts.push(Contract { id: "C{at}", from: day(one.from), to, terms: one.terms })
  }

  if @open_ended is some((from, terms)) {
    made.contracts.push(Contract { id: "Open", from: day(from), terms })
  }

  ends = made.contracts.flat_map(one => [one.from, one.to else one.from])
    + made.invoices.map(one => one.to)
    + made.work_logs.map(log => log.date)
  engaged = ends.filter(date => date <= day(last_day))
  if engaged.is_empty() { return made }
  for at, (pick, said) in @answers {
    made.answers.push(Answers {
      by: "Person {at}",
      about: engaged[pick % engaged.size],
      supervision: said[0],
      company_equipment: said[1],
      personal_service: said[2],
    })
  }

  made
}

// `scale` multiplies its extra days, so that other income often outlasts the invoices.
fn DrawnInvoice.invoice(self, scale: Int) -> Invoice {
  Invoice { from: day(@from), to: day(@from + scale * @extra_days), dong: @dong }
}

fn DrawnLog.work_log(self) -> WorkLog {
  (start, end) = @times else return WorkLog { date: day(@date) }
  WorkLog {
    date: day(@date),
    start: TimeOfDay.of(5 * start, 0, 0),
    end: TimeOfDay.of(5 * end, 30, 0),
  }
}

pub type DrawnTest =
  | checklist(Factor, List<Factor>, Bool)  // its conditions, and whether it gives only borderline
  | scorecard([Few; 6], Day, Day)          // its weights, and what picks each of its marks

pub data DrawnRules {
  gap: Few,
  recent_days: OneToEight?,
  coverage: OneToFour,
  min_days: OneToFour,
  min_logged_days: OneToFour,
  tolerance: Few,
  regular: OneToFour,
  dependent: OneToFour,
  tests: List<DrawnTest>,
} where 1 <= tests.size <= 3

pub fn DrawnRules.rules(self) -> Rules {
  Rules {
    renewal_gap_days: @gap,
    recent_days: @recent_days,
    min_coverage_percent: 25 * @coverage,
    continuity: ContinuityRule { min_days: 2 * @min_days },
    fixed_hours: FixedHoursRule {
      min_logged_days: @min_logged_days,
      tolerance_minutes: 75 * @tolerance,
      min_percent: 25 * @regular,
    },
    financial_dependence: DependenceRule { min_percent: 25 * @dependent },
    tests: List.filled_by(@tests.size, at => @tests[at].named("Test {at}")),
  }
}

fn DrawnTest.named(self, name: Text) -> Test {
  match self {
    :checklist(first, rest, is_mild) => :all(Checklist {
      name,
      conditions: [first] + rest.first_items(3),
      band: if is_mild { :borderline } else { :employee },
    })
    :scorecard(points, high, low) => {
      weights = Weights {
        continuity: u32(points[0]),
        fixed_hours: u32(points[1]),
        financial_dependence: u32(points[2]),
        supervision: u32(points[3] + 1),
        company_equipment: u32(points[4]),
        personal_service: u32(points[5]),
      }

      employee_at = 1 + high % (points.sum() + 1)
      borderline_at = rules.Positive.of(low % employee_at)
      :weighted(Scorecard { name, weights, borderline_at, employee_at })
    }
  }
}

// Both ends are in minutes since the start of day 0.
pub fn worked(from: Int, to: Int) -> WorkLog {
  WorkLog {
    date: Date.from_day_number(from / 1440),
    start: TimeOfDay.of(from / 60 % 24, from % 60, 0),
    end: TimeOfDay.of(to / 60 % 24, to % 60, 0),
  }
}

pub type Lateness = Int where 0 <= it <= 60
pub type MorningHalfHour = Int where 12 <= it <= 22
pub type HalfHour = Int where 0 <= it < 48

// Days 1 to 7. Each one's first log starts at most an hour after `start`. Any others come later,
// and all are over by 05:00 the next morning.
pub data MorningWeek {
  start: MorningHalfHour,
  days: [(Lateness, HalfHour, [(HalfHour, HalfHour)?; 3])?; 7],  // This is none for a day off.
}

pub fn MorningWeek.logs(self) -> List<WorkLog> {
  var logs = List<WorkLog>()
  for day in 1..=7 {
    (late, length, overtime) = @days[day - 1] else continue
    began = 1440 * day + 30 * @start + late
    over_by = 1440 * (day + 1) + 5 * 60
    logs.push(worked(began, min(began + 30 * (length + 1), over_by)))
    for extra in overtime {
      (time_left, extra_length) = extra else continue
      from = max(began, over_by - 30 * (time_left + 1))
      logs.push(worked(from, min(from + 30 * (extra_length + 1), over_by)))
    }
  }

  logs
}
