// Values and helpers that the tests share.
import time { Date, TimeOfDay }
import ./factors { Factor }
import ./findings { Leaning }
import ./hours { Hours }
import ./records { Answers, Contract, Dong, Freelancer, Invoice, Records, Terms, WorkLog }
import ./rules { FixedHoursRule, Rules }
import ./spans { Span }
import ./status { Assessment }
import ./verdicts { Verdict }

pub const rules_json: Str = embed "../../demo/rules.json"
pub const records_json: Str = embed "../../demo/records.json"

pub fn demo_rules() -> Rules { Rules.from_json(rules_json) }

pub fn rules_with_gap(renewal_gap_days: Size) -> Rules {
  Rules { ..demo_rules(), renewal_gap_days }
}

pub fn rules_with_coverage(percent: Str) -> Text {
  rules_json.replace(`"tests"`, "\"min_coverage_percent\": {percent}, \"tests\"")
}

pub fn rules_with_recent_days(days: Str) -> Text {
  rules_json.replace(`"tests"`, "\"recent_days\": {days}, \"tests\"")
}

// An engagement that ends with 2026 has a stretch from 1 July.
pub fn recent_rules() -> Rules { Rules.from_json(rules_with_recent_days("184")) }

pub const usual_rule = FixedHoursRule { min_logged_days: 2, tolerance_minutes: 30, min_percent: 80 }

pub fn demo_records() -> Records { Records.from_json(records_json) }

pub fn assessments_of(freelancer: Freelancer, rules: Rules = demo_rules()) -> List<Assessment> {
  status.assess(Records { as_of: date("2026-12-31"), freelancers: [freelancer] }, rules)
}

pub fn assessment_of(freelancer: Freelancer, rules: Rules = demo_rules()) -> Assessment {
  [only] = assessments_of(freelancer, rules) else panic("there's one engagement")
  only
}

pub fn verdict_of(freelancer: Freelancer, rules: Rules = demo_rules()) -> Verdict {
  assessment_of(freelancer, rules).verdict
}

// Counts every working day, whenever it began.
pub fn hours_of(logs: [WorkLog], rule: FixedHoursRule) -> Hours {
  calendar = Span { first: date("0000-01-01").day_number(), last: date("9999-12-31").day_number() }
  hours.measure(logs, rule, calendar)
}

pub fn leaning_and_contradicted(verdict: Verdict, factor: Factor) -> (Leaning, List<Text>) {
  finding = verdict.findings[Int(factor)]
  (finding.points_to, finding.contradicted_contracts)
}

pub fn date(text: Text) -> Date { Date.parse(text) else panic("that's a date") }

pub fn contract(id: Text, from: Text, to: Text, terms: Terms = Terms {}) -> Contract {
  Contract { id, from: date(from), to: date(to), terms }
}

pub fn invoice(from: Text, to: Text, dong: Dong) -> Invoice {
  Invoice { from: date(from), to: date(to), dong }
}

pub fn work_log(day: Text, start: Text, end: Text) -> WorkLog {
  WorkLog { date: date(day), start: TimeOfDay.parse(start), end: TimeOfDay.parse(end) }
}

pub const erratic = ["07:00", "09:00", "11:00", "13:00", "15:00"]

// The logs are of `first_day` and the days after it, and end at 18:00.
pub fn daily_logs(first_day: Text, starts: [Str]) -> List<WorkLog> {
  List.filled_by(starts.size, at => {
    day = date(first_day).plus_days(at) else panic("that's a date")
    work_log("{day}", starts[at], "18:00")
  })
}

pub fn same_answers(about: Text, is_yes: Bool) -> Answers {
  Answers {
    by: "Lead",
    about: date(about),
    supervision: is_yes,
    company_equipment: is_yes,
    personal_service: is_yes,
  }
}

pub fn for_2026() -> Freelancer {
  Freelancer { id: "F1", name: "An", contracts: [contract("A", "2026-01-01", "2026-12-31")] }
}

// Contract A denies fixed hours, and the answers leave the band to depend on them.
pub fn under_contract(from: Text, to: Text, take work_logs: List<WorkLog>) -> Freelancer {
  given = Answers {
    by: "Lead",
    about: date(to),
    supervision: true,
    company_equipment: false,
    personal_service: true,
  }

  Freelancer {
    id: "F1",
    name: "An",
    contracts: [contract("A", from, to, Terms { fixed_hours: false })],
    work_logs,
    answers: [given],
  }
}

pub fn in_december(take logs: List<WorkLog>) -> Verdict {
  verdict_of(under_contract("2026-12-06", "2026-12-13", logs))
}

pub fn december(day: Int, start: Text, end: Text) -> WorkLog {
  work_log("2026-12-{day.zero_pad(2)}", start, end)
}

pub const weekdays = [7, 8, 9, 10, 11]

pub fn office_week() -> List<WorkLog> { weekdays.map(day => december(day, "08:00", "17:00")) }

// Their contract is for March 2026, and their logs begin on the 2nd.
pub fn in_march(starts: [Str], terms: Terms = Terms {}) -> Freelancer {
  Freelancer {
    id: "F1",
    name: "An",
    contracts: [contract("A", "2026-03-01", "2026-03-31", terms)],
    work_logs: daily_logs("2026-03-02", starts),
  }
}

// They have five starts in March, and then logs with no times from the 7th.
pub fn partly_timed(starts: [Str; 5], until: Text, terms: Terms = Terms {}) -> Freelancer {
  var freelancer = in_march(starts, terms)
  for day in date("2026-03-07").through(date(until)) {
    freelancer.work_logs.push(WorkLog { date: day })
  }

  freelancer
}

// Other clients paid them 2,000,000 dong for each day of 2026.
pub fn with_other_clients(take invoices: List<Invoice>) -> Freelancer {
  Freelancer {
    ..for_2026(),
    invoices,
    other_income: [invoice("2026-01-01", "2026-12-31", 730_000_000)],
  }
}

// B is the renewal for 2026, and admits supervision. The only answer denies it.
pub fn denying_supervision(about: Text, first_terms: Terms = Terms {}) -> Freelancer {
  Freelancer {
    id: "F1",
    name: "An",
    contracts: [
      contract("A", "2024-01-01", "2025-12-31", first_terms),
      contract("B", "2026-01-01", "2026-12-31", Terms { supervision: true }),
    ],
    answers: [Answers { by: "Lead", about: date(about), supervision: false }],
  }
}

// Under A they kept free hours and had other clients. Under B, from July 2026, they did neither.
pub fn drifted(noes_about: Text = "2026-07-01") -> Freelancer {
  Freelancer {
    id: "F1",
    name: "An",
    contracts: [
      contract("A", "2025-01-01", "2026-06-30", Terms { fixed_hours: false }),
      contract("B", "2026-07-01", "2026-12-31", Terms { fixed_hours: false }),
    ],
    invoices: [
      invoice("2025-01-01", "2026-06-30", 100_000_000),
      invoice("2026-07-01", "2026-12-31", 200_000_000),
    ],
    other_income: [
      invoice("2025-01-01", "2026-06-30", 500_000_000),
      invoice("2026-07-01", "2026-12-31", 0),
    ],
    work_logs: daily_logs("2026-03-02", erratic) + daily_logs("2026-07-06", ["09:00"; 5]),
    answers: [same_answers(noes_about, false)],
  }
}

// They were treated as staff in March 2026, and no longer are.
pub fn improved() -> Freelancer {
  Freelancer {
    ..for_2026(),
    invoices: [invoice("2026-01-01", "2026-12-31", 100_000_000)],
    other_income: [invoice("2026-01-01", "2026-12-31", 900_000_000)],
    work_logs: daily_logs("2026-07-06", erratic),
    answers: [same_answers("2026-03-01", true), same_answers("2026-12-31", false)],
  }
}

// They have 361 days by the end of 2026, and have signed for 2027.
pub fn signed_ahead() -> Freelancer {
  Freelancer {
    id: "F1",
    name: "An",
    contracts: [
      contract("A", "2026-01-05", "2026-12-31"),
      contract("B", "2027-01-01", "2027-12-31"),
    ],
    answers: [same_answers("2026-12-01", false)],
  }
}
