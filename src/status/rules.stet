// The lawyer's rules, and the band that their tests give to a set of factors.
pub module

part proofs/rules

import json { Json }
import ./factors { Factor }

pub table Band | severity: u8 {
  contractor   | 0
  borderline   | 1
  employee     | 2
}

pub type Percent = Int where 1 <= it <= 100
pub type Positive = Int where it >= 1

// A weight can't be negative, or leaving a factor unknown could improve the band.
pub type Weight = u32

pub data Rules {
  // Renewals with fewer free days than this between them are one engagement.
  renewal_gap_days: Size,
  // An engagement that spans more days than this has its last ones judged on their own too.
  recent_days: Positive? = none,
  // Logs or invoices that cover less of an engagement than this can't show independence.
  min_coverage_percent: Percent = 50,
  continuity: ContinuityRule,
  fixed_hours: FixedHoursRule,
  financial_dependence: DependenceRule,
  tests: List<Test>,
} where not tests.is_empty(), "must have at least one test"

pub data ContinuityRule { min_days: Positive }

// Hours are fixed if at least `min_percent` of the logged days start within the tolerance of one
// time of day. With fewer than `min_logged_days`, the logs show nothing either way.
pub data FixedHoursRule { min_logged_days: Positive, tolerance_minutes: Size, min_percent: Percent }

// A freelancer is dependent if the company pays at least this share of their income.
pub data DependenceRule { min_percent: Percent }

pub type Test = all(Checklist) | weighted(Scorecard)

// Gives its band if every one of its conditions holds.
pub data Checklist { name: Text, conditions: List<Factor>, band: Band = :employee }
  where not conditions.is_empty(), "must have at least one condition",
    band != :contractor, "must give the band borderline or employee"

// Adds up the weights of the factors that hold, and gives the highest band whose mark is reached.
pub data Scorecard { name: Text, weights: Weights, borderline_at: Positive?, employee_at: Positive }
  where (borderline_at else 0) < employee_at, "borderline_at must be below employee_at",
    employee_at <= weights.score(Factor.all), "employee_at is more than all the weights"

pub data Weights {
  continuity: Weight = 0,
  fixed_hours: Weight = 0,
  financial_dependence: Weight = 0,
  supervision: Weight = 0,
  company_equipment: Weight = 0,
  personal_service: Weight = 0,
}

pub Band is Json
pub Test is Json { tag = :member("kind") }
pub Rules is Json

// Unknown names are refused, since a misspelled weight would otherwise count for nothing.
pub fn Rules.from_json(source: [u8]) -> Rules fails json.Error { json.decode_strict<Rules>(source) }

pub fn Weights.of(self, factor: Factor) -> Weight {
  match factor {
    :continuity => @continuity
    :fixed_hours => @fixed_hours
    :financial_dependence => @financial_dependence
    :supervision => @supervision
    :company_equipment => @company_equipment
    :personal_service => @personal_service
  }
}

// Here and below, `against` lists the factors that count toward employment.
pub fn Weights.score(self, against: [Factor]) -> Int {
  // Each factor that's listed adds its own weight, once.
  claim result
    == Int(against.has(:continuity)) * @continuity
      + Int(against.has(:fixed_hours)) * @fixed_hours
      + Int(against.has(:financial_dependence)) * @financial_dependence
      + Int(against.has(:supervision)) * @supervision
      + Int(against.has(:company_equipment)) * @company_equipment
      + Int(against.has(:personal_service)) * @personal_service

  Factor.all.sum(factor => if against.has(factor) { Int(@of(factor)) } else { 0 })
}

pub fn Test.band(self, against: [Factor]) -> Band {
  // A checklist needs every one of its conditions.
  claim if self is :all(list) {
    result == if every c in list.conditions { against.has(c) } { list.band } else { :contractor }
  }

  // A score that equals a mark reaches it.
  claim if self is :weighted(card) {
    (result == :employee) == (card.weights.score(against) >= card.employee_at)
      and (result == :contractor)
        == (card.weights.score(against) < (card.borderline_at else card.employee_at))
  }

  match self {
    :all(list) => if list.conditions.all(c => against.has(c)) { list.band } else { :contractor }
    :weighted(card) => {
      score = card.weights.score(against)
      if score >= card.employee_at { return :employee }
      if card.borderline_at is some(mark) and score >= mark { :borderline } else { :contractor }
    }
  }
}

pub fn Rules.band(self, against: [Factor]) -> Band {
  // The band is the most serious one that any test gives.
  claim every test in @tests { test.band(against).severity <= result.severity }
  claim any test in @tests { test.band(against) == result }

  var worst = @tests[0].band(against)
  for test in @tests {
    band = test.band(against)
    if band.severity > worst.severity { worst = band }
  }

  worst
}
