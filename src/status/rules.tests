import ./samples { demo_rules, rules_json }

test "a checklist needs every condition" {
  control = demo_rules().tests[0]
  expect control.band([:supervision, :fixed_hours, :personal_service]) == :employee
  missing = each(Factor.supervision, Factor.fixed_hours, Factor.personal_service)
  expect control.band(Factor.all.filter(factor => factor != missing)) == :contractor
}

test "a score that equals a mark reaches its band" {
  overall = demo_rules().tests[1]
  expect overall.band([:supervision, :continuity]) == :contractor
  expect overall.band([:supervision, :financial_dependence]) == :borderline
  expect overall.band([:supervision, :financial_dependence, :continuity]) == :borderline
  expect overall.band([:supervision, :financial_dependence, :continuity, :personal_service])
    == :employee
}

test "a factor that's listed twice weighs once" {
  expect demo_rules().band([:supervision, :supervision, :supervision]) == :contractor
}

test "each factor has its own weight" {
  weights = Weights {
    continuity: 1,
    fixed_hours: 2,
    financial_dependence: 3,
    supervision: 4,
    company_equipment: 5,
    personal_service: 6,
  }

  expect Factor.all.map(factor => weights.score([factor])) == [1, 2, 3, 4, 5, 6]
}

test "the most serious test decides" {
  expect demo_rules().band([:supervision, :fixed_hours, :personal_service]) == :employee
  expect demo_rules().band([:supervision, :financial_dependence]) == :borderline
}

test "a checklist can give borderline" {
  source = rules_json.replace(`"Control",`, `"Control", "band": "borderline",`)
  expect Rules.from_json(source).tests[0].band(Factor.all) == :borderline
}

fn refusal(from: Str, to: Str) -> Text {
  _ = Rules.from_json(rules_json.replace(from, to)) catch e { return "{e}" }
  "accepted"
}

test "rules that are misspelled or could never apply are refused" {
  expect refusal(`"supervision": 3`, `"supervison": 3`).contains("supervison")
  expect refusal(`["supervision",`, `["control",`).contains("tests[0].conditions[0]")
  expect refusal(`"supervision": 3`, `"supervision": -3`).contains("weights.supervision")
  expect refusal(`"employee_at": 9`, `"employee_at": 13`).contains("more than all the weights")
  expect refusal(`"borderline_at": 6`, `"borderline_at": 9`).contains("must be below")
  expect refusal(`"supervision", "fixed_hours", "personal_service"`, "").contains("one condition")
  expect refusal(`"Control",`, `"Control", "band": "contractor",`).contains("must give the band")
  expect refusal(`"min_percent": 75`, `"min_percent": 101`).contains("must be 1 to 100")
}
