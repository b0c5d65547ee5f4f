import ./rules { Checklist, Scorecard, Weights }
import ./samples { demo_rules }

test "a contractor has nothing to change" { expect find(demo_rules(), [:continuity]).is_empty() }

test "a change has to get past every test" {
  // Dropping fixed hours passes Control, but leaves 6 points in Overall picture.
  expect find(demo_rules(), [:continuity, :fixed_hours, :supervision, :personal_service]) == [
    Change { band: :contractor, factors: [:supervision] },
    Change { band: :contractor, factors: [:continuity, :fixed_hours] },
    Change { band: :contractor, factors: [:continuity, :personal_service] },
    Change { band: :contractor, factors: [:fixed_hours, :personal_service] },
    Change { band: :borderline, factors: [:fixed_hours] },
    Change { band: :borderline, factors: [:personal_service] },
  ]
}

type Mask = Int where 0 <= it < 64
type Points = u32 where 1 <= it <= 3

fn members(mask: Int) -> List<Factor> {
  Factor.all.filter(factor => ((mask >> Int(factor)) & 1) == 1)
}

test "a set is listed exactly if no part of it does as well" (
  against: Mask,
  conditions: Mask,
  points: [Points; 8],
) {
  weights = Weights {
    continuity: points[0],
    fixed_hours: points[1],
    financial_dependence: points[2],
    supervision: points[3],
    company_equipment: points[4],
    personal_service: points[5],
  }

  card = Scorecard {
    name: "B",
    weights,
    borderline_at: points[6],
    employee_at: points[6] + points[7],
  }

  var drawn = Rules { ..demo_rules(), tests: [:weighted(card)] }
  if conditions != 0 {
    drawn.tests.push(:all(Checklist { name: "A", conditions: members(conditions) }))
  }

  bands = List.filled_by(64, changed => drawn.band(members(against & ~changed)))
  var expected = List<Change>()
  for changed in 1..64 {
    var is_needed = true
    for smaller in 0..changed {
      if (smaller & ~changed) == 0 and bands[smaller].severity <= bands[changed].severity {
        is_needed = false
      }
    }

    if is_needed {
      expected.push(Change { band: bands[changed], factors: members(changed) })
    }
  }

  found = find(drawn, members(against))
  expect found.size == expected.size and expected.all(change => found.has(change))
  expect bands[0] == :contractor or found[0].band == :contractor
}
