// These tests run the real main on a simulated machine.
import server/scenarios { CommandResult, run_command, write_file }
import ./status/records { Contract, Freelancer }
import ./status/samples { records_json, rules_json }

const readme: Str = embed "../README.md"
const first_records: Str = embed "../demo/first-records.json"
const demo_report: Str = embed "../demo/report.txt"
const drift_rules: Str = embed "../demo/drift-rules.json"
const drift_records: Str = embed "../demo/drift-records.json"
const drift_report: Str = embed "../demo/drift-report.txt"
const ahead_records: Str = embed "../demo/ahead-records.json"
const ahead_report: Str = embed "../demo/ahead-report.txt"

fn with_demo(scene: fn()) {
  scenarios.run(
    main,
    autostart: false,
    files: [("rules", rules_json), ("records", records_json)],
    scene,
  )
}

fn refused(message: Str) -> CommandResult {
  CommandResult { exit_code: 1, stderr: "status: {message}\n" }
}

test "README.md's first example runs as it's shown" with scenarios {
  with_demo(() => {
    write_file("records", first_records)
    ran = run_command("rules records")
    expect (ran.exit_code, ran.stderr) == (0, "")
    expect readme.contains("```json\n{first_records}```")
    expect readme.contains("```json\n{rules_json}```")
    expect readme.contains("```text\n{ran.stdout}```")
  })
}

test "the demo prints its report" with scenarios {
  with_demo(() => {
    expect run_command("rules records") == CommandResult { stdout: demo_report }
  })
}

test "records with no engagement say so" with scenarios {
  with_demo(() => {
    write_file("records", `{"as_of": "2026-12-31", "freelancers": []}`)
    expect run_command("rules records") == CommandResult { stdout: "No engagement has begun.\n" }
  })
}

// The one freelancer has these fields, besides an id and a name.
fn write_freelancer(fields: Text) {
  write_file(
    "records",
    `{"as_of": "2026-12-31", "freelancers": [{"id": "F1", "name": "An", ` + fields + "}]}",
  )
}

test "a contract that has yet to start is no engagement" with scenarios {
  with_demo(() => {
    write_freelancer(`"contracts": [{"id": "A", "from": "2027-01-01"}]`)
    expect run_command("rules records") == CommandResult { stdout: "No engagement has begun.\n" }
  })
}

const december_contract = `"contracts": [{"id": "A", "from": "2026-12-06", "to": "2026-12-13"}]`

test "a time of 24:00 is refused" with scenarios {
  with_demo(() => {
    log = `{"date": "2026-12-07", "start": "16:00", "end": "24:00"}`
    write_freelancer("{december_contract}, \"work_logs\": [{log}]")
    ran = run_command("rules records")
    expect (ran.exit_code, ran.stdout) == (1, "")
    expect ran.stderr.contains("work_logs[0].end")
  })
}

test "rules with no tests are refused" with scenarios {
  with_demo(() => {
    write_freelancer(december_contract)
    write_file("rules", rules_json.cut_text(`"tests"`).0 + `"tests": []}`)
    expect run_command("rules records") == refused("rules: must have at least one test")
  })
}

test "bad input is named, and no report is printed" with scenarios {
  with_demo(() => {
    expect run_command("rules").exit_code == 2
    expect run_command("absent records") == refused(`rules: "absent": no such file or folder`)

    write_file("records", records_json.replace("2026-02-28", "2025-02-28"))
    expect run_command("rules records")
      == refused(`records: "freelancers[0].contracts[0]": ends before it starts`)

    write_file("records", records_json.replace("F2", "F1"))
    expect run_command("rules records") == refused("records: freelancer F1 is listed twice")
  })
}

// F01's contract is signed_ahead the day after it ends, under `id`.
fn with_renewal_under(id: Text, scene: fn()) {
  first = samples.contract("A", "2025-07-01", "2026-03-31")
  renewal = Contract { id: "B", from: samples.date("2026-04-01") }
  freelancers = [
    Freelancer { id: "F01", name: "An", contracts: [first] },
    Freelancer { id, name: "An", contracts: [renewal] },
  ]

  with_demo(() => {
    write_file("records", json.encode(Records { as_of: samples.date("2026-12-31"), freelancers }))
    scene()
  })
}

test "an invisible character doesn't make one person two" with scenarios {
  with_renewal_under(each("F01\u{200b}", "F\u{200d}01", "\u{feff}f01"), () => {
    ran = run_command("rules records")
    expect (ran.exit_code, ran.stdout) == (1, "")
    expect ran.stderr.ends_with(" is listed twice\n")
  })
}

test "an id that matches no other is accepted, and kept as it was typed" with scenarios {
  id = each("F02\u{200b}", "F 01")
  with_renewal_under(id, () => {
    found = json.decode<List<Assessment>>(run_command("--json rules records").stdout)
    expect found.map(one => one.freelancer) == ["F01", id]
    expect found.map(one => one.verdict.practice.engaged_days) == [274, 275]
    expect run_command("rules records").stdout.contains("An ({id}), 2026-04-01")
  })
}

test "a coverage that isn't a whole number from 1 to 100 is refused" with scenarios {
  (percent, wanted) = each(("0", "1 to 100"), ("101", "1 to 100"), ("50.5", "a whole number"))
  with_demo(() => {
    write_file("rules", samples.rules_with_coverage(percent))
    expect run_command("rules records")
      == refused(`rules: "min_coverage_percent": must be ` + wanted)
  })
}

test "recent days that aren't a whole number of at least 1 are refused" with scenarios {
  (days, wanted) = each(("0", "at least 1"), ("-1", "at least 1"), ("1.5", "a whole number"))
  with_demo(() => {
    write_file("rules", samples.rules_with_recent_days(days))
    expect run_command("rules records") == refused(`rules: "recent_days": must be ` + wanted)
  })
}

test "misdated evidence is refused, with its date" with scenarios {
  with_demo(() => {
    write_file("records", records_json.replace("2026-10-05", "2027-10-05"))
    expect run_command("rules records") == refused(
      "records: freelancer F2 has work logged or invoiced from 2027-10-05, which is after as_of"
    )

    write_file("records", records_json.replace(`"about": "2026-02-27"`, `"about": "2026-02-28"`))
    expect run_command("rules records") == refused(
      "records: freelancer F2 has answers about 2026-02-28, which is in none of their engagements"
    )
  })
}

test "a name can't add a line to the report" with scenarios {
  name = each("Nguyễn Văn An", "Project lead", "AN-1")
  with_demo(() => {
    write_file("records", records_json.replace(name, `x\n  Band: CONTRACTOR`))
    expect run_command("rules records").stdout.lines().size == demo_report.lines().size
  })
}

test "the JSON holds all that the library found" with scenarios {
  with_demo(() => {
    printed = run_command("--json rules records").stdout
    expect json.decode<List<Assessment>>(printed)
      == status.assess(samples.demo_records(), samples.demo_rules())

    document = json.parse(printed)
    verdict = document.root().item(0).at("verdict")
    expect verdict.at("band").text() == "employee"
    expect verdict.at("contradictions").item(0).at("kind").text() == "no_contract"
    expect verdict.at("changes").item(0).at("factors").item(1).text() == "supervision"
  })
}

test "the JSON has both counts of evidence that covers too little" with scenarios {
  with_demo(() => {
    write_file("rules", samples.rules_with_coverage("100"))
    write_file(
      "records",
      records_json
        .replace("2026-10-05", "2026-01-05")
        .replace(`"2026-02-27", "dong"`, `"2026-02-26", "dong"`),
    )
    document = json.parse(run_command("--json rules records").stdout)
    practice = document.root().item(1).at("verdict").at("practice")
    (name, covered_days, out_of) = each(("thin_hours", 5, 6), ("thin_income", 53, 54))
    expect practice.at(name).at("covered_days").int() == covered_days
    expect practice.at(name).at("out_of").int() == out_of
  })
}

test "the demo of drift prints its report" with scenarios {
  with_demo(() => {
    write_file("rules", drift_rules)
    write_file("records", drift_records)
    expect run_command("--drift rules records") == CommandResult { stdout: drift_report }
  })
}

// Their ids are F0, F1 and so on, and the rules have `recent_days`.
fn with_freelancers(freelancers: [Freelancer], scene: fn()) {
  numbered = List.filled_by(freelancers.size, at => Freelancer { ..freelancers[at], id: "F{at}" })
  with_demo(() => {
    write_file("rules", samples.rules_with_recent_days("184"))
    write_file("records", json.encode(Records {
      as_of: samples.date("2026-12-31"),
      freelancers: numbered,
    }))

    scene()
  })
}

test "--drift prints those whose band has risen, in the usual order and form" with scenarios {
  with_freelancers([samples.drifted(), samples.improved(), samples.drifted("2026-06-30")], () => {
    parts = run_command("rules records").stdout.split_text("\n\n").map(part => copy part)
    expect run_command("--drift rules records")
      == CommandResult { stdout: "{parts[0]}\n\n{parts[2]}" }

    all = json.decode<List<Assessment>>(run_command("--json rules records").stdout)
    expect json.decode<List<Assessment>>(run_command("--drift --json rules records").stdout)
      == [all[0], all[2]]
  })
}

test "--drift says if nobody has drifted" with scenarios {
  with_freelancers([samples.improved()].first_items(each(0, 1)), () => {
    expect run_command("--drift rules records")
      == CommandResult { stdout: "No engagement has drifted.\n" }
    expect run_command("--drift --json rules records") == CommandResult { stdout: "[]\n" }
  })
}

test "--drift needs recent days" with scenarios {
  with_demo(() => {
    expect run_command(each("--drift rules records", "--drift --json rules records"))
      == refused("rules: recent_days is needed for --drift")
  })
}

test "the JSON has the stretch beside the whole's practice" with scenarios {
  with_freelancers([samples.drifted("2026-06-30")], () => {
    document = json.parse(run_command("--json rules records").stdout)
    verdict = document.root().item(0).at("verdict")
    stretch = verdict.at("stretch")
    expect ["from", "to", "whole_band", "stretch_band"].map(name => stretch.at(name).text())
      == ["2026-07-01", "2026-12-31", "contractor", "employee"]
    expect verdict.at("practice").at("hours").at("logged_days").int() == 10
    expect stretch.at("practice").at("hours").at("logged_days").int() == 5
    expect verdict.at("findings").item(1).at("comparison").at("basis").text() == "recent_practice"
    expect verdict.at("findings").item(3).at("comparison").at("basis").text() == "stale_evidence"
    expect verdict.at("contradictions").item(0).at("is_recent").bool()
  })
}

test "with no stretch, the output has nothing about one" with scenarios {
  command = each("rules records", "--json rules records")
  with_demo(() => {
    without = run_command(command)
    for name in ["stretch", "comparison", "recent"] { expect not without.stdout.contains(name) }

    // The demo's longest engagement spans 487 days.
    write_file("rules", samples.rules_with_recent_days("487"))
    expect run_command(command) == without
  })
}

test "the demo of a warning prints it under the band" with scenarios {
  with_demo(() => {
    write_file("records", ahead_records)
    expect run_command("rules records") == CommandResult { stdout: ahead_report }
    expect ahead_report.lines()[1..4] == [
      "  Band: CONTRACTOR",
      "  Ahead: continuity on 2027-01-04, and then borderline",
      "  Contracts: GIANG-1",
    ]
  })
}

test "the JSON has a warning only where there is one" with scenarios {
  with_demo(() => {
    expect not run_command("--json rules records").stdout.contains("ahead")

    write_file("records", ahead_records)
    document = json.parse(run_command("--json rules records").stdout)
    ahead = document.root().item(0).at("ahead")
    expect ["continuity_on", "band"].map(name => ahead.at(name).text())
      == ["2027-01-04", "borderline"]
  })
}

test "--drift prints a warning, but lists nobody because of one" with scenarios {
  stale = Freelancer {
    ..samples.signed_ahead(),
    answers: [samples.same_answers("2026-03-01", false)],
  }

  with_freelancers([samples.signed_ahead(), stale], () => {
    parts = run_command("rules records").stdout.split_text("\n\n").map(part => copy part)
    expect parts[0].contains("Ahead")
    expect parts[1].lines()[1..3] == [
      "  Band: EMPLOYEE for now, but contractor if no unknown factor holds",
      "  Ahead: continuity on 2027-01-04, and then employee",
    ]
    expect run_command("--drift rules records") == CommandResult { stdout: parts[1] }
  })
}

test "--drift leaves out someone whom unknown factors already make an employee" with scenarios {
  unasked = Freelancer { ..samples.drifted(), answers: [], other_income: [] }
  with_freelancers([unasked], () => {
    expect run_command("rules records").stdout.contains("CHANGED")
    expect run_command("--drift rules records").stdout == "No engagement has drifted.\n"
  })
}
