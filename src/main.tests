// These tests run the real main on a simulated machine.
import server/scenarios { CommandResult, run_command, write_file }
import ./status/samples { records_json, rules_json }

const demo_report: Str = embed "../demo/report.txt"

fn with_demo(scene: fn()) {
  scenarios.run(
    main,
    autostart: false,
    files: [("rules", rules_json), ("records", records_json)],
    scene,
  )
}

fn refused(message: Str) -> CommandResult {
  CommandResult { exit_code: 1, stderr: "status: {message}\n" }
}

test "the demo prints its report" with scenarios {
  with_demo(() => {
    expect run_command("rules records") == CommandResult { stdout: demo_report }
  })
}

test "records with no engagement say so" with scenarios {
  with_demo(() => {
    write_file("records", `{"as_of": "2026-12-31", "freelancers": []}`)
    expect run_command("rules records") == CommandResult { stdout: "No engagement has begun.\n" }
  })
}

test "bad input is named, and no report is printed" with scenarios {
  with_demo(() => {
    expect run_command("rules").exit_code == 2
    expect run_command("absent records") == refused(`rules: "absent": no such file or folder`)

    write_file("records", records_json.replace("2026-02-28", "2025-02-28"))
    expect run_command("rules records")
      == refused(`records: "freelancers[0].contracts[0]": ends before it starts`)

    write_file("records", records_json.replace("F2", "F1"))
    expect run_command("rules records") == refused("records: freelancer F1 is listed twice")
  })
}

test "a coverage that isn't a whole number from 1 to 100 is refused" with scenarios {
  (percent, wanted) = each(("0", "1 to 100"), ("101", "1 to 100"), ("50.5", "a whole number"))
  with_demo(() => {
    write_file("rules", samples.rules_with_coverage(percent))
    expect run_command("rules records")
      == refused(`rules: "min_coverage_percent": must be ` + wanted)
  })
}

test "recent days that aren't a whole number of at least 1 are refused" with scenarios {
  (days, wanted) = each(("0", "at least 1"), ("-1", "at least 1"), ("1.5", "a whole number"))
  with_demo(() => {
    write_file("rules", samples.rules_with_recent_days(days))
    expect run_command("rules records") == refused(`rules: "recent_days": must be ` + wanted)
  })
}

test "misdated evidence is refused, with its date" with scenarios {
  with_demo(() => {
    write_file("records", records_json.replace("2026-10-05", "2027-10-05"))
    expect run_command("rules records") == refused(
      "records: freelancer F2 has work logged or invoiced from 2027-10-05, which is after as_of"
    )

    write_file("records", records_json.replace(`"about": "2026-02-27"`, `"about": "2026-02-28"`))
    expect run_command("rules records") == refused(
      "records: freelancer F2 has answers about 2026-02-28, which is in none of their engagements"
    )
  })
}

test "a name can't add a line to the report" with scenarios {
  name = each("Nguyễn Văn An", "Project lead", "AN-1")
  with_demo(() => {
    write_file("records", records_json.replace(name, `x\n  Band: CONTRACTOR`))
    expect run_command("rules records").stdout.lines().size == demo_report.lines().size
  })
}

test "the JSON holds all that the library found" with scenarios {
  with_demo(() => {
    printed = run_command("--json rules records").stdout
    expect json.decode<List<Assessment>>(printed)
      == status.assess(samples.demo_records(), samples.demo_rules())

    document = json.parse(printed)
    verdict = document.root().item(0).at("verdict")
    expect verdict.at("band").text() == "employee"
    expect verdict.at("contradictions").item(0).at("kind").text() == "no_contract"
    expect verdict.at("changes").item(0).at("factors").item(1).text() == "supervision"
  })
}

test "the JSON has both counts of evidence that covers too little" with scenarios {
  with_demo(() => {
    write_file("rules", samples.rules_with_coverage("100"))
    write_file(
      "records",
      records_json
        .replace("2026-10-05", "2026-01-05")
        .replace(`"2026-02-27", "dong"`, `"2026-02-26", "dong"`),
    )
    document = json.parse(run_command("--json rules records").stdout)
    practice = document.root().item(1).at("verdict").at("practice")
    (name, covered_days, out_of) = each(("thin_hours", 5, 6), ("thin_income", 53, 54))
    expect practice.at(name).at("covered_days").int() == covered_days
    expect practice.at(name).at("out_of").int() == out_of
  })
}
