fn reading(fields: Text) -> Text {
  source = `{"as_of": "2026-12-31", "freelancers": [{"id": "F1", "name": "An", ` + fields + "}]}"
  _ = Records.from_json(source) catch e { return "{e}" }
  "accepted"
}

test "a contract's end, a log's times and any answer can be left out" {
  expect reading(`"contracts": [{"id": "A", "from": "2026-01-02"}]`) == "accepted"
  expect reading(`"work_logs": [{"date": "2026-01-02"}]`) == "accepted"
  expect reading(`"answers": [{"by": "Lead", "about": "2026-01-02", "supervision": null}]`)
    == "accepted"
}

test "impossible or misspelled records are refused" {
  backward = `"from": "2026-01-02", "to": "2026-01-01"}]`
  expect reading(`"contracts": [{"id": "A", ` + backward).contains("ends before it starts")
  expect reading(`"invoices": [{"dong": 1, ` + backward).contains("ends before it starts")
  expect reading(`"invoices": [{"from": "2026-01-01", "to": "2026-01-01", "dong": -1}]`)
    .contains("dong")
  expect reading(`"work_logs": [{"date": "2026-02-30"}]`).contains("work_logs[0].date")
  expect reading(`"work_logs": [{"date": "2026-01-02", "end": "18:00"}]`)
    .contains("both start and end")
  expect reading(`"worklogs": []`).contains("worklogs")
}
