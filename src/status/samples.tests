// Values that the library's tests share.
import time { Date, TimeOfDay }
import ./records { Contract, Dong, Invoice, Records, Terms, WorkLog }
import ./rules { Rules }

pub const rules_json: Str = embed "../../demo/rules.json"
pub const records_json: Str = embed "../../demo/records.json"

pub fn demo_rules() -> Rules { Rules.from_json(rules_json) }

pub fn rules_with_coverage(percent: Str) -> Text {
  rules_json.replace(`"tests"`, "\"min_coverage_percent\": {percent}, \"tests\"")
}

pub fn demo_records() -> Records { Records.from_json(records_json) }

pub fn date(text: Text) -> Date { Date.parse(text) else panic("that's a date") }

pub fn contract(id: Text, from: Text, to: Text, terms: Terms = Terms {}) -> Contract {
  Contract { id, from: date(from), to: date(to), terms }
}

pub fn invoice(from: Text, to: Text, dong: Dong) -> Invoice {
  Invoice { from: date(from), to: date(to), dong }
}

pub fn shift(day: Text, start: Text, end: Text) -> WorkLog {
  WorkLog { date: date(day), start: TimeOfDay.parse(start), end: TimeOfDay.parse(end) }
}
