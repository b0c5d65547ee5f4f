// Values that the library's tests share.
import ./rules { Rules }

pub const rules_json: Str = embed "../../demo/rules.json"

pub fn demo_rules() -> Rules { Rules.from_json(rules_json) }
