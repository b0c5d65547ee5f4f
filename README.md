# Contractor or Employee

A Stet library, with a small command, that tests freelance engagements against your lawyer's
employment status rules. It joins renewals into engagements, and gives each one a band
(`contractor`, `borderline` or `employee`), the contradictions between its contracts and the way
the work was done, and the factors that would have to change for a lower band.

    stet build
    tmp/main demo/rules.json demo/records.json
    tmp/main --json demo/rules.json demo/records.json

The first run prints [demo/report.txt](demo/report.txt). The demo's rules are made up, and aren't
Vietnamese law. The command exits with 0 whatever the bands are, with 1 for input that it can't
use, with 2 for a wrong command line, and with 3 if its output was lost.

## The factors
Each factor points to employment when it's true.

| Factor | It's true if |
|-|-|
| `continuity` | at least `min_days` days were contracted, invoiced or logged |
| `fixed_hours` | at least `min_percent` of the logged days start and end within `tolerance_minutes` of one schedule. It takes `min_logged_days` with times to tell |
| `financial_dependence` | the company paid at least `min_percent` of the freelancer's income on the days that it was invoiced for |
| `supervision` | someone answers that the company directs the work |
| `company_equipment` | someone answers that the company supplies the equipment |
| `personal_service` | someone answers that the freelancer **can't** send a substitute |

Only evidence of practice can show independence. Without any, a factor is `unknown`, unless a
contract admits it. **Unknown factors count toward employment,** and the report also gives the band
without them, so you can see whether more evidence could help.

## The input
Both files are JSON. Unknown names are refused, and every period includes both of its ends.

**Rules** ([demo/rules.json](demo/rules.json)) have `renewal_gap_days`, the thresholds above, and
`tests`. The most serious band that any test gives is the engagement's.
- A test of kind `all` gives `employee` if all of its `conditions` hold, or `borderline` if it says
  `"band": "borderline"`.
- A `weighted` test adds up the whole-number `weights` of the factors that hold, and compares them
  with `employee_at` and an optional `borderline_at`.

**Records** ([demo/records.json](demo/records.json)) have `as_of`, the last day that counts, and
`freelancers`. Each of those has an `id`, a `name` and any of these lists.

| List | Fields | Optional fields |
|-|-|-|
| `contracts` | `id`, `from` | `to`, and `terms`: true or false for any factor but continuity |
| `invoices` to the company | `from` and `to`, which are the days of the work, and `dong` | |
| `other_income` from other clients | the same, where 0 dong declares that there was none | |
| `work_logs` | `date` | `start` and `end`, such as `"09:00"` |
| `answers` | `by`, and `about`, which is any day of the engagement | true or false for `supervision`, `company_equipment` and `personal_service` |

## The library
It's in src/status, and reaches no files or network by itself. Add it to your project with
`stet add THIS_FOLDER/src/status hr/status`.

```stet
import io
import hr/status
import hr/status/records { Records }
import hr/status/rules { Rules }

fn main() {
  supplied = Rules.from_json(io.read("rules.json"))
  on_file = Records.from_json(io.read("records.json"))
  for one in status.assess(on_file, supplied) {
    Console.print("{one.name}, from {one.from}: {one.verdict.band.name}")
  }
}
```

`Rules` and `Records` are plain values, so you can also build them in code. `--json` prints the same
assessments, whose fields are in [status.stet](src/status/status.stet) and
[verdicts.stet](src/status/verdicts.stet). Totals of dong are in quotes there.

## What's proved
- Periods less than the gap apart are one engagement, and no engagement spans a break as long as
  the gap. Each covered day of an engagement counts exactly once. Turning the records' dates into
  periods, and giving each engagement its own records, are only tested.
- Where practice shows whether a factor held, that decides it, whatever any contract says. Nothing
  else can make a factor point to independence.
- A question shows independence only if somebody answered no and nobody answered yes.
- Whatever the truth about the unknown factors, it wouldn't give a more serious band than the one
  that was given.
- The band is the most serious that any test gives. An `all` test needs every condition, and a
  weighted test gives the band whose mark its score reaches. Adding up the score is only tested.
- Each change that's found for a set of factors reaches its lower band, and wouldn't if any one
  factor were left out of it. That the search starts from the engagement's factors, and finds every
  such change, is only tested.

Also only tested: the continuity threshold, fixed hours, the share of income, the list of
contradictions, reading the files and writing the report. Arithmetic that isn't proved to fit is
checked at run time. test/large.py runs the command on 1.3 million logged days.
