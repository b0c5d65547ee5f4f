# Contractor or Employee

A company that keeps renewing a freelancer can end up treating them as staff. This program shows where
that has happened. You give it your lawyer's employment status rules, and your records of contracts,
invoices, work logs and answers about how the work was done. It joins each freelancer's renewals into
**engagements,** and gives each engagement a **band:** `contractor`, `borderline` or `employee`. It
also lists where the contracts and the practice disagree, and what would have to change for a lower
band.

It's a Stet library, with a small command. This page begins with an example, and then gives
[the command](#the-command), [the input](#the-input), [how the factors are judged](#the-factors),
[the library](#the-library), and what's [proved](#whats-proved) or [only tested](#whats-only-tested).
[NOTES.md](NOTES.md) has the finer rules.

## A first example
These are the records of one freelancer, from [demo/first-records.json](demo/first-records.json). Her
second contract says that she isn't supervised, but her project lead answers that she is.

```json
{
  "as_of": "2026-12-31",
  "freelancers": [
    {
      "id": "F6",
      "name": "Đỗ Thu Hà",
      "contracts": [
        {"id": "HA-1", "from": "2026-01-01", "to": "2026-06-30"},
        {"id": "HA-2", "from": "2026-07-01", "to": "2026-12-31", "terms": {"supervision": false}}
      ],
      "invoices": [{"from": "2026-01-01", "to": "2026-12-31", "dong": 100000000}],
      "other_income": [{"from": "2026-01-01", "to": "2026-12-31", "dong": 300000000}],
      "work_logs": [{"date": "2026-12-07", "start": "09:00", "end": "18:00"}],
      "answers": [
        {"by": "Project lead", "about": "2026-12-31",
         "supervision": true, "company_equipment": false, "personal_service": false}
      ]
    }
  ]
}
```

In this project's folder, build the command, and run it on the demo's rules and those records. The
demo's rules are made up, and aren't Vietnamese law.

    stet build
    tmp/main demo/rules.json demo/first-records.json

It prints this assessment.

```text
Đỗ Thu Hà (F6), 2026-01-01 to 2026-12-31
  Band: BORDERLINE for now, but contractor if no unknown factor holds
  Contracts: HA-1, HA-2
  Factors:
    continuity            employment    365 days
    fixed hours           unknown       hours logged on 1 day, too few to tell
    financial dependence  independence  25% of 400,000,000 dong came from the company
    supervision           employment    yes from Project lead
    company equipment     independence  no from Project lead
    personal service      independence  no from Project lead
  Tests:
    Control          contractor  2 of 3
    Overall picture  borderline  7 of 12
  Contradictions:
    supervision  no in HA-2, but yes in practice
  What would have to change:
    for contractor  continuity
      or            fixed hours
      or            supervision
```

Here's how to read it.
- **The first line** names the engagement. Her two contracts have no break between them, so they're
  one engagement of 365 days.
- **The band** is the result. It says "for now" because it depends on a factor that's unknown. Unknown
  factors count toward employment, so a new freelancer with a thin file can show as an employee.
- **Factors** says whether each of the six points to employment or independence, and gives the
  evidence. One logged day is too few to tell whether she keeps fixed hours.
- **Tests** gives the band from each of the lawyer's tests, and the most serious is the engagement's.
  "Control" needs all three of its conditions, and two of them count. "Overall picture" adds 2 points
  for continuity, 2 for fixed hours and 3 for supervision, and is borderline from 6.
- **Contradictions** lists the contract terms that the practice disproves, and any days of work
  outside a contract. The practice is what counts.
- **What would have to change** gives each way to a lower band on a line of its own. She would be a
  contractor if any one of these three factors pointed to independence. Factors that have to change
  together are joined by `+`. For an unknown factor, evidence may be all that it takes.

For a longer example, `tmp/main demo/rules.json demo/records.json` prints
[demo/report.txt](demo/report.txt).

## The command

    tmp/main [--json] [--drift] RULES RECORDS

It prints one assessment for each engagement. With `--json` it prints them as JSON, and with `--drift`
it prints only those whose band [recent practice](#recent-practice) has raised. It exits with 0
whatever the bands are, with 1 for input that it can't use, with 2 for a wrong command line, and with
3 if its output was lost.

## The input
Both files are JSON. Unknown names are refused, and every period includes both of its ends.

### Rules
These are the demo's, from [demo/rules.json](demo/rules.json).

```json
{
  "renewal_gap_days": 30,
  "continuity": {"min_days": 365},
  "fixed_hours": {"min_logged_days": 5, "tolerance_minutes": 30, "min_percent": 80},
  "financial_dependence": {"min_percent": 75},
  "tests": [
    {
      "kind": "all",
      "name": "Control",
      "conditions": ["supervision", "fixed_hours", "personal_service"]
    },
    {
      "kind": "weighted",
      "name": "Overall picture",
      "weights": {
        "continuity": 2,
        "fixed_hours": 2,
        "financial_dependence": 3,
        "supervision": 3,
        "company_equipment": 1,
        "personal_service": 1
      },
      "borderline_at": 6,
      "employee_at": 9
    }
  ]
}
```

Renewals that are less than `renewal_gap_days` apart are one engagement. The next three entries are the
thresholds of [the factors](#the-factors). There are two optional entries as well.
- `min_coverage_percent` is how much of an engagement the logs or invoices have to cover to show
  independence. It's a whole number from 1 to 100, and is 50 if it's left out.
- `recent_days` has an engagement's [last days](#recent-practice) judged on their own too. It's a whole
  number of at least 1.

There has to be at least one test, and the most serious band that any of them gives is the engagement's.
- A test of kind `all` gives `employee` if all of its `conditions` hold, or `borderline` if it says
  `"band": "borderline"`.
- A `weighted` test adds up the whole-number `weights` of the factors that hold, and compares them
  with `employee_at` and an optional `borderline_at`.

### Records
The records have `as_of`, which is the day of the assessment, and `freelancers`. Each freelancer has an
`id`, a `name` and any of these lists.

| List | Fields | Optional fields |
|-|-|-|
| `contracts` | `id`, `from` | `to`, and `terms`: true or false for any factor but continuity |
| `invoices` to the company | `from` and `to`, which are the days of the work, and `dong` | |
| `other_income` from other clients | the same, where 0 dong declares that there was none | |
| `work_logs` | `date` | `start` and `end`, such as `"09:00"`. Midnight is `"00:00"`, and equal times count as none |
| `answers` | `by`, and `about`, which is the latest day of the engagement that they're true of | true or false for `supervision`, `company_equipment` and `personal_service` |

The records are refused if a log or an invoice starts after `as_of`, if an answer is about a day in
none of that freelancer's engagements, or if an id is listed twice. Ids are compared without case,
surrounding spaces or the invisible characters U+00AD, U+200B to U+200F, U+2060 and U+FEFF, wherever
those stand.

## The factors
Each factor points to employment when it's true.

| Factor | It's true if |
|-|-|
| `continuity` | at least `min_days` days were contracted, invoiced or logged |
| `fixed_hours` | at least `min_percent` of the logged days start within `tolerance_minutes` of one time of day, whenever they end. It takes `min_logged_days` with times to tell |
| `financial_dependence` | the company paid at least `min_percent` of the freelancer's income on the days that it was invoiced for |
| `supervision` | someone answers that the company directs the work |
| `company_equipment` | someone answers that the company supplies the equipment |
| `personal_service` | someone answers that the freelancer **can't** send a substitute |

Hours are judged by their starts alone, so **a rota with different starts can still look free.**
Dependence is unknown until some other income, even 0, is declared for an invoiced day.

Only evidence of practice can show independence. Without any, a factor is `unknown`, unless a
contract admits it. **Unknown factors count toward employment,** and the report also gives the band
without them. A factor that a contract admits counts in both bands, until practice shows otherwise.

Logs or invoices that cover less than `min_coverage_percent` of an engagement can't show
independence. They then show nothing and contradict no term, and the report gives both counts.
Evidence that points to employment stands, however little it covers.
- For fixed hours, coverage is the dates that have a log with times, out of those that have any log.
- For dependence, it's the days that an invoice of more than 0 dong covers, out of the days that
  continuity counts.

**In an answer's `about`, give the latest day of the engagement that the answer is true of.** If
nobody says yes, and every no is about a day before the first contract that admits the factor, those
answers aren't evidence, and the factor is employment by contract. One no about that contract's
start, or a later day, counts for the whole engagement, though it can go stale, as below.

## Working days
Fixed hours counts working days, and compares when they began. They're found in these steps.
1. **Logs that meet or overlap are one shift,** so a new row at midnight changes nothing.
2. **A working day has every later shift that's over by 05:00 on the next date,** and within 23 hours
   of the day's start. That's its overtime, however long the pause before it was.
3. Any other shift begins a working day if it follows a rest of 12 hours, or would take the day
   past 20 hours. So a late evening and the next morning can be one day.
4. Hours that then look free are judged again, so that split shifts are fixed. This time, the first
   shift of each date that isn't overtime begins a working day.

Continuity, coverage and the dates of an engagement or its stretch go by each log's own date.

After a pause, logs can't always show which day a night's work belongs to. So the rule has limits.
- A shift that ends after 05:00 can count as a start, even if it was overtime. If it runs into the
  next day's work with no pause, that day's usual start isn't seen at all.
- A shift that's over by 05:00 can count as overtime, even if it was an early start.
- **Extra work before the usual start, or on a day off, can still make hours look free.**

## Recent practice
Two years of freelancing can outweigh a last year as staff. So if the rules have `recent_days`, an
engagement's last that many calendar days, up to its own last day, are also judged on their own.
That's its **stretch.** An engagement that spans no more days than that has none.

    tmp/main demo/drift-rules.json demo/drift-records.json
    tmp/main --drift demo/drift-rules.json demo/drift-records.json

The first run shows one freelancer who has drifted into staff, and one whose practice has improved.
The second prints [demo/drift-report.txt](demo/drift-report.txt).

`--drift` prints only the engagements whose band is higher than the whole alone gives, even if that's
only because evidence is stale. If there are none, it prints "No engagement has drifted.", or `[]` with
`--json`. It exits with 1 if the rules have no `recent_days`. It goes by the band in which unknown
factors count, so **someone who is already "employee for now" on the whole alone is only in the full
report.**

The stretch is judged by the same rules and thresholds. It has the answers that are dated in it, and
the contracts that ran on any of its days. For hours, it has the working days that began in it, so
the night before's overtime isn't one of them. Income is compared on its invoiced days, and coverage
is out of its own logged dates or engaged days. Continuity is always the whole engagement's. A no
doesn't count in the stretch if it's from before the first of those contracts to admit the factor.

| The whole's practice shows | The stretch's shows | The factor is | The report says |
|-|-|-|-|
| independence or nothing | employment | employment | `CHANGED` |
| independence | nothing | unknown, or employment if one of the stretch's contracts admits it | `STALE`, and what to ask for |

Otherwise the whole decides, so **a good recent stretch never wipes out earlier employment.** Where
the stretch decides, its contracts are compared with its practice alone, and those that ended before
it with the whole's. One factor can then be contradicted both ways, the earlier contracts first.

The bands, the tests and the suggested changes come from the factors as decided, and a change needs
its factors to show independence in both the whole and the stretch. The report also gives the band of
the whole alone and of the stretch alone, with unknown factors counting toward employment. The
engagement's band can be higher than either.

## A warning before continuity
A renewal that's already signed can bring continuity a few days after the report. So a freelancer's
latest engagement gets a warning if it's short of `min_days`, and their contracts will take it there.

    tmp/main demo/rules.json demo/ahead-records.json

That prints [demo/ahead-report.txt](demo/ahead-report.txt), which has this line under the band.

    Ahead: continuity on 2027-01-04, and then borderline

The count starts from the days that continuity has today, and adds the contracted days after `as_of`
until it reaches `min_days`. If it hasn't by 9999-12-31, there's no warning.
- A contract with no end runs on, and a day that two contracts share counts once.
- An invoice's days after `as_of` add nothing, and don't shorten a break.
- The count stops at a break of at least `renewal_gap_days`. **A contract after such a break is
  another engagement, and brings no warning until it has begun.**

The band is the one that the engagement would get with continuity, if every other factor stayed as
it's decided today. Unknown factors count toward employment, and the warning is given even if that's
today's band. Nothing else in the report changes. A contract that hasn't begun isn't listed, and its
terms count for nothing.

## The library
The library is in src/status, and reaches no files or network by itself. To try it, run these commands
in this project's folder. They make a new project beside it, with the library and the first example's
two files.

    stet new ../status-trial tool empty
    cp demo/rules.json ../status-trial/rules.json
    cp demo/first-records.json ../status-trial/records.json
    library="$PWD/src/status"
    cd ../status-trial
    stet add "$library" hr/status

Replace the new project's src/main.stet with this program.

```stet
import io
import hr/status
import hr/status/records { Records }
import hr/status/rules { Rules }

fn main() {
  supplied = Rules.from_json(io.read("rules.json"))
  on_file = Records.from_json(io.read("records.json"))
  for one in status.assess(on_file, supplied) {
    Console.print("{one.name}, from {one.from}: {one.verdict.band.name}")
  }
}
```

A Stet program can read only the files that its package.stet allows. The first command below adds
those two to it, and the second runs the program.

    stet needs --fix
    stet run

It prints `Đỗ Thu Hà, from 2026-01-01: borderline`.

`Rules` and `Records` are plain values, so you can also build them in code. `--json` prints the same
assessments, whose fields are in [status.stet](src/status/status.stet) and
[verdicts.stet](src/status/verdicts.stet). Totals of dong are in quotes in the JSON. `assess` fails
with a [`Refusal`](src/status/refusals.stet) if it refuses the records.

Some fields are there only when they have something to say. Where independence rested on too little
evidence, a verdict's `practice` has `thin_hours` or `thin_income`, with `covered_days` and `out_of`.
Where noes were set aside, their question has `before_contract`, which is that contract's start. Where
there's a warning, the assessment has `ahead`, with `continuity_on` and `band`.

These fields are there only if the engagement has a stretch. The verdict's `practice` is still the
whole's, and `verdict.has_drifted()` says whether `--drift` would list it.

| In | Field | It has |
|-|-|-|
| the verdict | `stretch` | `from`, `to`, `whole_band`, `stretch_band` and the stretch's `practice`, whose `engaged_days` are the whole's |
| each finding | `comparison` | `in_whole` and `in_stretch`, which are left out where practice shows nothing, and `basis`: `whole`, `recent_practice` or `stale_evidence` |
| each contradicted term | `is_recent` | whether it's the stretch's practice that contradicts it |

A finding's `in_practice` is from the practice that decided it. Its `contradicted_contracts` are all
those whose term on that factor is contradicted, and `contradictions` says which way.

## What's proved
`stet prove` checks that the statements below hold for any rules and records that are given to `assess`,
whenever it returns or refuses them. Their claims are at the top of each function, and the helper
lemmas are in src/status/proofs.

For fixed hours and dependence, the proofs start from the days and dong that the report shows.
**Counting the working days and apportioning the dong are only tested,** and a wrong count can give a
wrong band.

- **Nothing is lost.** Each engagement is assessed once. Each contract that has begun, and each
  invoice, log and answer, is in exactly one of them. The records are refused if, and only if, an id
  is listed twice, work starts after `as_of`, or an answer is about a day in no engagement.
- **One person, one id.** Two ids that differ only by the invisible characters under
  [The input](#the-input) are never both accepted.
- **Renewals.** Two engagements are always at least the gap apart, and none has a break that long
  inside it. Each day up to `as_of` that was contracted, invoiced or logged counts exactly once, and
  no other day counts.
- **Practice outranks paper.** Where practice shows whether a factor held, that stands, whatever any
  contract says. Nothing else can make a factor point to independence. It's the whole engagement's
  practice that counts, except in the two cases under [Recent practice](#recent-practice).
- **The stretch.** An engagement has one just when it spans more than `recent_days`, and it's exactly
  that many last days. It has the records that hadn't ended before it, counts each of its engaged days
  once, and is measured as the whole is, apart from continuity. Its hours are measured with the earlier
  logs too, but those never make up for too few of its own. It decides a factor in just those two
  cases, and a factor shows independence just when both it and the whole do.
- **Recent practice clears nobody.** The band is never lower than that of the whole alone, or of the
  stretch alone. The whole alone gets the band that the engagement has without `recent_days`.
- **Coverage.** Logs or invoices that cover less than the lawyer's share never show independence,
  and where they would have, both counts are kept as the reason. No day counts twice, and exactly
  the share is enough. Evidence that covers enough, or points to employment, stands. For logs, it's
  a share of the dates that have any log, so a few logs can be enough for a whole year.
- **Contradictions.** Each term that practice contradicts is listed, in whichever renewal it stands,
  and so is the number of days worked outside any contract. Nothing else is. Where the stretch decides
  a factor, its contracts are compared with its own practice, and the contradiction says so.
- **Silence never helps.** A question shows independence just when nobody answered yes about that
  engagement, and somebody answered no about a day that isn't before its first contract to admit the
  factor. If there's a stretch, that also has to be true of its own answers and contracts. However
  the unknown factors turn out, they can't make the band more serious.
- **The band** is the most serious that any test gives. An `all` test needs every condition. A
  weighted test adds each factor's own weight once, and gives the band whose mark that reaches. The
  band that's shown for each test comes from the same factors. The band without the unknown factors
  leaves out just those, and is never the more serious of the two.
- **Changes.** Each suggested change reaches its lower band, and wouldn't if any one factor were left
  out of it. None is missed: if changing some factors would give a lower band, then all or some of
  them are suggested for that band. So there's always a way to `contractor`.
- **Warnings.** Only a freelancer's latest engagement gets one, and just when their contracts will
  bring it to `min_days` before any break of `renewal_gap_days`. It gives that day, which is a
  contracted one after `as_of`, and counts no day twice. Its band comes from continuity and the
  factors that count today, and is never lower than today's. It changes nothing in today's band,
  factors or changes. After `as_of` it looks only at contracts, so invoiced days can bring
  continuity sooner, or with no warning.
- **Thresholds.** Continuity, fixed hours and dependence each begin exactly at the lawyer's number.
  Logs show nothing if too few have two different times, and invoices show nothing if no other income
  is declared for an invoiced day. Neither total of income is more than was billed. The company's is
  all that it was billed, unless an invoice has days outside those that are judged.

## What's only tested
`stet test --scripts` checks these on examples and generated inputs, but nothing proves them.
- Tests check how logs are sorted into shifts and working days, which of those began in the stretch,
  and how many are regular. They check that enough days give an answer, that too few don't, even if
  each has several logs, and that a new row at midnight changes neither count, in the whole or the
  stretch.
- Overtime doesn't make hours look free. That's tested until 05:00 for days that start between 06:00
  and noon, in the whole and the stretch. For other starts, it's tested for a daily routine of up to 20
  hours whose pauses are under 12, or 22 hours in a single log.
- The right part of other income, or of an invoice that's unfinished or crosses the stretch's edge,
  falls on the invoiced days, and rounding it never lowers the company's share.
- The contradictions and the changes come in order, and none is listed twice.
- The details of an assessment are right. Those are the names and the contract's date beside the
  answers, the exact count of conditions that's shown for an `all` test, the total that a score is out
  of, and which reason a refusal gives.
- A report on a warning's day is the first to show continuity, if only contracts add days.
- The command reads its files, writes the report and the JSON, lists the right engagements for
  `--drift`, and exits with the right code.

Generated records and rules go through `assess`, and every field of the result is compared with
[a plain model](src/status/model.tests) that walks the calendar a day at a time. test/large.py runs
the command on 1.3 million logged days, with and without a stretch, and with a million renewals ahead.

The limits on the input, such as that a period can't end before it starts, are checked at run time.
So is any arithmetic that isn't proved to fit, and it isn't proved that the library never panics.
