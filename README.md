# Growers' Group Certification

Decides whether a tea cooperative keeps its group certificate. It compares the cooperative's own
inspections with an outside auditor's sample, and deliveries with farm sizes. It returns the group's
verdict, each member's standing, the certified and uncertified kilograms, and the farms to visit
again. It's a Stet library, with a small command that drives it.

## The command

    stet build src/certify/main.stet
    tmp/certify example/scheme.json example/season.json
    tmp/certify --json example/scheme.json example/season.json
    tmp/certify --ledger example/scheme.json example/season.json

The first prints [example/report.txt](example/report.txt). The command exits with 0 when it has
printed a report or a ledger, **whatever the verdict**, with 1 if it refuses the input, with 2 for a
wrong option (such as `--ledger` with `--json`) or a file that it can't read, and with 3 if the output
couldn't be written (141 if the reader of a pipe has gone).

## The library

`certification.assess` takes a scheme and a season, and returns a `Report`, or fails with a `Problem`
that says which record is wrong. `certification.ledger_rows` takes the same, and returns the ledger's
rows. Neither reads any files. In your own project, run `stet add DIR growers/certification`, where
DIR is this folder, and then write:

```stet
import json
import growers/certification
import growers/certification/scheme { Scheme }
import growers/certification/season { Season }

pub fn summary(scheme_json: Str, season_json: Str) -> Text {
  rules = json.decode_strict<Scheme>(scheme_json)
  records = json.decode_strict<Season>(season_json)
  report = certification.assess(rules, records)
  "{report.decision.verdict.name}: {report.leaf.certified} kg certified"
}
```

## What goes in

[The season](example/season.json) has its first and last days, the members with their farms, the
inspectors, the deliveries, the inspections and the audits. Each visit lists the criteria that the
farm didn't meet. [The scheme](example/scheme.json) supplies every threshold:

| Field | What it says |
|-|-|
| `criteria` | Whether each lapse `warns`, `suspends` or `fails_group`. With `"counts_as_miss": false`, an inspector isn't blamed for missing it. With `dated_leaf`, one that `suspends` may have `wait_days` and `grace_days`. |
| `sample` | How many farms the auditor has to visit: the largest of `at_least`, a `percent` of the farms and, if `square_root` is true, their square root. |
| `kinds` | The kinds of farm that need a `sample` of their own. A farm is of a kind if it lists it, or has at least `from_hectares`. |
| `harvest` | The most, and optionally the least, green leaf that a hectare plausibly gives in the season. |
| `inspectors` | An inspector who misses lapses of `unreliable_at_members` different members is unreliable. An inspection isn't compared with an audit more than `compare_within_days` later, if that's given. That spares the inspector, but not the group. |
| `limits` | The most that the group may have of unreliable inspectors, of audited members with a missed lapse, of members with an uninspected farm, and of members with too large a harvest. |
| `dated_leaf` | Optional. With `{"look_back_days": 30}`, leaf is certified by the day of its delivery. |

## What comes out

The group `loses` if it's over a limit or has a `fails_group` lapse. Otherwise it `keeps` its
certificate if the sample is complete, and is `undecided` if not. A member has the first of these
standings that fits any of their farms:

| Standing | When | Leaf, if the group keeps its certificate and there's no `dated_leaf` |
|-|-|-|
| `suspended` | A lapse that's worse than a warning is open. | Uncertified |
| `unverified` | Neither the auditor nor a reliable inspector has visited. | Uncertified |
| `warned` | A lapse that `warns` is open, or the harvest is implausible. | Certified up to each farm's ceiling |
| `good` | None of those. | Certified |

A lapse that the inspections didn't catch counts toward `missed_percent` even if no inspector is
blamed for it, because the farm was inspected too long before its audit, or not by the day of its
first one. The report lists those audits under "Nobody blamed at", or as `unblamed_audits` in JSON,
where `inspected` is left out if there was no earlier inspection.

### Dated leaf

With `dated_leaf`, each finding of a lapse that's worse than a warning suspends the member, on all
their farms, for a span of days. It starts `look_back_days` before the finding, but after any earlier
audit that found the farm free of that lapse. It ends `wait_days` after the visit that closes the
finding, or else with the season.

A criterion's `grace_days` allow time to put a lapse right. A finding is forgiven if a visit on a later
day, at most that many days after it, finds the farm free of the lapse. The visit has to be the
auditor's if the auditor found the lapse, and otherwise the auditor's or a reliable inspector's. A
forgiven finding gives no span, though it still counts as missed if it was. Each finding is judged
from its own day, and one that isn't forgiven has its whole span. An inspection neither closes nor
forgives a lapse that the auditor found at that farm on the same day.

Leaf that's delivered within a span is uncertified, even if the member's standing is `good`. The rest
is certified, even if it's `suspended`, so long as the group keeps its certificate and all of the
member's farms are verified. A farm's deliveries use up its ceiling in date order, certified or not.
The report lists the spans under "Suspended", or as `suspensions` in JSON. After them come the
forgiven findings, under "Forgiven" or as `forgiven`. Each has its `member`, `farm` and `lapse`, the
day that it was `found`, whether it was `found_by` the `auditor` or an `inspector`, and the day of the
first visit that `closed` it.

### The ledger

`--ledger` prints CSV, with or without `dated_leaf`. It has a row for each farm and day with any
delivery:

    date,member,farm,delivered,certified,uncertified,reason
    2026-10-31,M4,F5,1420.00,1420.00,0.00,
    2026-10-31,M6,F7,2600.00,1500.00,1100.00,ceiling
    2026-10-31,,F99,84.50,0.00,84.50,unregistered

If any of a row is uncertified, its reason is the first that fits of `unregistered`, `group` (it loses
or is undecided), `suspended`, `unverified` and `ceiling`.

[NOTES.md](NOTES.md) has the finer rules.

## Limits to know of

- **Leaf from unregistered farms never counts against the group.** It's listed and never certified,
  but a group that books its excess leaf to unlisted ids isn't over the limit on large harvests.
- **The cooperative can foresee the suggested farms.** They're shared among the inspectors and the
  members, but they follow from its own records, with nothing random. So an auditor should choose
  some of their own.
- **The suggested farms can still be one member's,** since kinds, doubt and inspectors come first.
- **A member who mends the auditor's finding at once still loses leaf if the auditor returns late.**
  Only the auditor closes or forgives it.
- **An inspector can escape a miss** by listing a lapse everywhere, or through a colleague's later
  pass, which is then the one that's compared with the audit.
- **An audit counts toward the sample even if no inspection came before it,** so a sample can be
  complete with no inspector's work checked.
- **Areas, owners, kinds and deliveries are taken on trust,** including a delivery's date and one
  that's entered twice.
- **A first inspection dated on the audit's day can copy the auditor's findings,** so that they don't
  count as missed. The lapses still count against the member.
- **Hidden characters in the register's own ids aren't shown.** If the register's "F1" has one, a
  delivery from a plain "F1" is reported as not in the register, and the two look alike. A list
  can't have both "A" and "A ", but it can have two ids that differ by any other hidden character.
- **The ledger's ids are as given.** A spreadsheet may take one that starts with `=`, `+`, `-` or `@`
  for a formula, so import those columns as text.
- **A wait ends with the season.** The next season knows nothing of it, so a lapse that's closed on
  the season's last day serves none of its wait.
- **So does a grace.** A visit after the season's last day forgives nothing, unless that day is moved.

## What's proved, and what's tested

These are proved of every report that `assess` returns, and every ledger that `ledger_rows` does.
They're stated of the scheme and the season's own records, mostly in the terms of
[src/rulebook.stet](src/rulebook.stet), which calls none of the code that it judges.

- **Leaf.** Certified and uncertified leaf add up exactly to the kilograms in the deliveries, and
  each member's figures add up too. A member's delivered leaf is that of their own farms.
- **What's certified.** If the group keeps its certificate, a member whose farms are all verified has
  their leaf certified, up to each farm's ceiling, except on the days when they're suspended. With
  `dated_leaf` those are the days of their spans. Without it, a `suspended` standing covers the whole
  season. No other leaf is certified.
- **Spans.** A member's spans have exactly the days that the rules give, and a forgiven finding gives
  none. No inspection can shorten a span that comes from the auditor's finding, or close or forgive
  a lapse on a day when the auditor found it at that farm.
- **Forgiven findings.** The list has every finding that the rules forgive and no other, each with the
  day of the first visit that closed it. With `dated_leaf`, every finding that's worse than a warning
  either gives a span or is listed, and never both.
- **The ledger's** three weights add up exactly to the report's, for each member and for the group.
  A member's row has the weights that the records give for its farm and day, with nothing certified
  if the member was suspended on that day.
- **`dated_leaf`,** the waits and the graces never change the verdict or a standing.
- **A longer grace** never leaves a member with less certified leaf.
- **The sample** counts farms and not visits, so a second visit adds nothing. It's complete exactly
  when the overall quota and each kind's are met, and the group never keeps its certificate otherwise.
- **The verdict.** The counts behind it are those that the records give. The group loses exactly when
  a visit found a `fails_group` lapse, or a count is over its limit. The limit on missed lapses only
  applies once the sample is complete.
- **One member's fault.** A member is at fault who has a lapse that the auditor found, an uninspected
  farm or too large a harvest. Without a `fails_group` lapse, the group never loses if nobody is at
  fault. If just one member is, it only loses if a percentage limit is too strict to allow even one.
- **Missed lapses.** `compare_within_days` never changes how many members count toward
  `missed_percent`. A member always counts if a farm's first audit found a lapse that no inspection
  had recorded there by that day, unless its criterion says `"counts_as_miss": false`.
- **Inspectors.** The numbers of members compared and missed are those that the visits give. An
  inspector is unreliable exactly when the members missed reach `unreliable_at_members`, and never
  for one member.
- **Standings.** Which farms are verified, which lapses are open, which harvests are implausible
  and each member's standing all follow from the records, by the rules here and in NOTES.md.
- **The auditor's findings.** Whatever the inspectors record, a lapse found at a farm's last audit is
  open. If it's worse than a warning, the member is `suspended`.
- **Leaf after the auditor's finding.** With `dated_leaf`, once the auditor finds a lapse that's worse
  than a warning, nothing that the member delivers is certified until the auditor returns to that
  farm. The exception is a lapse that the auditor finds put right within its grace.
- **Refusals.** `assess` and `ledger_rows` refuse exactly the records that don't fit together, such
  as a repeated id, two in a list that differ only by spaces at their ends, a visit that names an
  unlisted id, a date outside the season, a wait or a grace that isn't allowed, or weights too large
  to add up. They don't refuse a delivery from an unlisted farm, or one that's entered twice.

The proofs begin at a `Scheme` and a `Season`, and end at the `Report` or the rows. They cover the
calls that finish, and don't rule out a panic. Overflow is checked at run time. These are only tested:

- The farms to visit again: who is sent, why, how they're shared among the inspectors and the
  members, that they'd complete the sample, and that `dated_leaf` and `grace_days` don't change them.
- That the listed spans are joined and in order, and the lapses that each one names, such as that a
  forgiven finding adds none.
- The order of the forgiven findings, and that none is listed twice.
- The ledger's order and reasons, that it has just one row for each farm and day, and how unregistered
  leaf is split among its rows.
- The reasons given for losing the certificate, and the list of unregistered farms.
- The sample's figures, other than the overall number of farms audited.
- The farms, dates and lapses listed as an inspector's misses, or under "Nobody blamed at".
- That the order of the visits and deliveries, or a visit that's recorded twice, changes nothing in
  the report. The order of the register, or of the inspectors, can change the suggested farms.
- Reading the JSON, the wording of a refusal, how an unlisted id is written, the printed and JSON
  reports, the CSV, and the exit codes.

Every field of the report and of the ledger is compared with a separate, plain model on small
generated seasons.

A group of 800 members takes about 20 ms, and one of 200,000 with four million deliveries about 6 s
and 640 MB. With `dated_leaf` that takes about twice as long, and its ledger about four times as
long, with twice the memory.
