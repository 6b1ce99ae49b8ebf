# Growers' Group Certification

Hundreds of smallholders in a tea cooperative can share one certificate, so long as the cooperative
polices its own standard. This program decides whether the group keeps that certificate for a season.
It compares the cooperative's own inspections with an outside auditor's visits, and the leaf that was
delivered with the size of the farms. It also says how each member stands, how many kilograms may be
sold as certified, and which farms to visit again. It's a Stet library, with a small command that
drives it.

## The words that it uses

- The **scheme** is the certificate's rules, and the **season** is the cooperative's records. The
  **register** is the season's list of members and their farms.
- An **inspection** is a visit to a farm by one of the cooperative's inspectors, and an **audit** is a
  visit by the outside auditor. The audited farms are the **sample**.
- A **criterion** is something that every farm has to do, and a **lapse** is a criterion that a farm
  didn't meet. A visit that records a lapse makes a **finding**.
- A lapse is **open** until a visit on a later day finds the farm free of it, which **closes** it.
- A **miss** is a lapse that the auditor found and the inspection before didn't. An inspector with
  misses at too many members' farms is **unreliable**, and any other is reliable.
- A farm is **verified** if the auditor or a reliable inspector has visited it.
- A farm's **ceiling** is the most leaf that its land could grow in the season. A harvest is
  **implausible** if it's above that, or below the scheme's minimum.

## Running it

From this folder, build the command, and give it a scheme and a season:

    stet build src/certify/main.stet
    tmp/certify example/scheme.json example/season.json

The second line prints this report:

```text
The group keeps its certificate.

Members with a lapse that fails the group  0
Unreliable inspectors                      1
Audited members with a missed lapse        2 of 4
Members with an uninspected farm           0 of 7
Members with too large a harvest           1 of 7

Sample     Farms  Required  Audited
All farms      8         3        4
new            1         1        1
riverside      2         1        1
large          1         1        1

Inspector  Members compared  With a miss
Achieng                   2            0
Kibet                     2            2  unreliable: repeated misses

Missed by  Farm  Inspected   Audited     Lapses
Kibet      F4    2026-05-11  2026-09-08  river-buffer
Kibet      F5    2026-05-11  2026-09-08  spray-records

Member  Name            Standing    Delivered kg  Certified  Uncertified  Notes
M1      Wanjiru Kamau   good            4,125.50   4,125.50         0.00
M2      Kiprono Langat  good           14,540.20  14,540.20         0.00
M3      Moraa Nyakundi  suspended       3,010.40       0.00     3,010.40  F4: river-buffer
M4      Mutuma Gitonga  warned          1,420.00   1,420.00         0.00  F5: spray-records
M5      Chebet Rotich   unverified      5,230.70       0.00     5,230.70  F6: no trusted visit
M6      Njeri Mwangi    warned          2,600.00   1,500.00     1,100.00  F7: 1,100.00 kg over its ceiling
M7      Barasa Wekesa   good            3,475.10   3,475.10         0.00
-                                          84.50       0.00        84.50  F99: not in the register
Total                                  34,486.40  25,060.80     9,425.60

Visit again  Member  By         Why
F4           M3      auditor    open lapse
F5           M4      auditor    open lapse
F6           M5      inspector  seen only by an unreliable inspector
F7           M6      inspector  harvest too large
```

The group keeps its certificate, because the sample is complete and no count at the top is over the
scheme's limit. Kibet missed lapses of two members, and so is unreliable. That leaves M5's farm
unverified, since nobody else visited it, and M5 has no certified leaf.

Add `--json` for the same report as JSON, or `--ledger` for [each farm's leaf by day](#the-ledger).

| Exit code | What it means |
|-|-|
| 0 | A report or a ledger was printed, **whatever the verdict**. |
| 1 | The input was refused, with a message that says which record is wrong. |
| 2 | An option was wrong, such as `--ledger` with `--json`, or a file couldn't be read. |
| 3 | The output couldn't be written. |
| 141 | The reader of a pipe has gone. |

## What goes in

[The season](example/season.json) has its first and last days, the register, the inspectors, the
deliveries, the inspections and the audits. Each visit lists the criteria that the farm didn't meet,
and it met all the others. [The scheme](example/scheme.json) supplies every threshold:

| Field | What it says |
|-|-|
| `criteria` | Each one says whether its lapse `warns`, `suspends` or `fails_group`. With `"counts_as_miss": false`, missing it counts against nobody. |
| `sample` | The auditor has to visit the largest of `at_least` farms, a `percent` of them and, if `square_root` is true, the square root of their number. |
| `kinds` | These kinds of farm each need a `sample` of their own. A farm is of a kind if it lists it, or has at least `from_hectares`. |
| `harvest` | This is the most, and optionally the least, green leaf that a hectare plausibly gives in the season. |
| `inspectors` | An inspector who misses lapses of `unreliable_at_members` different members is unreliable. If `compare_within_days` is given, an inspection isn't compared with an audit that comes later than that. |
| `limits` | These are the most that the group may have of unreliable inspectors, of audited members with a missed lapse, of members with an uninspected farm, and of members with too large a harvest. |
| `dated_leaf` | This is optional, and has leaf certified [by the day of its delivery](#dated-leaf). |

## How it decides

The group `loses` its certificate if it's over a limit, or any visit found a `fails_group` lapse.
Otherwise it `keeps` it if the sample is complete, and is `undecided` if not. The limit on missed
lapses only applies once the sample is complete, and the others apply at once. Leaf is only certified
if the group keeps its certificate.

A member has the first of these standings that fits any of their farms. Without `dated_leaf`, it
decides their leaf for the whole season.

| Standing | When | The member's leaf |
|-|-|-|
| `suspended` | A lapse that's worse than a warning is open. | None is certified. |
| `unverified` | The farm isn't verified. | None is certified. |
| `warned` | A lapse that `warns` is open, or the harvest is implausible. | It's certified up to each farm's ceiling. |
| `good` | None of those fits. | All of it is certified. |

Only the auditor closes the auditor's findings. An inspector's are closed by the auditor, or by a
reliable inspector on a day when the auditor didn't find the lapse there. A `fails_group` lapse is
never closed.

A lapse that the inspections didn't catch counts toward the limit `missed_percent` even if no
inspector is blamed for it. That happens if the farm was inspected more than `compare_within_days`
before its audit, or not by the day of its first one. The report lists those audits under "Nobody
blamed at", or as `unblamed_audits` in JSON, where `inspected` is left out if there was no earlier
inspection.

### Dated leaf

With `"dated_leaf": {"look_back_days": 30}` in the scheme, each finding of a lapse that's worse than
a warning suspends the member, on all their farms, for a **span** of days. The span starts
`look_back_days` before the finding, but after any earlier audit that found the farm free of that
lapse. It ends with the visit that closes the finding, or else with the season. A criterion that
`suspends` may then have two more fields:

- `wait_days` is a **wait**, which keeps the span going for that long after the finding is closed.
- `grace_days` is a **grace**, which allows time to put the lapse right. A finding is **forgiven** if
  a visit closes it at most that many days later. It then gives no span, though it still counts as
  missed if it was. Each finding is judged from its own day, and one that isn't forgiven has its
  whole span.

Leaf that's delivered within a span is uncertified, even if the member's standing is `good`. The rest
is certified, even if it's `suspended`, so long as the group keeps its certificate and all of the
member's farms are verified. A farm's deliveries use up its ceiling in date order, certified or not.

The report lists the spans under "Suspended", or as `suspensions` in JSON. After them come the
forgiven findings, under "Forgiven" or as `forgiven`. Each has its `member`, `farm` and `lapse`, the
day that it was `found`, whether it was `found_by` the `auditor` or an `inspector`, and the day of the
first visit that `closed` it.

### The ledger

`--ledger` prints CSV, with or without `dated_leaf`. It has a row for each farm and day with any
delivery. These are three of the example's:

    date,member,farm,delivered,certified,uncertified,reason
    2026-10-31,M4,F5,1420.00,1420.00,0.00,
    2026-10-31,M6,F7,2600.00,1500.00,1100.00,ceiling
    2026-10-31,,F99,84.50,0.00,84.50,unregistered

If any of a row is uncertified, its reason is the first that fits of `unregistered`, `group` (it loses
or is undecided), `suspended`, `unverified` and `ceiling`. Otherwise the reason is empty.

[NOTES.md](NOTES.md) has the finer rules.

## The library

`certification.assess` takes a scheme and a season, and returns a `Report`, or fails with a `Problem`
that says which record is wrong. `certification.ledger_rows` takes the same, and returns the ledger's
rows. Neither reads any files.

In your own project, run `stet add DIR growers/certification`, where DIR is this folder. Copy the
example's two JSON files to src/, and write this in src/main.stet:

```stet
import json
import growers/certification
import growers/certification/scheme { Scheme }
import growers/certification/season { Season }

const scheme_json: Str = embed "scheme.json"
const season_json: Str = embed "season.json"

fn main() {
  rules = json.decode_strict<Scheme>(scheme_json)
  records = json.decode_strict<Season>(season_json)
  report = certification.assess(rules, records)
  Console.print("{report.decision.verdict.name}: {report.leaf.certified} kg certified")
}
```

`stet run` then prints `keeps: 25060.80 kg certified`.

## Limits to know of

- **Leaf from unregistered farms never counts against the group.** It's listed and never certified,
  but a group that books its excess leaf to unlisted ids isn't over the limit on large harvests.
- **The cooperative can foresee the farms that are suggested for the sample.** They're shared among
  the inspectors and the members, but they follow from its own records, with nothing random. So an
  auditor should choose some of their own.
- **The suggested farms can still be one member's,** since covering the kinds, visiting farms in doubt
  and checking every inspector all matter more to the choice.
- **A member who mends the auditor's finding at once still loses leaf if the auditor returns late.**
  Only the auditor closes or forgives it.
- **An inspector can escape a miss** by listing a lapse everywhere, or through a colleague's later
  pass, which is then the one that's compared with the audit.
- **An audit counts toward the sample even if no inspection came before it,** so a sample can be
  complete with no inspector's work checked.
- **Areas, owners, kinds and deliveries are taken on trust,** including a delivery's date and one
  that's entered twice.
- **A first inspection dated on the audit's day can copy the auditor's findings,** so that they don't
  count as missed. The lapses still count against the member.
- **Hidden characters in the register's own ids aren't shown.** If the register's "F1" has one, a
  delivery from a plain "F1" is reported as not in the register, and the two look alike. A list
  can't have both "A" and "A ", but it can have two ids that differ by any other hidden character.
- **The ledger's ids are as given.** A spreadsheet may take one that starts with `=`, `+`, `-` or `@`
  for a formula, so import those columns as text.
- **A wait ends with the season.** The next season knows nothing of it, so a lapse that's closed on
  the season's last day serves none of its wait.
- **A grace ends with the season too.** A visit after the season's last day forgives nothing, unless that day is moved.

## What's proved

The compiler proves these of every report that `assess` returns, and every ledger that `ledger_rows`
does. The claims are in [certification.stet](certification.stet). They're stated of the scheme and the
season's own records, mostly in the terms of [src/rulebook.stet](src/rulebook.stet), which calls none
of the code that it judges.

**Refusals**

- Records are refused exactly when they don't fit together, as with a repeated id, a visit to an
  unlisted farm or a date outside the season. A delivery isn't refused for coming from an unlisted
  farm, or for being entered twice.

**The sample and the verdict**

- The sample counts farms and not visits. It's complete exactly when enough farms were audited,
  overall and of each kind, and the group never keeps its certificate otherwise.
- The group loses exactly when a visit found a `fails_group` lapse, or a count is over its limit. The
  limit on missed lapses only applies once the sample is complete. The counts are those that the
  records give.
- A member always counts toward `missed_percent` if a farm's first audit found a lapse that no
  inspection had recorded there by that day, unless its criterion says `"counts_as_miss": false`.
- Call a member at fault who has a lapse that the auditor found, an uninspected farm or too large a
  harvest. Without a `fails_group` lapse, the group never loses if nobody is at fault. If just one
  member is, it only loses if a percentage limit is too strict to allow even one.

**Inspectors and standings**

- Each inspector's numbers of members compared and missed are those that the visits give.
- An inspector is unreliable exactly when the members missed reach `unreliable_at_members`, and never
  because of one member.
- The verified farms, the open lapses, the implausible harvests and each member's standing all follow
  from the records, by the rules here and in NOTES.md.
- Whatever the inspectors record, a lapse found at a farm's last audit is open. If it's worse than a
  warning, the member is `suspended`.

**Spans and forgiven findings, with `dated_leaf`**

- A member's spans have exactly the days that the rules give.
- The report lists every finding that the rules forgive and no other, each with the day of the first
  visit that closed it.
- Every finding that's worse than a warning either gives a span or is listed, and never both.
- No inspection can shorten a span that comes from the auditor's finding. Nor can one close or forgive
  a lapse on a day when the auditor found it at that farm.
- Once the auditor finds a lapse that's worse than a warning, nothing that the member delivers is
  certified until the auditor returns to that farm, unless the auditor forgives it.

**Leaf**

- Certified and uncertified leaf add up exactly to the kilograms delivered, for the group and for each
  member. A member's delivered leaf is that of their own farms.
- If the group keeps its certificate, a member whose farms are all verified has their leaf certified,
  up to each farm's ceiling, except on the days when they're suspended. No other leaf is certified.
- The ledger's three weights add up exactly to the report's, for the group and for each member.
- A member's row in the ledger has the weights that the records give for its farm and day. None of it
  is certified if the member was suspended on that day.

**Changing the scheme**

- `compare_within_days` never changes how many members count toward `missed_percent`.
- `dated_leaf`, the waits and the graces never change the verdict or a standing.
- A longer grace never leaves a member with less certified leaf.

The proofs begin at a `Scheme` and a `Season`, and end at the `Report` or the rows. They cover the
calls that finish, and don't rule out a panic. Overflow is checked at run time.

## What's only tested

Tests compare every field of the report and of the ledger with a separate, plain model, on small
generated seasons. These things have tests and no proof:

- The right farms are listed to visit again, with the right visitor and reasons. They're shared among
  the inspectors and the members, they'd complete the sample, and `dated_leaf` and `grace_days` don't
  change them.
- The spans are joined and in order, and each names the right lapses. A forgiven finding adds none.
- The forgiven findings are in order, and none is listed twice.
- The ledger is in order, gives the right reasons, has just one row for each farm and day, and splits
  unregistered leaf rightly among its rows.
- The report gives the right reasons for losing the certificate, and the right unregistered farms.
- The sample's figures are right. Only the overall number of farms audited is proved.
- The right farms, dates and lapses are listed as an inspector's misses, or under "Nobody blamed at".
- The order of the visits and deliveries changes nothing in the report, and nor does a visit that's
  recorded twice. The order of the register, or of the inspectors, can change the suggested farms.
- The JSON input is read rightly. A refusal names the first problem in the right words, and shows what's
  hidden in an unlisted id. The printed and JSON reports, the CSV and the exit codes are right.

## Speed

These were measured on a machine with four cores, and include reading the JSON.

| Group | Report | Report with `dated_leaf` | Ledger, with or without it |
|-|-|-|-|
| 800 members who deliver weekly | 12 ms | 12 ms | 25 ms |
| 200,000 members with four million deliveries | 0.9 s, 560 MB | 1.4 s, 730 MB | 2 to 2.5 s, 1.2 GB |
