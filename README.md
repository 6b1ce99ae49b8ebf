# Growers' Group Certification

Decides whether a tea cooperative keeps its group certificate. It compares the cooperative's own
inspections with an outside auditor's sample, and deliveries with farm sizes. It returns the group's
verdict, each member's standing, the certified and uncertified kilograms, and the farms to visit
again. It's a Stet library, with a small command that drives it.

## The command

    stet build
    tmp/main example/scheme.json example/season.json
    tmp/main --json example/scheme.json example/season.json

The first prints [example/report.txt](example/report.txt). The command exits with 0 when it has
printed a report, **whatever the verdict**, with 1 if it refuses the input, with 2 for a wrong option
or a file that it can't read, and with 3 if the report couldn't be written.

## The library

`certification.assess` takes a scheme and a season, and returns a `Report`, or fails with a `Problem`
that says which record is wrong. It reads no files. From a module in src/:

```stet
import json
import ./certification
import ./scheme { Scheme }
import ./season { Season }

pub fn summary(scheme_json: Str, season_json: Str) -> Text {
  rules = json.decode_strict<Scheme>(scheme_json)
  records = json.decode_strict<Season>(season_json)
  report = certification.assess(rules, records)
  "{report.decision.verdict.name}: {report.leaf.certified} kg certified"
}
```

## What goes in

[The season](example/season.json) has its first and last days, the members with their farms, the
inspectors, the deliveries, the inspections and the audits. Each visit lists the criteria that the
farm didn't meet. [The scheme](example/scheme.json) supplies every threshold:

| Field | What it says |
|-|-|
| `criteria` | Whether each lapse `warns`, `suspends` or `fails_group`. With `"counts_as_miss": false`, an inspector isn't blamed for missing it. |
| `sample` | How many farms the auditor has to visit: the largest of `at_least`, a `percent` of the farms and, if `square_root` is true, their square root. |
| `kinds` | The kinds of farm that need a `sample` of their own. A farm is of a kind if it lists it, or has at least `from_hectares`. |
| `harvest` | The most, and optionally the least, green leaf that a hectare plausibly gives in the season. |
| `inspectors` | An inspector who misses lapses of `unreliable_at_members` different members is unreliable. An inspection isn't compared with an audit more than `compare_within_days` later, if that's given. |
| `limits` | The most that the group may have of unreliable inspectors, of audited members with a missed lapse, of members with an uninspected farm, and of members with too large a harvest. |

## What comes out

The group `loses` if it's over a limit or has a `fails_group` lapse. Otherwise it `keeps` its
certificate if the sample is complete, and is `undecided` if not. A member has the first of these
standings that fits any of their farms:

| Standing | When | Leaf, if the group keeps its certificate |
|-|-|-|
| `suspended` | A lapse that's worse than a warning is open. | Uncertified |
| `unverified` | Neither the auditor nor a reliable inspector has visited. | Uncertified |
| `warned` | A lapse that `warns` is open, or the harvest is implausible. | Certified up to each farm's ceiling |
| `good` | None of those. | Certified |

[NOTES.md](NOTES.md) has the finer rules, and the questions that the brief left open.

## What's proved, and what's tested

These are proved of every report that `assess` returns:

- Certified and uncertified leaf add up exactly to the kilograms in the deliveries. Each member's
  figures add up too. That a delivery goes to the right member is only tested.
- The sample counts farms and not visits, so a second visit adds nothing. The group never keeps its
  certificate unless the overall quota and each kind's are met. Which kinds a farm has is only tested.
- The group loses exactly when the report's counts break one of the scheme's rules, and a lapse
  only counts as failing the group if a visit found one whose criterion says so. The rest of the
  counting is only tested.
- An inspector is only called unreliable with misses of at least two different members. Finding the
  misses is only tested.
- Leaf is only certified if the group keeps its certificate, and only for a member whose farms are
  all reported as verified, with no open lapse worse than a warning. It's never more than those farms
  could have grown. Which farms are verified, and which lapses are closed, is only tested.

It's also proved, of the step that works out a farm's open lapses, that they include all that the
auditor found at the last visit, whatever the inspectors say.

Whole reports are tested against a separate, plain model on generated seasons. The farms to visit
again, the refusal of bad input, and the printed and JSON forms are only tested. Overflow is checked
at run time, and weights too large to add up are refused. A group of 800 members takes about 20 ms,
and one of 200,000 with four million deliveries about 6 s and 640 MB.
