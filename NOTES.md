# Notes

README.md explains the words that are used here.

## Rules that must always hold
1. A farm visited twice counts once toward the required sample.
2. The group never keeps its certificate on a sample that leaves out a required kind of farm.
3. Auditing the suggested farms always completes the sample.
4. One member's lapse fails the group only when the supplied rules say so.
5. An inspector is never called unreliable because of one member.
6. `compare_within_days` can spare an inspector, but never changes how many members count toward
   `missed_percent`.
7. The cooperative can't overrule the auditor. No inspection clears the auditor's finding or shortens
   its span, or closes or forgives a lapse on a day when the auditor found it at that farm.
8. Certified and uncertified leaf add up exactly to the kilograms delivered, and the ledger's three
   weights to the report's, for each member and for the group.
9. No leaf is certified for a group without its certificate, for a member with an unverified farm,
   from a day on which its member was suspended, or beyond what a farm could have grown.
10. `dated_leaf` and `grace_days` never change the verdict, a standing or the farms to visit again.
11. A longer grace never leaves a member with less certified leaf.
12. With `dated_leaf`, every finding that's worse than a warning either gives a span or is listed as
    forgiven, and never both.

## Other rules
Visits:
- An unreliable inspector's findings still count against a member.
- The visits to a farm on one day by the auditor are read together, and so are those by the
  inspectors. So a visit closes nothing if another of those found the lapse, even an unreliable
  inspector's.

Misses:
- An inspection is compared with the first audit on or after its day, unless another inspection came
  between those days. One on the audit's own day doesn't replace an earlier one.
- Even a lapse that only warns can be a miss. A miss stays on the inspector's record after the lapse
  is closed.
- An inspector whom the auditor never checked is reliable.
- An audited member counts once toward `missed_percent`, however many of their lapses were missed.
- The audits that nobody is blamed for are listed in the register's order and then by date, with the
  lapses that count. That leaves out a lapse that the old inspection found too, and one that's the
  miss of an inspector who came on the audit's own day.

The sample and the limits:
- The number of farms required rounds up, and is never more than there are, so a kind with no farms
  needs no sample. One farm can stand for several kinds.
- Being exactly on a limit, or on a harvest's minimum or maximum, is allowed.
- The limit on missed lapses is judged on all the audits, so more clean ones can undo a loss.
- One member can put a small group or sample over a percentage limit, even by a lapse that only
  warns. That is the scheme saying so.
- There's no limit on unverified members.
- A farm is uninspected only if no inspector visited it. An unreliable inspector's visit is enough,
  and an audit isn't.

Spans and forgiven findings:
- A span includes both its ends, and is cut to the season. A clean audit on the finding's own day
  doesn't limit its look-back.
- A member's spans that overlap, or have no day between them, are joined. They're listed in the
  register's order and then by date, with their lapses in the scheme's order.
- Any number of findings can be forgiven. They're listed once for each farm, day, lapse and side: in
  the register's order of farms, then by the day found, then in the scheme's order of lapses, with the
  auditor's first.
- Both lists are given whatever the verdict. The JSON report has them, even if they're empty, exactly
  when the scheme has `dated_leaf`.

Leaf and the ledger:
- A ceiling rounds down to 0.01 kg. A member's farms don't share one.
- Two identical deliveries are two deliveries.
- The ledger is by date and then in the register's order, with a row even for a delivery of 0 kg. A
  day's unregistered farms come last, in the report's order.
- An id in the ledger is quoted only if it has a comma, a double quote or a line break.

Farms to visit again:
- The auditor is sent to the auditor's open lapses, and to enough new farms to complete the sample.
- Those farms are picked one at a time, first for the kinds that are short and then for the overall
  number. For the kinds, a farm comes first if it's of more of those that were short to begin with.
  After that, either way, it's a farm in doubt, then the one whose inspector has the fewest farms
  audited or already picked, then one whose member has no farm audited or already picked, and then
  the first in the register.
- A farm is in doubt if it's unverified, or has an open lapse or an implausible harvest.
- A farm's inspector is whoever inspected it last, or of several on that day, the first in the
  season's list. Farms that were never inspected count together as one more inspector's.
- The list is shown in the register's order, and isn't always the shortest.
- An inspector is sent to an inspector's open lapses, to implausible harvests, and to farms that
  were never inspected or only seen by an unreliable inspector.

Input that's refused:
- An unknown JSON field; a blank or repeated id; a visit that names an unlisted farm, inspector or
  criterion; and a farm that names an unlisted kind. Ids are compared exactly, including case.
- An id that differs from an earlier one in its list only by spaces (U+0020) at the start or end. The
  lists are the inspectors, the members, all of the register's farms, the criteria and the kinds. The
  refusal gives the later one's place, and both ids, written as unlisted ids are.
- A missing limit, or a missing list of deliveries, visits or lapses. An empty list is written `[]`.
- A record dated outside the season. To add a later revisit, move the season's last day.
- A group with no members, a member with no farm, an area of zero, a negative weight, and weights
  that are too large to add up.
- A weight or a percentage with more than two decimal places, or an area with more than four.
- A negative number of days, a `dated_leaf` with no `look_back_days`, and a `wait_days` or
  `grace_days` above 0 unless the scheme has `dated_leaf` and the criterion `suspends`.

Ids that aren't listed:
- The printed report and a refusal's text, and nothing else, write each character outside printable
  ASCII, and each space at the id's start or end, as its code point, in capitals with at least four
  digits: `F1<U+200E>`.
