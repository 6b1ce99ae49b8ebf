# Notes

## Rules that must always hold
1. A farm visited twice counts once toward the required sample.
2. One member's lapse fails the group only when the supplied rules say so.
3. Certified and uncertified leaf add up exactly to the kilograms delivered.
4. The group never keeps its certificate on a sample that leaves out a required kind of farm.
5. No leaf is certified for a group without its certificate, for a member with an unverified farm,
   from a day on which its member was suspended, or beyond what a farm could have grown.
6. An inspector is never called unreliable because of one member.
7. The cooperative can't clear a lapse that the auditor found, and no inspection can shorten a span
   that comes from the auditor's finding.
8. `compare_within_days` can spare an inspector, but never changes how many members count toward
   `missed_percent`.
9. Auditing the suggested farms always completes the sample.
10. The ledger's three weights add up exactly to the report's, for each member and for the group.
11. `dated_leaf` never changes the verdict, a standing or the farms to visit again.
12. `grace_days` never changes the verdict, a standing or the farms to visit again.
13. A longer grace never leaves a member with less certified leaf.
14. No inspection closes or forgives a lapse on a day when the auditor found it at that farm.
15. With `dated_leaf`, every finding that's worse than a warning either gives a span or is listed as
    forgiven, and never both.

## Other rules
Visits:
- A visit checks every criterion, so one that it doesn't list was met.
- A lapse is closed by a visit on a later day that doesn't find it. Only the auditor closes the
  auditor's findings. An inspector's are closed by the auditor, or by any reliable inspector on a
  day when the auditor didn't find it there.
- A `fails_group` lapse is never closed. It fails the group even if the group's own inspector found
  it, and a later visit finds it put right.
- An unreliable inspector's findings still count against a member, but their visits verify no farm.
- An inspector whom the auditor never checked is reliable.
- One side's visits to a farm on the same day are read together. The order of the visits and
  deliveries never matters.

Misses:
- An inspection is compared with the first audit on or after its day, unless another inspection came
  between those days. One on the audit's own day doesn't replace an earlier one.
- A miss is a lapse in that audit which the inspection didn't list, even one that only warns. It
  stays on the inspector's record after the lapse is closed.

Lapses that nobody is blamed for:
- An audited member counts once toward `missed_percent` if any of their farms has a miss, a lapse
  that would have been a miss but for `compare_within_days`, or a lapse at its first audit with no
  inspection on or before that day. A lapse with `"counts_as_miss": false` never counts.
- The last two are on no inspector's record. The report lists each such audit, in the register's
  order and then by date, with the lapses that count and the old inspection's date, if any.
- That list leaves out a lapse that's the miss of an inspector who came on the audit's own day.
- If a farm's first inspection is on the day of its first audit, the lapses that both found don't
  count.
- A farm that nobody ever inspected also counts as uninspected.

The sample and the limits:
- A quota rounds up, and never asks for more farms than there are. One farm can stand for several kinds.
- The cooperative's register says which farms list a kind. A kind that has no farms needs no sample.
- Being exactly on a limit, or on a harvest's minimum or maximum, is allowed.
- The limit on missed lapses only applies once the sample is complete. The others apply at once.
- The limit on missed lapses is judged on all the audits, so more clean ones can undo a loss.
- One member can put a small group or sample over a percentage limit, even by a lapse that only
  warns. That is the scheme saying so.
- There's no limit on unverified members.
- A farm that only an unreliable inspector visited still counts as inspected for the group's limit.

Spans of suspension, with `dated_leaf`:
- Each finding of a lapse that's worse than a warning, whoever made it, suspends the member on all
  their farms for a span of days, both ends included, unless it's forgiven.
- It starts `look_back_days` before the finding, but after any earlier day on which the auditor found
  that farm free of that lapse. A clean audit on the finding's own day doesn't limit it.
- It ends `wait_days` after the first visit that closes the finding, or else at the season's end.
- Spans are cut to the season, so a wait doesn't carry over into the next one.
- A member's spans that overlap, or have no day between them, are joined. They're listed in the
  register's order and then by date, whatever the verdict, with their lapses in the scheme's order.
- The JSON report has `suspensions`, even if it's empty, exactly when the scheme has `dated_leaf`.

Forgiven findings:
- A finding is forgiven if a visit that closes it comes at most `grace_days` after it. So only the
  auditor forgives the auditor's findings, and a visit on the finding's own day forgives nothing.
- Nor does a visit if another by the same side on its day found the lapse, even an unreliable
  inspector's.
- A forgiven finding gives no span, look-back or wait, and adds no lapse to the member's other spans.
  It still counts as missed, if it was.
- Each finding is judged from its own day, and any number can be forgiven. One that isn't has its
  whole span, even if a later finding of that lapse is forgiven.
- Only a visit within the season forgives, even if the grace would run past its end.
- The list has one entry for each farm, day, lapse and side, whatever the verdict. It's in the
  register's order of farms, then by the day found, then in the scheme's order of lapses, with the
  auditor's first.
- The JSON report has `forgiven`, even if it's empty, exactly when it has `suspensions`.

Leaf:
- Each farm has its own ceiling, which rounds down to 0.01 kg. A member's farms don't share one.
- A farm's deliveries use up its ceiling in date order, certified or not, so the excess is its latest
  leaf.
- With `dated_leaf`, a member is suspended on the days of their spans and no others, whatever their
  standing.
- Without it, a standing covers the whole season. A suspended member has no certified leaf, even from
  before the lapse, and one whose lapse was closed has it all back.
- Leaf from a farm that isn't in the register is accepted, listed, and never certified.
- Two identical deliveries are two deliveries.

The ledger:
- There's a row for each farm and day with any delivery, even of 0 kg, by date and then in the
  register's order. A day's unregistered farms come last, in the report's order, with no member.
- The reason is empty if nothing in the row is uncertified. Otherwise it's the first that fits of
  `unregistered`, `group`, `suspended`, `unverified` and `ceiling`.
- Ids are as given, and quoted only if they have a comma, a double quote or a line break.

Farms to visit again:
- The auditor is sent to the auditor's open lapses, and to enough new farms to complete the sample.
- Those farms are picked one at a time, first for the kinds that are short and then for the overall
  quota. For the kinds, a farm comes first if it's of more of those that were short to begin with.
  After that, either way, it's a farm in doubt, then the one whose inspector has the fewest farms
  audited or already picked, then one whose member has no farm audited or already picked, and then
  the first in the register.
- For this, a farm's inspector is whoever inspected it last, or of several on that day, the first in
  the season's list. Farms that were never inspected count together as one more inspector's.
- The list is shown in the register's order. It isn't random, and isn't always the shortest.
- A farm is in doubt if it's unverified, or has an open lapse or an implausible harvest.
- An inspector is sent to an inspector's open lapses, to implausible harvests, and to farms that
  were never inspected or only seen by an unreliable inspector.

Input that's refused:
- An unknown JSON field; a blank or repeated id; a visit that names an unlisted farm, inspector or
  criterion; and a farm that names an unlisted kind. Ids are compared exactly, including case.
- An id that differs from an earlier one in its list only by spaces (U+0020) at the start or end. The
  lists are the inspectors, the members, all of the register's farms, the criteria and the kinds. The
  refusal gives the later one's place, and both ids, written as unlisted ids are.
- A missing limit, or a missing list of deliveries, visits or lapses. An empty list is written `[]`.
- A record dated outside the season. To add a later revisit, move the season's last day.
- A group with no members, a member with no farm, an area of zero, and a negative weight.
- A weight or a percentage with more than two decimal places, or an area with more than four.
- A negative number of days, a `dated_leaf` with no `look_back_days`, and a `wait_days` or
  `grace_days` above 0 unless the scheme has `dated_leaf` and the criterion `suspends`.

Ids that aren't listed:
- The printed report and a refusal write each character outside printable ASCII, and each space at
  the id's start or end, as its code point, in capitals with at least four digits: `F1<U+200E>`.
- The JSON report, the ledger and a `Problem`'s reason keep the id as it was given.
