# Reviews

## 8 January 2027, at 6241083, after `grace_days`

**No bug found.**

### What I tried

- 6,000 random seasons through the built command, against a separate model of README.md and NOTES.md.
  They agreed on the verdict, grounds, sample, misses, unblamed audits, standings, spans, farms to
  visit again and every ledger row. The seasons had many visits on one day, a leap day, the years 1
  and 9999, and graces, waits and look-backs from 0 to the largest allowed. Shuffling the visits and
  deliveries, and repeating visits, changed nothing.
- About 80 odd inputs: exponents, huge weights, bad dates, nulls, repeated fields, control characters
  in names, a byte-order mark, other encodings, and files that were empty, cut short, doubled or
  swapped. Also a link, a pipe and a full disk. Each was read rightly or refused, with no panic.
- 200,000 members with four million deliveries, 2,000 inspectors, one member with 50,000 farms, and
  800 farms inspected daily. The slowest run was the largest ledger, at 4.7 s and 1.3 GB.

### For the owner to decide

Each of these follows the written rules, but could hurt someone. The cases start from the scheme and
season of the ticket for `grace_days`: five members who deliver 6,000 kg each, A's inspections on
4 May, audits of F1 to F3 on 7 September, a 30-day look-back, and 14 days' grace on `river-buffer`.

1. **With a grace, an inspector can avoid a miss by listing the lapse everywhere, at no cost.** The
   auditor finds `river-buffer` at all three farms, so the group loses and A is unreliable. Now let A
   also list it at all five farms on 6 September, and pass them all on the 8th. The group keeps its
   certificate with 0 of 3 missed, A is reliable, and the unaudited M4 and M5 each have all 6,000 kg.
   With no grace the group still keeps it, but those two lose 500 kg each and their spans are listed.
   Should the report list forgiven findings, so that an auditor can see this?
2. **A lapse at a second audit isn't missed unless an inspection came between the two.** The auditor
   returns to F1 to F3 on 8 September, and finds `banned-pesticide` at each. The three are suspended,
   but the group keeps its certificate with 0 of 3 missed. Three lapses found a day earlier lose it.
3. **Only the auditor forgives the auditor's finding,** which is the open question in NOTES.md. The
   auditor finds `river-buffer` at F1 on 7 September, B passes it on the 10th, and the auditor does on
   20 October. M1 has 4,500 kg, where the ticket read literally gives 6,000. If the auditor never
   returns, M1 has 3,500.
4. **A grace ends with the season.** A finds `river-buffer` at F4 on 28 December, and B passes it on
   3 January. That visit is refused, and without it M4 is suspended and loses 500 kg. Moving the
   season's last day to 3 January gives it back.
5. **One more clean audit can undo a loss.** With lapses missed at F1 and F2 the group loses, at 2 of
   3. After a clean audit of F4 it keeps its certificate, at 2 of 4.
6. **A group that reports a `fails_group` lapse itself loses everything.** A finds `child-labour` at
   the unaudited F4, and B finds it gone the next day. No leaf is certified, where silence would have
   kept all 30,000 kg.
7. **A delivery that's entered twice is certified twice,** up to the ceiling and with no warning.
   Repeating M1's first gives 6,500 kg.
8. **The cooperative's register decides which kinds are sampled.** With F5 listed as `riverside` the
   group is undecided. With that left out, it keeps its certificate.

The limits that the owner has already accepted are still as README.md gives them:

- An extra 9,000 kg from each of F1 and F2 loses the certificate, but not if booked to unlisted ids.
- With no audits, the suggested farms are the first three in the register, whichever those are.
- First inspections that copy the auditor's findings on the day turn 3 of 3 missed into 0 of 3.
- A U+200E in the register's "F4" costs M4 all 6,000 kg, with "F4: not in the register".
- The ledger prints the id `=1+1` as it's given.
- A lapse that's closed on 31 December serves none of a 90-day wait.

## 9 January 2027, at b01a44a, where the first review didn't look

**No bug found.** The code is the same as on 8 January, and that review's questions are still open.

### What I tried

- **The printed report.** On 2,000 random seasons, every line agreed with the JSON report.
- **Odd ids and dates.** The same seasons, with quotes, backslashes, braces, line breaks, control
  characters and other scripts in every id and name, gave the same JSON report and ledger under the
  new ids, and no printed row was split. Moving all the dates by centuries changed only the dates.
- **Doing what the report asks.** Moving the season's last day changed no verdict, standing or leaf.
  After a clean visit to each suggested farm, no group was undecided. Only implausible harvests and
  `fails_group` lapses were still listed, since no visit clears those.
- **The library, from another project.** README.md's example compiles and runs as written. A scheme,
  a season and a report each come back equal from JSON, even with a weight of 19 digits.
- **Options and values.** About 15 odd command lines, closed output, 45 odd ways to write a field or
  its value, and a million nested brackets. Each was read rightly or refused.
- **Other large shapes:** 300 criteria, 2,000 kinds, 10,000 inspectors with 100,000 farms audited, a
  million unregistered farms, and one farm with 40,000 visits or two million deliveries. None took
  over 4 s. A season padded to 4.4 GB was read rightly.

### For the owner to decide

Each of these follows the written rules, but could hurt someone. The cases start from the same scheme
and season as the first review's, and the numbers carry on from its list.

9. **An inspector's pass forgives a finding even if the auditor finds the lapse that same day.** A
   finds `river-buffer` at F4 on 4 May. On the 18th B passes the farm, and the auditor finds the lapse
   still there. The auditor passes it on 1 June, 28 days after A's finding. There's no span, and M4
   has all 6,000 kg, though B is charged with a miss. Without B's visit, M4 has 5,000. Should a pass
   that the auditor contradicts count?
10. **The cooperative can spread its misses so that nobody is unreliable.** Allow no unreliable
    inspectors. The auditor also visits F4, and finds `spray-records` at F1 and F2, so the group
    loses. If F2's inspection is by a listed `"A "`, with a space, it keeps all 30,000 kg. The report
    then has two rows that both read `A`, each with "isolated misses". It also keeps them if B passes
    F1 on 6 September, which takes that miss off A's record.
11. **The sample can be complete with no inspector's work checked.** With the three audits on
    2 January, before any inspection, the group keeps all 30,000 kg. A is "not checked by the
    auditor", and "No farm needs another visit". Should such audits count toward the sample?
12. **One member's farms can be the whole sample.** Let M1 own F1 to F3. With no audits, those are the
    three that the report suggests, and clean audits of them certify everyone. But one missed
    `spray-records` there, which only warns, loses the certificate at 1 of 1. Should the suggestions
    be spread among members?
13. **The register decides the limits, and no audit can dispute it.** Each of these turns a loss into
    a kept certificate:
    - F1 and F2 each deliver 8,000 kg more. List them at 0.9999 hectares, and both members are `good`,
      with 14,000 kg certified.
    - They each deliver 9,000 kg more. Add five inspected members of 0.0001 hectares who deliver
      nothing, and audit F4 to complete the sample. The count is then 2 of 10.
    - `banned-pesticide` is missed at both. List both under M1, and it's 1 of 2, with A reliable.
14. **The limit on harvests counts members, whatever the weight.** Two farms that are each 0.01 kg
    over their ceilings lose the certificate. One that's 898,500 kg over doesn't, and its member is
    only `warned`, with 7,500 kg certified.
15. **Leaf from a suspension can be booked after it.** A finds `banned-pesticide` at F4 on 4 May, and
    B passes it on 1 July, so M4 has 4,500 kg. With the three deliveries of that span dated 2 July, M4
    has all 6,000 and no warning. The ceiling is the whole season's, however few days are certified.
16. **An unreliable inspector can cancel a reliable one's pass.** With the audits of case 10, A finds
    `river-buffer` at F5 on 4 May, and B passes it on the 10th, so M5 has 6,000 kg. If A also lists it
    on the 10th, M5 is suspended, with 1,500. NOTES.md says so, but the ticket says that any visit
    forgives except an unreliable inspector's.

## What the owner decided

None of the questions above is still open. The ticket "Spread the sample among members, and stop
lapses slipping from view" changed the program for 1 (forgiven findings are listed), 9, 10 (the stray
space) and 12. The rest are settled as the program behaves, and README.md gives the limits that the
owner asked for.
