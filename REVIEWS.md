# Reviews

## 8 January 2027, at 6241083, after `grace_days`

**No bug found.**

### What I tried

- 6,000 random seasons through the built command, against a separate model of README.md and NOTES.md.
  They agreed on the verdict, grounds, sample, misses, unblamed audits, standings, spans, farms to
  visit again and every ledger row. The seasons had many visits on one day, a leap day, the years 1
  and 9999, and graces, waits and look-backs from 0 to the largest allowed. Shuffling the visits and
  deliveries, and repeating visits, changed nothing.
- About 80 odd inputs: exponents, huge weights, bad dates, nulls, repeated fields, control characters
  in names, a byte-order mark, other encodings, and files that were empty, cut short, doubled or
  swapped. Also a link, a pipe and a full disk. Each was read rightly or refused, with no panic.
- 200,000 members with four million deliveries, 2,000 inspectors, one member with 50,000 farms, and
  800 farms inspected daily. The slowest run was the largest ledger, at 4.7 s and 1.3 GB.

### For the owner to decide

Each of these follows the written rules, but could hurt someone. The cases start from the scheme and
season of the ticket for `grace_days`: five members who deliver 6,000 kg each, A's inspections on
4 May, audits of F1 to F3 on 7 September, a 30-day look-back, and 14 days' grace on `river-buffer`.

1. **With a grace, an inspector can avoid a miss by listing the lapse everywhere, at no cost.** The
   auditor finds `river-buffer` at all three farms, so the group loses and A is unreliable. Now let A
   also list it at all five farms on 6 September, and pass them all on the 8th. The group keeps its
   certificate with 0 of 3 missed, A is reliable, and the unaudited M4 and M5 each have all 6,000 kg.
   With no grace the group still keeps it, but those two lose 500 kg each and their spans are listed.
   Should the report list forgiven findings, so that an auditor can see this?
2. **A lapse at a second audit isn't missed unless an inspection came between the two.** The auditor
   returns to F1 to F3 on 8 September, and finds `banned-pesticide` at each. The three are suspended,
   but the group keeps its certificate with 0 of 3 missed. Three lapses found a day earlier lose it.
3. **Only the auditor forgives the auditor's finding,** which is the open question in NOTES.md. The
   auditor finds `river-buffer` at F1 on 7 September, B passes it on the 10th, and the auditor does on
   20 October. M1 has 4,500 kg, where the ticket read literally gives 6,000. If the auditor never
   returns, M1 has 3,500.
4. **A grace ends with the season.** A finds `river-buffer` at F4 on 28 December, and B passes it on
   3 January. That visit is refused, and without it M4 is suspended and loses 500 kg. Moving the
   season's last day to 3 January gives it back.
5. **One more clean audit can undo a loss.** With lapses missed at F1 and F2 the group loses, at 2 of
   3. After a clean audit of F4 it keeps its certificate, at 2 of 4.
6. **A group that reports a `fails_group` lapse itself loses everything.** A finds `child-labour` at
   the unaudited F4, and B finds it gone the next day. No leaf is certified, where silence would have
   kept all 30,000 kg.
7. **A delivery that's entered twice is certified twice,** up to the ceiling and with no warning.
   Repeating M1's first gives 6,500 kg.
8. **The cooperative's register decides which kinds are sampled.** With F5 listed as `riverside` the
   group is undecided. With that left out, it keeps its certificate.

The limits that the owner has already accepted are still as README.md gives them:

- An extra 9,000 kg from each of F1 and F2 loses the certificate, but not if booked to unlisted ids.
- With no audits, the suggested farms are the first three in the register, whichever those are.
- First inspections that copy the auditor's findings on the day turn 3 of 3 missed into 0 of 3.
- A U+200E in the register's "F4" costs M4 all 6,000 kg, with "F4: not in the register".
- The ledger prints the id `=1+1` as it's given.
- A lapse that's closed on 31 December serves none of a 90-day wait.
