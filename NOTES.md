# Notes

## Open questions
SPEC.md is a short brief, so these were decided here. The scheme's owner should confirm them.

- **Is the group failed by a lapse that it caught itself?** Yes, if the criterion says
  `fails_group`, and even if a later visit finds it put right. A scheme that wants to reward
  self-policing should use `suspends`.
- **What does an implausible harvest cost?** Only the leaf above the farm's ceiling is uncertified.
  The member is warned, and the farm is visited again.
- **What does a short sample cost?** The verdict is `undecided`, since the sample is the auditor's
  work and not the group's. No leaf is certified until it is complete.
- **Is leaf from before a lapse certified?** No. A standing covers the whole season, so a suspended
  member has no certified leaf, and one whose lapse was closed has it all back.

## Rules that must always hold
1. A farm visited twice counts once toward the required sample.
2. One member's lapse fails the group only when the supplied rules say so.
3. Certified and uncertified leaf add up exactly to the kilograms delivered.
4. The group never keeps its certificate on a sample that leaves out a required kind of farm.
5. No leaf is certified for a group without its certificate, for a member who is suspended or
   unverified, or beyond what a farm could have grown.
6. An inspector is never called unreliable because of one member.
7. The cooperative can't clear a lapse that the auditor found.
