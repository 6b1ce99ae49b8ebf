// The library's entry point: `assess` takes a scheme and a season, and returns the whole report.
// `ledger_rows` takes the same, and returns the report's leaf by farm and day.

pub module

part src/proofs/certification

import json { Json }
import time { Date, DayNumber, epoch_day }
import ./scheme { Criterion, Id, Limits, Scheme }
import ./season { Audit, Farm, Member, Season }
import ./src/consistency
import ./src/daily_leaf { Book }
import ./src/dossiers
import ./src/forgiven
import ./src/harvest
import ./src/inspectors
import ./src/lapses
import ./src/leaf
import ./src/ledger
import ./src/member_report
import ./src/revisits
import ./src/rota { Rota }
import ./src/rulebook
import ./src/sample
import ./src/standing
import ./src/suspensions
import ./src/unblamed
import ./src/verdict

// The modules in src/ are private, because they take it that the records have been checked. These
// are their types that a caller meets in a Problem, a Report or the ledger.
pub type Problem = consistency.Problem
pub type ProblemReason = consistency.Reason
pub type Outsider = dossiers.Outsider
pub type ForgivenFinding = forgiven.ForgivenFinding
pub type Yield = harvest.Yield
pub type Comparison = inspectors.Comparison
pub type Review = inspectors.Review
pub type Lapse = lapses.Lapse
pub type Visitor = lapses.Visitor
pub type Leaf = leaf.Leaf
pub type LedgerRow = daily_leaf.Row
pub type LedgerReason = daily_leaf.Reason
pub type MemberReport = member_report.MemberReport
pub type Revisit = revisits.Revisit
pub type RevisitReason = revisits.Reason
pub type Coverage = sample.Coverage
pub type KindCoverage = sample.KindCoverage
pub type Sample = sample.Sample
pub type FarmFindings = standing.FarmFindings
pub type Standing = standing.Standing
pub type Suspension = suspensions.Suspension
pub type UnblamedAudit = unblamed.UnblamedAudit
pub type Decision = verdict.Decision
pub type Ground = verdict.Ground
pub type Tally = verdict.Tally
pub type Verdict = verdict.Verdict

// Members and inspectors are in the season's order.
pub data Report {
  decision: Decision,
  sample: Sample,
  inspectors: List<Review>,
  unblamed_audits: List<UnblamedAudit> = [],  // The default lets an older JSON report be read.
  leaf: Leaf,
  outsiders: List<Outsider>,
  members: List<MemberReport>,
  suspensions: List<Suspension>? = none,    // It's none unless the scheme has `dated_leaf`.
  forgiven: List<ForgivenFinding>? = none,  // So is this.
  revisits: List<Revisit>,
}

pub Report is Json

spec fn is_earned(member: MemberReport, scheme: Scheme, group_verdict: Verdict) -> Bool {
  plausible = member.farms.sum(farm => farm.plausible.units)
  member.leaf.certified == 0
    or (group_verdict is :keeps
      and standing.are_capped(scheme, member.farms)
      and if scheme.dated_leaf is none {
        standing.are_in_order(member.farms) and member.leaf.certified.units == plausible
      } else {
        member.farms.all(farm => farm.is_verified) and member.leaf.certified.units <= plausible
      })
}

// Whatever the inspectors recorded, what the auditor found at the last visit to a farm is open. If
// it's worse than a warning, the member is suspended, and without `dated_leaf` has no certified
// leaf.
spec fn upholds_the_auditor(
  report: MemberReport,
  scheme: Scheme,
  audits: [Audit],
  member: Member,
) -> Bool {
  every i, farm in member.farms {
    every audit in audits {
      every criterion in scheme.criteria {
        if audit.farm == farm.id
            and audit.lapses.has(criterion.id)
            and audits.all(other => other.farm != farm.id or other.date <= audit.date) {
          i < report.farms.size
            and report.farms[i].open_lapses.any(
              lapse => lapse.criterion == criterion.id and lapse.found_by is :auditor
            )
            and (criterion.consequence is :warns
              or (report.standing is :suspended
                and (scheme.dated_leaf is not none or report.leaf.certified == 0)))
        }
      }
    }
  }
}

// The spans have every day of the season that the audits alone would suspend the member for.
spec fn keep_the_auditors_days(
  spans: [Suspension],
  scheme: Scheme,
  season: Season,
  member: Member,
) -> Bool {
  every farm in member.farms {
    every criterion in scheme.criteria {
      every day: DayNumber {
        if criterion.consequence is not :warns
            and rulebook.is_in_season(season, day)
            and rulebook.is_in_audit_span(scheme, season.audits, farm, criterion, day) {
          suspensions.has_day(spans, member.id, day)
        }
      }
    }
  }
}

// On each day that anyone visited the farm, after `first` and up to `last`, the auditor found the
// lapse there.
spec fn lingered(season: Season, farm: Farm, lapse: Text, first: Int, last: Int) -> Bool {
  every audit in season.audits {
    if audit.farm == farm.id and first < epoch_day(audit.date) <= last {
      rulebook.auditor_found(season.audits, farm, lapse, epoch_day(audit.date))
    }
  }
    and every visit in season.inspections {
      if visit.farm == farm.id and first < epoch_day(visit.date) <= last {
        rulebook.auditor_found(season.audits, farm, lapse, epoch_day(visit.date))
      }
    }
}

// The spans have each day from an inspector's finding of a lapse that's worse than a warning, if it
// lingered until the day before, and to the end of its grace.
spec fn cover_lingering_lapses(
  spans: [Suspension],
  scheme: Scheme,
  season: Season,
  member: Member,
) -> Bool {
  every farm in member.farms {
    every visit in season.inspections {
      every criterion in scheme.criteria {
        every day: DayNumber {
          found = epoch_day(visit.date)
          last = max(day - 1, found + criterion.grace_days)
          if criterion.consequence is not :warns
              and visit.farm == farm.id
              and visit.lapses.has(criterion.id)
              and found <= day
              and rulebook.is_in_season(season, day)
              and lingered(season, farm, criterion.id, found, last) {
            suspensions.has_day(spans, member.id, day)
          }
        }
      }
    }
  }
}

// Each of the member's findings that's worse than a warning is either listed as forgiven, and has
// no day in its span, or else suspends the member on its own day.
spec fn account_for_findings(
  spans: [Suspension],
  listed: [ForgivenFinding],
  scheme: Scheme,
  season: Season,
  member: Member,
) -> Bool {
  every farm in member.farms {
    every criterion in scheme.criteria {
      every by: Visitor {
        every found: DayNumber {
          if criterion.consequence is not :warns
              and rulebook.is_finding(season, farm, criterion.id, by, found) {
            if forgiven.has_finding(listed, farm.id, criterion.id, by, found) {
              gives_no_span(scheme, season, farm, criterion, by, found)
            } else {
              suspensions.has_day(spans, member.id, found)
            }
          }
        }
      }
    }
  }
}

spec fn gives_no_span(
  scheme: Scheme,
  season: Season,
  farm: Farm,
  criterion: Criterion,
  by: Visitor,
  found: Int,
) -> Bool {
  not any day: DayNumber {
    rulebook.audits_leave_in_span(scheme, season.audits, farm, criterion, found, day)
      and (by is :auditor
        or rulebook.inspections_leave_in_span(scheme, season, farm, criterion, found, day))
  }
}

// The auditor has been to the farm, or an inspector whom the report doesn't call unreliable.
spec fn was_seen(farm: Farm, season: Season, reviews: [Review]) -> Bool {
  season.audits.any(audit => audit.farm == farm.id) or any visit in season.inspections {
    visit.farm == farm.id
      and reviews.all(review => review.inspector != visit.inspector or not review.is_unreliable)
  }
}

// Those with a farm where the auditor found a lapse, no inspector went, or too much leaf came from.
spec fn members_at_fault(scheme: Scheme, season: Season) -> Int {
  season.members.count(member => is_at_fault(scheme, season, member))
}

spec fn is_at_fault(scheme: Scheme, season: Season, member: Member) -> Bool {
  any farm in member.farms {
    season.audits.any(audit => audit.farm == farm.id and not audit.lapses.is_empty())
      or not rulebook.is_inspected(season, farm)
      or rulebook.yield(scheme, season, farm) is :too_high
  }
}

// On first coming to one of the member's farms, the auditor found a lapse that inspectors are meant
// to catch, and that none had recorded there by that day.
spec fn went_unnoticed(scheme: Scheme, season: Season, member: Member) -> Bool {
  any farm in member.farms {
    any audit in season.audits {
      audit.farm == farm.id
        and season.audits.all(other => other.farm != farm.id or other.date >= audit.date)
        and any lapse in audit.lapses {
          rulebook.can_be_missed(scheme, lapse)
            and not season.inspections.any(
              visit => visit.farm == farm.id
                and visit.date <= audit.date
                and visit.lapses.has(lapse)
            )
        }
    }
  }
}

spec fn is_one_too_many(limits: Limits, tally: Tally) -> Bool {
  (tally.missed == 1 and tally.audited * limits.missed_percent.units < 10_000)
    or (tally.uninspected == 1 and tally.members * limits.uninspected_percent.units < 10_000)
    or (tally.overdelivering == 1 and tally.members * limits.overdelivering_percent.units < 10_000)
}

pub fn assess(scheme: Scheme, season: Season) -> Report fails Problem {
  // Only records that don't fit together are refused.
  claim succeeds == consistency.is_consistent(scheme, season)

  // Certified and uncertified leaf add up exactly to the kilograms delivered.
  claim if succeeds {
    leaf.adds_up(result.leaf)
      and result.leaf.delivered.units == season.deliveries.sum(delivery => delivery.kg.units)
      and every member in result.members { leaf.adds_up(member.leaf) }
  }

  // The leaf that's no member's is listed under the farms that delivered it.
  claim if succeeds {
    dossiers.are_weighed(result.outsiders, season)
      and result.leaf.delivered.units
        == result.members.sum(member => member.leaf.delivered.units)
          + result.outsiders.sum(outsider => outsider.delivered.units)
  }

  // The sample counts farms and not visits, and the group never passes on one that's short.
  claim if succeeds {
    result.sample.overall.audited == sample.audited_count(season.farms(), season.audits)
      and result.sample.is_complete() == sample.satisfies(scheme, season.farms(), season.audits)
      and (result.decision.verdict is :keeps)
        == (result.sample.is_complete() and result.decision.verdict is not :loses)
  }

  // The group loses its certificate exactly when one of the supplied rules says so.
  claim if succeeds {
    (result.decision.verdict is :loses)
      == verdict.breaks_a_rule(scheme.limits, result.decision.tally, result.sample.is_complete())
  }

  // The counts that those rules are applied to are the records' own.
  claim if succeeds { rulebook.is_tally(result.decision.tally, scheme, season) }

  // However the cooperative times its inspections, the lapses that it didn't notice count against
  // it.
  claim if succeeds {
    result.decision.tally.missed
      >= season.members.count(member => went_unnoticed(scheme, season, member))
  }

  // If just one member is at fault, and no lapse is fatal, the group only loses under a limit so
  // strict that one member is over it.
  claim if succeeds and result.decision.verdict is :loses {
    lapses.any_fatal(scheme, season.audits, season.inspections)
      or members_at_fault(scheme, season) > 1
      or (members_at_fault(scheme, season) == 1
        and is_one_too_many(scheme.limits, result.decision.tally))
  }

  // A lapse is fatal exactly if a visit found it, and its criterion says that it fails the group.
  // The group then loses, whoever found it and whatever came afterward.
  claim if succeeds {
    (result.decision.tally.fatal_lapse > 0)
      == lapses.any_fatal(scheme, season.audits, season.inspections)
  }

  claim if succeeds and lapses.any_fatal(scheme, season.audits, season.inspections) {
    result.decision.verdict is :loses and result.leaf.certified == 0
  }

  // All the certified leaf is some member's, and that member had earned it.
  claim if succeeds {
    result.leaf.certified.units == result.members.sum(member => member.leaf.certified.units)
      and every member in result.members { is_earned(member, scheme, result.decision.verdict) }
  }

  // Each member's standing and leaf are what the records of their own farms show.
  claim if succeeds {
    member_report.are_all_true(result.members, scheme, season, result.decision.verdict)
  }

  // The cooperative can't clear a lapse that the auditor found.
  claim if succeeds {
    every i, member in result.members {
      upholds_the_auditor(member, scheme, season.audits, season.members[i])
    }
  }

  // With `dated_leaf`, the spans have just the days on which the records suspend each member.
  claim if succeeds { suspensions.are_all_true(result.suspensions, scheme, season) }

  // No inspection can shorten a span that comes from the auditor's finding.
  claim if succeeds and result.suspensions is some(listed) {
    every member in season.members { keep_the_auditors_days(listed, scheme, season, member) }
  }

  // No inspection closes or forgives a lapse on a day when the auditor found it at that farm.
  claim if succeeds and result.suspensions is some(listed) {
    every member in season.members { cover_lingering_lapses(listed, scheme, season, member) }
  }

  // With `dated_leaf`, just the findings that the records forgive are listed as forgiven.
  claim if succeeds { forgiven.are_all_true(result.forgiven, scheme, season) }

  // Every finding that's worse than a warning either gives a span or is listed, and never both.
  claim if succeeds and result.suspensions is some(spans) {
    result.forgiven is some(listed)
      and season.members.all(member => account_for_findings(spans, listed, scheme, season, member))
  }

  // No leaf is certified for a member with a farm that nobody who can be trusted has seen.
  claim if succeeds {
    every i, member in result.members {
      member.leaf.certified == 0
        or season.members[i].farms.all(farm => was_seen(farm, season, result.inspectors))
    }
  }

  // An inspector is unreliable exactly when the records show as many members missed as the scheme
  // says.
  claim if succeeds { inspectors.are_all_true(result.inspectors, scheme, season) }

  // One member is never enough to make an inspector unreliable.
  claim if succeeds {
    every review in result.inspectors {
      if review.is_unreliable { inspectors.has_repeats(review) }
    }
  }

  consistency.check(scheme, season)
  files = dossiers.compile(season)
  reviews = inspectors.review_all(scheme, season.inspectors, files.members)
  unreliable =
    Set<Text>.of(reviews.filter(review => review.is_unreliable).map(review => review.inspector))
  prove lapses.are_the_unreliable(unreliable, scheme, season)
  findings = files.members.map(member => standing.examine(scheme, member, unreliable))
  prove standing.are_all_true(findings, scheme, season)

  coverage = sample.measure(scheme, season.farms(), season.audits)
  unblamed_audits = unblamed.find_all(scheme, files.members)
  tally = verdict.count(findings, reviews, unblamed_audits)
  decision = verdict.decide(scheme.limits, tally, coverage.is_complete())
  proof fatal_lapse_is_counted(decision.tally, scheme, season)
  proof only_faults_are_counted(decision.tally, scheme, season)
  proof unnoticed_lapses_are_counted(decision.tally, scheme, season)
  spans = suspensions.find_all(scheme, season, files.members, unreliable)
  proof auditors_days_are_kept(spans, scheme, season)
  proof lingering_lapses_are_covered(spans, scheme, season)
  forgiven_findings = forgiven.find_all(scheme, files.members, unreliable)
  proof findings_are_accounted_for(spans, forgiven_findings, scheme, season)
  members = member_report.list_all(findings, decision.verdict, spans, season.deliveries)
  prove every i, member in members {
    upholds_the_auditor(member, scheme, season.audits, season.members[i])
      and (member.leaf.certified == 0
        or season.members[i].farms.all(farm => was_seen(farm, season, reviews)))
  } by {
    auditor_is_upheld(member, scheme, season, season.members[i], decision.verdict)
    verified_farms_were_seen(scheme, season, reviews, season.members[i])
    days_make_the_season(scheme, season, season.members[i])
  }

  prove every i, member in members { is_earned(member, scheme, decision.verdict) } by {
    leaf_is_earned(member, scheme, season, season.members[i], decision.verdict)
  }

  prove members.sum(member => member.leaf.delivered.units)
    == files.members.sum(member => dossiers.delivered_by(member))
  prove decision.verdict is :keeps or members.sum(member => member.leaf.certified.units) == 0
  Report {
    decision,
    sample: coverage,
    inspectors: reviews,
    unblamed_audits,
    leaf: leaf.of_group(members.map(member => member.leaf), files.outsiders),
    outsiders: files.outsiders,
    members,
    suspensions: spans,
    forgiven: forgiven_findings,
    revisits: revisits.plan(scheme, findings, coverage, Rota(season.inspectors, files.members)),
  }
}

// By this date the auditor had found a lapse that's worse than a warning on one of the member's
// farms, and hadn't been back there before it. Nor did the auditor come within the lapse's grace,
// and find it put right.
spec fn awaits_the_auditor(scheme: Scheme, audits: [Audit], member: Member, date: Date) -> Bool {
  any farm in member.farms {
    any audit in audits {
      audit.farm == farm.id
        and audit.date <= date
        and not audits.any(other => other.farm == farm.id and audit.date < other.date < date)
        and any criterion in scheme.criteria {
          criterion.consequence is not :warns
            and audit.lapses.has(criterion.id)
            and not any other in audits {
              other.farm == farm.id
                and 0 < time.days_between(audit.date, other.date) <= criterion.grace_days
                and not other.lapses.has(criterion.id)
            }
        }
    }
  }
}

// Returns a row for each farm and day with any delivery, by date and then in the register's order.
// A day's unregistered farms come last.
pub fn ledger_rows(scheme: Scheme, season: Season) -> List<LedgerRow> fails Problem {
  claim succeeds == consistency.is_consistent(scheme, season)

  // The three weights add up exactly to the report's, for the group and for each member.
  claim if succeeds {
    ledger.add_up_for_all(result, assess(scheme, season).leaf, assess(scheme, season).members)
  }

  // A member's rows have the weights that the records give for the farm and the day.
  claim if succeeds {
    ledger.are_all_true(result, scheme, season, assess(scheme, season).decision.verdict)
  }

  // No leaf is certified from a day on which its member was suspended.
  claim if succeeds {
    every row in result {
      every member in season.members {
        if row.member == member.id
            and rulebook.is_suspended_on(scheme, season, member, epoch_day(row.date)) {
          row.leaf.certified == 0
        }
      }
    }
  }

  // Nor, whatever the inspectors recorded, from the auditor's finding until the auditor's return,
  // unless the auditor forgives it.
  claim if succeeds and scheme.dated_leaf is not none {
    every row in result {
      every member in season.members {
        if row.member == member.id and awaits_the_auditor(scheme, season.audits, member, row.date) {
          row.leaf.certified == 0
        }
      }
    }
  }

  report = assess(scheme, season)
  prove every i, member in report.members {
    ledger.can_total(member, scheme, season, season.members[i], report.decision.verdict)
  } by {
    days_make_the_season(scheme, season, season.members[i])
  }

  book = Book(report.decision.verdict, report.suspensions, season.deliveries)
  rows = ledger.compile(book, report.members, report.outsiders)
  prove ledger.can_compile(
    report.members, report.outsiders, report.leaf, scheme, season, report.decision.verdict,
  )
  proof suspended_days_are_uncertified(rows, scheme, season, report.decision.verdict)
  rows
}

// `compare_within_days` can spare an inspector, but never changes how many members count toward
// `missed_percent`. Nor does anything else in a scheme but its criteria.
pub proof fn missed_count_ignores_time_limit(scheme: Scheme, other: Scheme, season: Season) {
  require scheme.criteria == other.criteria

  claim if assess(scheme, season) succeeds and assess(other, season) succeeds {
    assess(scheme, season).decision.tally.missed == assess(other, season).decision.tally.missed
  }

  if consistency.is_consistent(scheme, season) { same_members_count(scheme, other, season) }
}

spec fn differ_only_in_dating(scheme: Scheme, other: Scheme) -> Bool {
  other == Scheme { ..scheme, criteria: other.criteria, dated_leaf: other.dated_leaf }
    and other.criteria.size == scheme.criteria.size
    and every i, criterion in other.criteria {
      criterion == Criterion {
        ..scheme.criteria[i],
        wait_days: criterion.wait_days,
        grace_days: criterion.grace_days,
      }
    }
}

// `dated_leaf`, the waits and the graces never change the verdict or a standing.
pub proof fn dating_changes_no_verdict(scheme: Scheme, other: Scheme, season: Season) {
  require differ_only_in_dating(scheme, other)

  claim if assess(scheme, season) succeeds and assess(other, season) succeeds {
    assess(scheme, season).decision.verdict == assess(other, season).decision.verdict
      and every i, member in assess(scheme, season).members {
        member.standing == assess(other, season).members[i].standing
      }
  }

  same_standings(scheme, other, season)
  if assess(scheme, season) succeeds and assess(other, season) succeeds {
    same_tally(
      assess(scheme, season).decision.tally,
      assess(other, season).decision.tally,
      scheme,
      other,
      season,
    )
  }
}

// The schemes differ only in their graces, and none of `longer`'s is the shorter.
spec fn has_longer_graces(scheme: Scheme, longer: Scheme) -> Bool {
  longer == Scheme { ..scheme, criteria: longer.criteria }
    and longer.criteria.size == scheme.criteria.size
    and every i, criterion in longer.criteria {
      criterion == Criterion { ..scheme.criteria[i], grace_days: criterion.grace_days }
        and criterion.grace_days >= scheme.criteria[i].grace_days
    }
}

// A longer grace never leaves a member with less certified leaf.
pub proof fn longer_grace_costs_no_leaf(scheme: Scheme, longer: Scheme, season: Season) {
  require has_longer_graces(scheme, longer)

  claim if assess(scheme, season) succeeds and assess(longer, season) succeeds {
    every i, member in assess(scheme, season).members {
      member.leaf.certified <= assess(longer, season).members[i].leaf.certified
    }
  }

  dating_changes_no_verdict(scheme, longer, season)
  prove every member in season.members {
    if scheme.dated_leaf is not none {
      rulebook.certified(scheme, season, member) <= rulebook.certified(longer, season, member)
    }
  } by {
    if scheme.dated_leaf is not none { grace_adds_to_member(scheme, longer, season, member) }
  }
}
