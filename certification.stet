// The library's entry point. `assess` takes a scheme and a season, and returns the whole report.
// `ledger_rows` takes the same, and returns the report's leaf by farm and day.
//
// Each begins with what it promises, as claims, and ends with the few lines that do the work. After
// them come three promises about changing the scheme, and then the types that a caller meets.
// src/terms.stet and src/rulebook.stet define most of the words that the claims use.

pub module

part src/terms, src/proofs/certification

import json { Json }
import time { Date, DayNumber, epoch_day }
import ./scheme { Criterion, Id, Limits, Scheme }
import ./season { Audit, Farm, Member, Season }
import ./src/consistency
import ./src/daily_leaf
import ./src/dossiers
import ./src/forgiven
import ./src/harvest
import ./src/inspectors
import ./src/lapses
import ./src/leaf
import ./src/ledger
import ./src/member_report
import ./src/revisits
import ./src/rota { Rota }
import ./src/rulebook
import ./src/sample
import ./src/standing
import ./src/suspensions
import ./src/unblamed
import ./src/verdict

// Members and inspectors are in the season's order.
pub data Report {
  decision: Decision,
  sample: Sample,
  inspectors: List<Review>,
  unblamed_audits: List<UnblamedAudit> = [],  // The default lets an older JSON report be read.
  leaf: Leaf,
  outsiders: List<Outsider>,
  members: List<MemberReport>,
  suspensions: List<Suspension>? = none,    // It's none unless the scheme has `dated_leaf`.
  forgiven: List<ForgivenFinding>? = none,  // So is this.
  revisits: List<Revisit>,
}

pub Report is Json

// Decides the group's verdict, each member's standing and leaf, and the farms to visit again.
pub fn assess(scheme: Scheme, season: Season) -> Report fails Problem {
  // 1. Refusals

  // Only records that don't fit together are refused.
  claim succeeds == consistency.is_consistent(scheme, season)

  // 2. The sample and the verdict

  // The sample counts farms and not visits, and the group never passes on one that's short.
  claim if succeeds {
    result.sample.overall.audited == sample.audited_count(season.farms(), season.audits)
      and result.sample.is_complete() == sample.satisfies(scheme, season.farms(), season.audits)
      and (result.decision.verdict is :keeps)
        == (result.sample.is_complete() and result.decision.verdict is not :loses)
  }

  // The group loses its certificate exactly when one of the supplied rules says so.
  claim if succeeds {
    (result.decision.verdict is :loses)
      == verdict.breaks_a_rule(scheme.limits, result.decision.tally, result.sample.is_complete())
  }

  // The counts that those rules are applied to are the records' own.
  claim if succeeds { rulebook.is_tally(result.decision.tally, scheme, season) }

  // A lapse is fatal exactly if a visit found it, and its criterion says that it fails the group.
  // The group then loses, whoever found it and whatever came afterward.
  claim if succeeds {
    (result.decision.tally.fatal_lapse > 0)
      == lapses.any_fatal(scheme, season.audits, season.inspections)
  }

  claim if succeeds and lapses.any_fatal(scheme, season.audits, season.inspections) {
    result.decision.verdict is :loses and result.leaf.certified == 0
  }

  // However the cooperative times its inspections, the lapses that it didn't notice count against
  // it.
  claim if succeeds {
    result.decision.tally.missed
      >= season.members.count(member => went_unnoticed(scheme, season, member))
  }

  // If just one member is at fault, and no lapse is fatal, the group only loses under a limit so
  // strict that one member is over it.
  claim if succeeds and result.decision.verdict is :loses {
    lapses.any_fatal(scheme, season.audits, season.inspections)
      or members_at_fault(scheme, season) > 1
      or (members_at_fault(scheme, season) == 1
        and is_one_too_many(scheme.limits, result.decision.tally))
  }

  // 3. Inspectors

  // An inspector is unreliable exactly when the records show as many members missed as the scheme
  // says.
  claim if succeeds { inspectors.are_all_true(result.inspectors, scheme, season) }

  // One member is never enough to make an inspector unreliable.
  claim if succeeds {
    every review in result.inspectors {
      if review.is_unreliable { inspectors.has_repeats(review) }
    }
  }

  // 4. Standings

  // Each member's standing and leaf are what the records of their own farms show.
  claim if succeeds {
    member_report.are_all_true(result.members, scheme, season, result.decision.verdict)
  }

  // The cooperative can't clear a lapse that the auditor found.
  claim if succeeds {
    every i, member in result.members {
      upholds_the_auditor(member, scheme, season.audits, season.members[i])
    }
  }

  // 5. Spans and forgiven findings

  // With `dated_leaf`, the spans have just the days on which the records suspend each member.
  claim if succeeds { suspensions.are_all_true(result.suspensions, scheme, season) }

  // With `dated_leaf`, just the findings that the records forgive are listed as forgiven.
  claim if succeeds { forgiven.are_all_true(result.forgiven, scheme, season) }

  // Every finding that's worse than a warning either gives a span or is listed, and never both.
  claim if succeeds and result.suspensions is some(spans) {
    result.forgiven is some(listed)
      and season.members.all(member => account_for_findings(spans, listed, scheme, season, member))
  }

  // No inspection can shorten a span that comes from the auditor's finding.
  claim if succeeds and result.suspensions is some(listed) {
    every member in season.members { keep_the_auditors_days(listed, scheme, season, member) }
  }

  // No inspection closes or forgives a lapse on a day when the auditor found it at that farm.
  claim if succeeds and result.suspensions is some(listed) {
    every member in season.members { cover_lingering_lapses(listed, scheme, season, member) }
  }

  // 6. Leaf

  // Certified and uncertified leaf add up exactly to the kilograms delivered.
  claim if succeeds {
    leaf.adds_up(result.leaf)
      and result.leaf.delivered.units == season.deliveries.sum(delivery => delivery.kg.units)
      and every member in result.members { leaf.adds_up(member.leaf) }
  }

  // The leaf that's no member's is listed under the farms that delivered it.
  claim if succeeds {
    dossiers.are_weighed(result.outsiders, season)
      and result.leaf.delivered.units
        == result.members.sum(member => member.leaf.delivered.units)
          + result.outsiders.sum(outsider => outsider.delivered.units)
  }

  // All the certified leaf is some member's, and that member had earned it.
  claim if succeeds {
    result.leaf.certified.units == result.members.sum(member => member.leaf.certified.units)
      and every member in result.members { is_earned(member, scheme, result.decision.verdict) }
  }

  // No leaf is certified for a member with a farm that nobody who can be trusted has seen.
  claim if succeeds {
    every i, member in result.members {
      member.leaf.certified == 0
        or season.members[i].farms.all(farm => was_seen(farm, season, result.inspectors))
    }
  }

  // The work

  consistency.check(scheme, season)
  files = dossiers.compile(season)

  reviews = inspectors.review_all(scheme, season.inspectors, files.members)
  unreliable = inspectors.unreliable_ids(reviews)
  findings = files.members.map(member => standing.examine(scheme, member, unreliable))

  coverage = sample.measure(scheme, season.farms(), season.audits)
  unblamed_audits = unblamed.find_all(scheme, files.members)
  tally = verdict.count(findings, reviews, unblamed_audits)
  decision = verdict.decide(scheme.limits, tally, coverage.is_complete())

  spans = suspensions.find_all(scheme, season, files.members, unreliable)
  forgiven_findings = forgiven.find_all(scheme, files.members, unreliable)
  members = member_report.list_all(findings, decision.verdict, spans, season.deliveries)

  proof tally_is_fair(tally, scheme, season)
  proof spans_are_fair(spans, forgiven_findings, scheme, season)
  proof members_are_fair(members, reviews, scheme, season, decision.verdict)
  prove members.sum(member => member.leaf.delivered.units)
    == files.members.sum(member => dossiers.delivered_by(member))

  Report {
    decision,
    sample: coverage,
    inspectors: reviews,
    unblamed_audits,
    leaf: leaf.of_group(members.map(member => member.leaf), files.outsiders),
    outsiders: files.outsiders,
    members,
    suspensions: spans,
    forgiven: forgiven_findings,
    revisits: revisits.plan(scheme, findings, coverage, Rota(season.inspectors, files.members)),
  }
}

// Returns a row for each farm and day with any delivery, by date and then in the register's order.
// A day's unregistered farms come last.
pub fn ledger_rows(scheme: Scheme, season: Season) -> List<LedgerRow> fails Problem {
  claim succeeds == consistency.is_consistent(scheme, season)

  // The three weights add up exactly to the report's, for the group and for each member.
  claim if succeeds {
    ledger.add_up_for_all(result, assess(scheme, season).leaf, assess(scheme, season).members)
  }

  // A member's rows have the weights that the records give for the farm and the day.
  claim if succeeds {
    ledger.are_all_true(result, scheme, season, assess(scheme, season).decision.verdict)
  }

  // No leaf is certified from a day on which its member was suspended.
  claim if succeeds {
    every row in result {
      every member in season.members {
        if row.member == member.id
            and rulebook.is_suspended_on(scheme, season, member, epoch_day(row.date)) {
          row.leaf.certified == 0
        }
      }
    }
  }

  // Nor, whatever the inspectors recorded, from the auditor's finding until the auditor's return,
  // unless the auditor forgives it.
  claim if succeeds and scheme.dated_leaf is not none {
    every row in result {
      every member in season.members {
        if row.member == member.id and awaits_the_auditor(scheme, season.audits, member, row.date) {
          row.leaf.certified == 0
        }
      }
    }
  }

  report = assess(scheme, season)
  rows = ledger.compile(
    report.members, report.outsiders, report.decision.verdict, report.suspensions,
    season.deliveries,
  )

  proof report_has_a_ledger(report, scheme, season)
  proof suspended_days_are_uncertified(rows, scheme, season, report.decision.verdict)

  rows
}

// `compare_within_days` can spare an inspector, but never changes how many members count toward
// `missed_percent`. Nor does anything else in a scheme but its criteria.
pub proof fn missed_count_ignores_time_limit(scheme: Scheme, other: Scheme, season: Season) {
  require scheme.criteria == other.criteria

  claim if assess(scheme, season) succeeds and assess(other, season) succeeds {
    assess(scheme, season).decision.tally.missed == assess(other, season).decision.tally.missed
  }

  if consistency.is_consistent(scheme, season) { same_members_count(scheme, other, season) }
}

// `dated_leaf`, the waits and the graces never change the verdict or a standing.
pub proof fn dating_changes_no_verdict(scheme: Scheme, other: Scheme, season: Season) {
  require differ_only_in_dating(scheme, other)

  claim if assess(scheme, season) succeeds and assess(other, season) succeeds {
    assess(scheme, season).decision.verdict == assess(other, season).decision.verdict
      and every i, member in assess(scheme, season).members {
        member.standing == assess(other, season).members[i].standing
      }
  }

  same_standings(scheme, other, season)
  if assess(scheme, season) succeeds and assess(other, season) succeeds {
    same_tally(
      assess(scheme, season).decision.tally,
      assess(other, season).decision.tally,
      scheme,
      other,
      season,
    )
  }
}

// A longer grace never leaves a member with less certified leaf.
pub proof fn longer_grace_costs_no_leaf(scheme: Scheme, longer: Scheme, season: Season) {
  require has_longer_graces(scheme, longer)

  claim if assess(scheme, season) succeeds and assess(longer, season) succeeds {
    every i, member in assess(scheme, season).members {
      member.leaf.certified <= assess(longer, season).members[i].leaf.certified
    }
  }

  dating_changes_no_verdict(scheme, longer, season)
  prove every member in season.members {
    if scheme.dated_leaf is not none {
      rulebook.certified(scheme, season, member) <= rulebook.certified(longer, season, member)
    }
  } by {
    if scheme.dated_leaf is not none { grace_adds_to_member(scheme, longer, season, member) }
  }
}

// The modules in src/ are private, because they take it that the records have been checked. These
// are their types that a caller meets in a Problem, a Report or the ledger.
pub type Problem = consistency.Problem
pub type ProblemReason = consistency.Reason
pub type Outsider = dossiers.Outsider
pub type ForgivenFinding = forgiven.ForgivenFinding
pub type Yield = harvest.Yield
pub type Comparison = inspectors.Comparison
pub type Review = inspectors.Review
pub type Lapse = lapses.Lapse
pub type Visitor = lapses.Visitor
pub type Leaf = leaf.Leaf
pub type LedgerRow = daily_leaf.Row
pub type LedgerReason = daily_leaf.Reason
pub type MemberReport = member_report.MemberReport
pub type Revisit = revisits.Revisit
pub type RevisitReason = revisits.Reason
pub type Coverage = sample.Coverage
pub type KindCoverage = sample.KindCoverage
pub type Sample = sample.Sample
pub type FarmFindings = standing.FarmFindings
pub type Standing = standing.Standing
pub type Suspension = suspensions.Suspension
pub type UnblamedAudit = unblamed.UnblamedAudit
pub type Decision = verdict.Decision
pub type Ground = verdict.Ground
pub type Tally = verdict.Tally
pub type Verdict = verdict.Verdict
