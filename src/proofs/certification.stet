// Lemmas that lead from the rulebook to the claims of certification.stet about harm. `assess` and
// `ledger_rows` call the first five.
part of certification

proof fn tally_is_fair(tally: Tally, scheme: Scheme, season: Season) {
  require consistency.is_consistent(scheme, season), rulebook.is_tally(tally, scheme, season)

  spec at_fault = members_at_fault(scheme, season)

  claim (tally.fatal_lapse > 0) == lapses.any_fatal(scheme, season.audits, season.inspections)
  claim tally.missed >= season.members.count(member => went_unnoticed(scheme, season, member))
  claim tally.missed <= at_fault
    and tally.uninspected <= at_fault
    and tally.overdelivering <= at_fault
  claim tally.unreliable_inspectors == 0 or at_fault > 1

  fatal_lapse_is_counted(tally, scheme, season)
  unnoticed_lapses_are_counted(tally, scheme, season)
  prove every member in season.members {
    if rulebook.counts_as_missed(scheme, season, member) { is_at_fault(scheme, season, member) }
  }

  prove every inspector in season.inspectors {
    rulebook.members_missed(scheme, season, inspector) <= at_fault
  }
}

proof fn spans_are_fair(
  suspended: List<Suspension>?,
  findings: List<ForgivenFinding>?,
  scheme: Scheme,
  season: Season,
) {
  require consistency.is_consistent(scheme, season)
  require suspensions.are_all_true(suspended, scheme, season)
  require forgiven.are_all_true(findings, scheme, season)

  claim if suspended is some(spans) {
    every member in season.members { keep_the_auditors_days(spans, scheme, season, member) }
  }

  claim if suspended is some(spans) {
    every member in season.members { cover_lingering_lapses(spans, scheme, season, member) }
  }

  claim if suspended is some(spans) {
    findings is some(listed)
      and season.members.all(member => account_for_findings(spans, listed, scheme, season, member))
  }

  lingering_lapses_are_covered(suspended, scheme, season)
  if suspended is some(spans) and findings is some(listed) {
    prove every member in season.members {
      every farm in member.farms {
        every criterion in scheme.criteria {
          every by: Visitor {
            every found: DayNumber {
              if criterion.consequence is not :warns
                  and rulebook.is_finding(season, farm, criterion.id, by, found) {
                if forgiven.has_finding(listed, farm.id, criterion.id, by, found) {
                  gives_no_span(scheme, season, farm, criterion, by, found)
                } else {
                  suspensions.has_day(spans, member.id, found)
                }
              }
            }
          }
        }
      }
    } by {
      forgiven.is_listed_if_forgiven(listed, scheme, season, member, farm, criterion, by, found)
      span_unless_forgiven(scheme, season, farm, criterion, by, found)
    }
  }
}

proof fn members_are_fair(
  members: [MemberReport],
  reviews: [Review],
  scheme: Scheme,
  season: Season,
  group_verdict: Verdict,
) {
  require consistency.is_consistent(scheme, season),
    inspectors.are_all_true(reviews, scheme, season)
  require member_report.are_all_true(members, scheme, season, group_verdict)
  require every member in members {
    standing.are_capped(scheme, member.farms)
      and member.standing.may_sell_certified == standing.are_in_order(member.farms)
  }

  claim every i, member in members {
    upholds_the_auditor(member, scheme, season.audits, season.members[i])
      and (member.leaf.certified == 0
        or season.members[i].farms.all(farm => was_seen(farm, season, reviews)))
  } by {
    auditor_is_upheld(member, scheme, season, season.members[i], group_verdict)
    verified_farms_were_seen(scheme, season, reviews, season.members[i])
    days_make_the_season(scheme, season, season.members[i])
  }

  claim every i, member in members { is_earned(member, scheme, group_verdict) } by {
    leaf_is_earned(member, scheme, season, season.members[i], group_verdict)
  }

  claim group_verdict is :keeps or members.sum(member => member.leaf.certified.units) == 0
}

// Even without `dated_leaf`, each member's leaf is what the rules for a day's leaf add up to.
proof fn report_has_a_ledger(report: Report, scheme: Scheme, season: Season) {
  require assess(scheme, season) succeeds and report == assess(scheme, season)

  claim ledger.can_compile(
    report.members, report.outsiders, report.leaf, scheme, season, report.decision.verdict,
  )

  prove every i, member in report.members {
    ledger.can_total(member, scheme, season, season.members[i], report.decision.verdict)
  } by {
    days_make_the_season(scheme, season, season.members[i])
  }
}

proof fn suspended_days_are_uncertified(
  rows: [LedgerRow],
  scheme: Scheme,
  season: Season,
  group_verdict: Verdict,
) {
  require ledger.are_all_true(rows, scheme, season, group_verdict)

  claim every row in rows {
    every member in season.members {
      if row.member == member.id
          and (rulebook.is_suspended_on(scheme, season, member, epoch_day(row.date))
            or (scheme.dated_leaf is not none
              and awaits_the_auditor(scheme, season.audits, member, row.date))) {
        row.leaf.certified == 0
      }
    }
  } by {
    if not rulebook.is_suspended_on(scheme, season, member, epoch_day(row.date)) {
      waiting_member_is_suspended(scheme, season, member, row.date)
    }
  }
}

proof fn auditor_is_upheld(
  report: MemberReport,
  scheme: Scheme,
  season: Season,
  member: Member,
  group_verdict: Verdict,
) {
  require member_report.is_true_of(report, scheme, season, member, group_verdict)

  claim upholds_the_auditor(report, scheme, season.audits, member)

  prove every farm in member.farms {
    every audit in season.audits {
      every criterion in scheme.criteria {
        if audit.farm == farm.id
            and audit.lapses.has(criterion.id)
            and season.audits.all(other => other.farm != farm.id or other.date <= audit.date) {
          rulebook.finder(scheme, season, farm, criterion) is some(:auditor)
        }
      }
    }
  }
}

proof fn lingering_lapses_are_covered(spans: List<Suspension>?, scheme: Scheme, season: Season) {
  require suspensions.are_all_true(spans, scheme, season)

  claim if spans is some(listed) {
    every member in season.members { cover_lingering_lapses(listed, scheme, season, member) }
  }
}

proof fn span_unless_forgiven(
  scheme: Scheme,
  season: Season,
  farm: Farm,
  criterion: Criterion,
  by: Visitor,
  found: DayNumber,
) {
  require consistency.is_consistent(scheme, season), scheme.dated_leaf is not none
  require criterion.consequence is not :warns,
    rulebook.is_finding(season, farm, criterion.id, by, found)

  claim rulebook.is_in_season(season, found)
  claim if rulebook.is_forgiven(scheme, season, farm, criterion, by, found) {
    gives_no_span(scheme, season, farm, criterion, by, found)
  } else {
    rulebook.is_in_span(scheme, season, farm, criterion, found)
  }

  suspensions.clean_visits_close(scheme, season, farm, criterion.id, by)
}

proof fn verified_farms_were_seen(
  scheme: Scheme,
  season: Season,
  reviews: [Review],
  member: Member,
) {
  require every review in reviews {
    review.is_unreliable == rulebook.is_unreliable(scheme, season, review.inspector)
  }

  claim if rulebook.are_all_verified(scheme, season, member) {
    member.farms.all(farm => was_seen(farm, season, reviews))
  }
}

// The days of a range use up as much of the ceiling as the whole range does.
proof fn days_share_the_ceiling(
  scheme: Scheme,
  season: Season,
  member: Member,
  farm: Farm,
  start: Int,
  end: Int,
) {
  require start <= end

  spec certified =
    range_list(start, end).sum(day => rulebook.certified_on(scheme, season, member, farm, day))
  spec plausible = rulebook.plausible_before(scheme, season, farm, end)
    - rulebook.plausible_before(scheme, season, farm, start)

  claim certified <= plausible
  claim if not rulebook.are_all_verified(scheme, season, member) { certified == 0 }
  claim if scheme.dated_leaf is none {
    certified
      == if rulebook.standing_of(scheme, season, member) is :good | :warned { plausible } else { 0 }
  }

  decreases end - start

  if start < end {
    days_share_the_ceiling(scheme, season, member, farm, start, end - 1)
  }
}

// Without `dated_leaf`, the rules for a day's leaf come to the same as the rule for a season's.
proof fn days_make_the_season(scheme: Scheme, season: Season, member: Member) {
  require consistency.is_consistent(scheme, season)

  spec certified = rulebook.certified(scheme, season, member)
  spec plausible = member.farms.sum(farm => rulebook.plausible(scheme, season, farm))
  spec may_sell = rulebook.standing_of(scheme, season, member) is :good | :warned
  spec start = epoch_day(season.from)
  spec end = epoch_day(season.to) + 1

  claim certified <= plausible
  claim if not rulebook.are_all_verified(scheme, season, member) { certified == 0 }
  claim if scheme.dated_leaf is none {
    certified == if may_sell { plausible } else { 0 }
  }

  prove every farm in member.farms {
    rulebook.certified_at(scheme, season, member, farm) <= rulebook.plausible(scheme, season, farm)
      and (rulebook.are_all_verified(scheme, season, member)
        or rulebook.certified_at(scheme, season, member, farm) == 0)
      and if scheme.dated_leaf is none {
        rulebook.certified_at(scheme, season, member, farm)
          == if may_sell { rulebook.plausible(scheme, season, farm) } else { 0 }
      }
  } by {
    days_share_the_ceiling(scheme, season, member, farm, start, end)
    prove rulebook.delivered_before(season.deliveries, farm.id, start) == 0
  }
}

proof fn leaf_is_earned(
  report: MemberReport,
  scheme: Scheme,
  season: Season,
  member: Member,
  group_verdict: Verdict,
) {
  require consistency.is_consistent(scheme, season),
    member_report.is_true_of(report, scheme, season, member, group_verdict)
  require standing.are_capped(scheme, report.farms)
  require report.standing.may_sell_certified == standing.are_in_order(report.farms)

  claim is_earned(report, scheme, group_verdict)

  days_make_the_season(scheme, season, member)
  standing.leaf_is_own(report.farms, scheme, season, member)
}

proof fn fatal_lapse_is_counted(tally: Tally, scheme: Scheme, season: Season) {
  require consistency.is_consistent(scheme, season), rulebook.is_tally(tally, scheme, season)

  claim (tally.fatal_lapse > 0) == lapses.any_fatal(scheme, season.audits, season.inspections)

  prove lapses.any_fatal(scheme, season.audits, season.inspections) == season.members.any(
    member => member.farms.any(farm => rulebook.has_fatal_lapse(scheme, season, farm))
  )
}

// What makes a member count toward `missed_percent`, said without the scheme's time limit.
spec fn slipped_through(scheme: Scheme, season: Season, audit: Audit, lapse: Text) -> Bool {
  season.inspections.any(
    visit => rulebook.is_next_audit(season, visit, audit)
      and rulebook.is_overlooked(scheme, season, visit, lapse)
  ) or (rulebook.is_first_visit(season, audit) and rulebook.can_be_missed(scheme, lapse))
}

spec fn has_slip(scheme: Scheme, season: Season, farm: Farm) -> Bool {
  any audit in season.audits {
    audit.farm == farm.id
      and audit.lapses.any(lapse => slipped_through(scheme, season, audit, lapse))
  }
}

proof fn counts_if_slipped(scheme: Scheme, season: Season, member: Member) {
  require season.inspections.all(visit => season.inspectors.has(visit.inspector))

  claim rulebook.counts_as_missed(scheme, season, member)
    == member.farms.any(farm => has_slip(scheme, season, farm))
}

proof fn same_members_count(scheme: Scheme, other: Scheme, season: Season) {
  require scheme.criteria == other.criteria
  require season.inspections.all(visit => season.inspectors.has(visit.inspector))

  claim season.members.count(member => rulebook.counts_as_missed(scheme, season, member))
    == season.members.count(member => rulebook.counts_as_missed(other, season, member))

  prove every member in season.members {
    rulebook.counts_as_missed(scheme, season, member)
      == rulebook.counts_as_missed(other, season, member)
  } by {
    counts_if_slipped(scheme, season, member)
    counts_if_slipped(other, season, member)
  }
}

// The last inspection up to the first audit's day overlooked the lapse, if there was one at all.
proof fn unnoticed_lapse_slipped(scheme: Scheme, season: Season, audit: Audit, lapse: Text) {
  claim if rulebook.can_be_missed(scheme, lapse)
      and season.audits.all(other => other.farm != audit.farm or other.date >= audit.date)
      and not season.inspections.any(
        visit => visit.farm == audit.farm and visit.date <= audit.date and visit.lapses.has(lapse)
      ) {
    slipped_through(scheme, season, audit, lapse)
  }

  spec earlier =
    season.inspections.filter(visit => visit.farm == audit.farm and visit.date <= audit.date)
  if earlier.max_by(visit => visit.date) is some(last) {
    prove not season.inspections.any(
      other => other.farm == last.farm and last.date < other.date < audit.date
    )
  }
}

proof fn unnoticed_lapses_are_counted(tally: Tally, scheme: Scheme, season: Season) {
  require consistency.is_consistent(scheme, season), rulebook.is_tally(tally, scheme, season)

  claim tally.missed >= season.members.count(member => went_unnoticed(scheme, season, member))

  prove every audit in season.audits {
    every lapse in audit.lapses {
      if rulebook.can_be_missed(scheme, lapse)
          and season.audits.all(other => other.farm != audit.farm or other.date >= audit.date)
          and not season.inspections.any(
            visit => visit.farm == audit.farm
              and visit.date <= audit.date
              and visit.lapses.has(lapse)
          ) {
        slipped_through(scheme, season, audit, lapse)
      }
    }
  } by {
    unnoticed_lapse_slipped(scheme, season, audit, lapse)
  }

  prove every member in season.members {
    if went_unnoticed(scheme, season, member) { rulebook.counts_as_missed(scheme, season, member) }
  } by {
    counts_if_slipped(scheme, season, member)
  }
}

// A span starts no later than its finding, and only a later audit can end or forgive it.
proof fn waiting_member_is_suspended(scheme: Scheme, season: Season, member: Member, date: Date) {
  require scheme.dated_leaf is not none, awaits_the_auditor(scheme, season.audits, member, date)

  claim rulebook.is_suspended_on(scheme, season, member, epoch_day(date))
}

// Of a criterion, the rules for misses and standings read everything but its wait and its grace.
proof fn same_misses(scheme: Scheme, other: Scheme, season: Season) {
  require differ_only_in_dating(scheme, other)

  claim every member in season.members {
    rulebook.counts_as_missed(scheme, season, member)
      == rulebook.counts_as_missed(other, season, member)
  }

  claim every inspector: Text {
    rulebook.is_unreliable(scheme, season, inspector)
      == rulebook.is_unreliable(other, season, inspector)
  }

  prove every visit in season.inspections {
    rulebook.is_miss(scheme, season, visit) == rulebook.is_miss(other, season, visit)
  }

  prove every audit in season.audits {
    every lapse in audit.lapses {
      rulebook.is_unblamed(scheme, season, audit, lapse)
        == rulebook.is_unblamed(other, season, audit, lapse)
    }
  }
}

proof fn same_standings(scheme: Scheme, other: Scheme, season: Season) {
  require differ_only_in_dating(scheme, other)

  claim every member in season.members {
    rulebook.standing_of(scheme, season, member) == rulebook.standing_of(other, season, member)
  }

  same_misses(scheme, other, season)

  prove every farm: Farm {
    rulebook.has_serious_lapse(scheme, season, farm)
        == rulebook.has_serious_lapse(other, season, farm)
      and rulebook.has_open_lapse(scheme, season, farm)
        == rulebook.has_open_lapse(other, season, farm)
      and rulebook.is_verified(scheme, season, farm) == rulebook.is_verified(other, season, farm)
  }
}

proof fn same_tally(
  tally: Tally,
  other_tally: Tally,
  scheme: Scheme,
  other: Scheme,
  season: Season,
) {
  require differ_only_in_dating(scheme, other)
  require rulebook.is_tally(tally, scheme, season), rulebook.is_tally(other_tally, other, season)

  claim tally == other_tally

  same_misses(scheme, other, season)
  prove every farm: Farm {
    rulebook.has_fatal_lapse(scheme, season, farm) == rulebook.has_fatal_lapse(other, season, farm)
  }
}

// The same visits are clean under both schemes, and each forgives all that it did.
proof fn grace_adds_no_day(
  scheme: Scheme,
  longer: Scheme,
  season: Season,
  member: Member,
  day: Int,
) {
  require has_longer_graces(scheme, longer), scheme.dated_leaf is not none

  claim if rulebook.is_suspended_on(longer, season, member, day) {
    rulebook.is_suspended_on(scheme, season, member, day)
  }

  same_misses(scheme, longer, season)
  prove every farm in member.farms {
    every i, criterion in longer.criteria {
      if rulebook.is_in_span(longer, season, farm, criterion, day) {
        rulebook.is_in_span(scheme, season, farm, scheme.criteria[i], day)
      }
    }
  }
}

// A day's share of the ceiling doesn't depend on which other days are certified.
proof fn grace_adds_leaf(
  scheme: Scheme,
  longer: Scheme,
  season: Season,
  member: Member,
  farm: Farm,
  start: Int,
  end: Int,
) {
  require has_longer_graces(scheme, longer), scheme.dated_leaf is not none, start <= end

  claim range_list(start, end).sum(day => rulebook.certified_on(scheme, season, member, farm, day))
    <= range_list(start, end).sum(day => rulebook.certified_on(longer, season, member, farm, day))

  decreases end - start

  if start == end { return }
  grace_adds_leaf(scheme, longer, season, member, farm, start, end - 1)
  same_misses(scheme, longer, season)
  grace_adds_no_day(scheme, longer, season, member, end - 1)
  prove rulebook.are_all_verified(scheme, season, member)
    == rulebook.are_all_verified(longer, season, member)
}

proof fn grace_adds_to_member(scheme: Scheme, longer: Scheme, season: Season, member: Member) {
  require has_longer_graces(scheme, longer), scheme.dated_leaf is not none

  spec start = epoch_day(season.from)
  spec end = epoch_day(season.to) + 1

  claim rulebook.certified(scheme, season, member) <= rulebook.certified(longer, season, member)

  prove every farm in member.farms {
    rulebook.certified_at(scheme, season, member, farm)
      <= rulebook.certified_at(longer, season, member, farm)
  } by {
    grace_adds_leaf(scheme, longer, season, member, farm, start, end)
  }
}
