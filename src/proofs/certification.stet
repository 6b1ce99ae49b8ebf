// Lemmas that lead from the rulebook to the claims of `assess` about harm.
part of certification

proof fn auditor_is_upheld(
  report: MemberReport,
  scheme: Scheme,
  season: Season,
  member: Member,
  group_verdict: Verdict,
) {
  require is_true_of(report, scheme, season, member, group_verdict)

  claim upholds_the_auditor(report, scheme, season.audits, member)

  prove every farm in member.farms {
    every audit in season.audits {
      every criterion in scheme.criteria {
        if audit.farm == farm.id
            and audit.lapses.has(criterion.id)
            and season.audits.all(other => other.farm != farm.id or other.date <= audit.date) {
          rulebook.finder(scheme, season, farm, criterion) is some(:auditor)
        }
      }
    }
  }
}

proof fn verified_farms_were_seen(
  scheme: Scheme,
  season: Season,
  reviews: [Review],
  member: Member,
) {
  require every review in reviews {
    review.is_unreliable == rulebook.is_unreliable(scheme, season, review.inspector)
  }

  claim if rulebook.standing_of(scheme, season, member) is :good | :warned {
    member.farms.all(farm => was_seen(farm, season, reviews))
  }
}

proof fn fatal_lapse_is_counted(tally: Tally, scheme: Scheme, season: Season) {
  require consistency.is_consistent(scheme, season), rulebook.is_tally(tally, scheme, season)

  claim (tally.fatal_lapse > 0) == lapses.any_fatal(scheme, season.audits, season.inspections)

  prove lapses.any_fatal(scheme, season.audits, season.inspections) == season.members.any(
    member => member.farms.any(farm => rulebook.has_fatal_lapse(scheme, season, farm))
  )
}

proof fn only_faults_are_counted(tally: Tally, scheme: Scheme, season: Season) {
  require rulebook.is_tally(tally, scheme, season)

  spec at_fault = members_at_fault(scheme, season)

  claim tally.missed <= at_fault
    and tally.uninspected <= at_fault
    and tally.overdelivering <= at_fault
  claim tally.unreliable_inspectors == 0 or at_fault > 1

  prove every member in season.members {
    if rulebook.counts_as_missed(scheme, season, member) { is_at_fault(scheme, season, member) }
  }

  prove every inspector in season.inspectors {
    rulebook.members_missed(scheme, season, inspector) <= at_fault
  }
}

// What makes a member count toward `missed_percent`, said without the scheme's time limit.
spec fn slipped_through(scheme: Scheme, season: Season, audit: Audit, lapse: Text) -> Bool {
  season.inspections.any(
    visit => rulebook.is_next_audit(season, visit, audit)
      and rulebook.is_overlooked(scheme, season, visit, lapse)
  ) or (rulebook.is_first_visit(season, audit) and rulebook.can_be_missed(scheme, lapse))
}

spec fn has_slip(scheme: Scheme, season: Season, farm: Farm) -> Bool {
  any audit in season.audits {
    audit.farm == farm.id
      and audit.lapses.any(lapse => slipped_through(scheme, season, audit, lapse))
  }
}

proof fn counts_if_slipped(scheme: Scheme, season: Season, member: Member) {
  require season.inspections.all(visit => season.inspectors.has(visit.inspector))

  claim rulebook.counts_as_missed(scheme, season, member)
    == member.farms.any(farm => has_slip(scheme, season, farm))
}

proof fn same_members_count(scheme: Scheme, other: Scheme, season: Season) {
  require scheme.criteria == other.criteria
  require season.inspections.all(visit => season.inspectors.has(visit.inspector))

  claim season.members.count(member => rulebook.counts_as_missed(scheme, season, member))
    == season.members.count(member => rulebook.counts_as_missed(other, season, member))

  prove every member in season.members {
    rulebook.counts_as_missed(scheme, season, member)
      == rulebook.counts_as_missed(other, season, member)
  } by {
    counts_if_slipped(scheme, season, member)
    counts_if_slipped(other, season, member)
  }
}

// The last inspection up to the first audit's day overlooked the lapse, if there was one at all.
proof fn unnoticed_lapse_slipped(scheme: Scheme, season: Season, audit: Audit, lapse: Text) {
  claim if rulebook.can_be_missed(scheme, lapse)
      and season.audits.all(other => other.farm != audit.farm or other.date >= audit.date)
      and not season.inspections.any(
        visit => visit.farm == audit.farm and visit.date <= audit.date and visit.lapses.has(lapse)
      ) {
    slipped_through(scheme, season, audit, lapse)
  }

  spec earlier =
    season.inspections.filter(visit => visit.farm == audit.farm and visit.date <= audit.date)
  if earlier.max_by(visit => visit.date) is some(last) {
    prove not season.inspections.any(
      other => other.farm == last.farm and last.date < other.date < audit.date
    )
  }
}

proof fn unnoticed_lapses_are_counted(tally: Tally, scheme: Scheme, season: Season) {
  require consistency.is_consistent(scheme, season), rulebook.is_tally(tally, scheme, season)

  claim tally.missed >= season.members.count(member => went_unnoticed(scheme, season, member))

  prove every audit in season.audits {
    every lapse in audit.lapses {
      if rulebook.can_be_missed(scheme, lapse)
          and season.audits.all(other => other.farm != audit.farm or other.date >= audit.date)
          and not season.inspections.any(
            visit => visit.farm == audit.farm
              and visit.date <= audit.date
              and visit.lapses.has(lapse)
          ) {
        slipped_through(scheme, season, audit, lapse)
      }
    }
  } by {
    unnoticed_lapse_slipped(scheme, season, audit, lapse)
  }

  prove every member in season.members {
    if went_unnoticed(scheme, season, member) { rulebook.counts_as_missed(scheme, season, member) }
  } by {
    counts_if_slipped(scheme, season, member)
  }
}
