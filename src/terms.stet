// The terms that certification.stet's claims use, beside the rulebook's. None of this runs.
part of certification

// The verdict.

// On first coming to one of the member's farms, the auditor found a lapse that inspectors are meant
// to catch, and that none had recorded there by that day.
spec fn went_unnoticed(scheme: Scheme, season: Season, member: Member) -> Bool {
  any farm in member.farms {
    any audit in season.audits {
      audit.farm == farm.id
        and season.audits.all(other => other.farm != farm.id or other.date >= audit.date)
        and any lapse in audit.lapses {
          rulebook.can_be_missed(scheme, lapse)
            and not season.inspections.any(
              visit => visit.farm == farm.id
                and visit.date <= audit.date
                and visit.lapses.has(lapse)
            )
        }
    }
  }
}

// Those with a farm where the auditor found a lapse, no inspector went, or too much leaf came from.
spec fn members_at_fault(scheme: Scheme, season: Season) -> Int {
  season.members.count(member => is_at_fault(scheme, season, member))
}

spec fn is_at_fault(scheme: Scheme, season: Season, member: Member) -> Bool {
  any farm in member.farms {
    season.audits.any(audit => audit.farm == farm.id and not audit.lapses.is_empty())
      or not rulebook.is_inspected(season, farm)
      or rulebook.yield(scheme, season, farm) is :too_high
  }
}

// One of the counts is 1, and its percentage limit doesn't allow even that.
spec fn is_one_too_many(limits: Limits, tally: Tally) -> Bool {
  (tally.missed == 1 and tally.audited * limits.missed_percent.units < 10_000)
    or (tally.uninspected == 1 and tally.members * limits.uninspected_percent.units < 10_000)
    or (tally.overdelivering == 1 and tally.members * limits.overdelivering_percent.units < 10_000)
}

// Standings.

// Whatever the inspectors recorded, what the auditor found at the last visit to a farm is open. If
// it's worse than a warning, the member is suspended, and without `dated_leaf` has no certified
// leaf.
spec fn upholds_the_auditor(
  report: MemberReport,
  scheme: Scheme,
  audits: [Audit],
  member: Member,
) -> Bool {
  every i, farm in member.farms {
    every audit in audits {
      every criterion in scheme.criteria {
        if audit.farm == farm.id
            and audit.lapses.has(criterion.id)
            and audits.all(other => other.farm != farm.id or other.date <= audit.date) {
          i < report.farms.size
            and report.farms[i].open_lapses.any(
              lapse => lapse.criterion == criterion.id and lapse.found_by is :auditor
            )
            and (criterion.consequence is :warns
              or (report.standing is :suspended
                and (scheme.dated_leaf is not none or report.leaf.certified == 0)))
        }
      }
    }
  }
}

// Spans and forgiven findings.

// The spans have every day of the season that the audits alone would suspend the member for.
spec fn keep_the_auditors_days(
  spans: [Suspension],
  scheme: Scheme,
  season: Season,
  member: Member,
) -> Bool {
  every farm in member.farms {
    every criterion in scheme.criteria {
      every day: DayNumber {
        if criterion.consequence is not :warns
            and rulebook.is_in_season(season, day)
            and rulebook.is_in_audit_span(scheme, season.audits, farm, criterion, day) {
          suspensions.has_day(spans, member.id, day)
        }
      }
    }
  }
}

// The spans have each day from an inspector's finding of a lapse that's worse than a warning, if it
// lingered until the day before, and to the end of its grace.
spec fn cover_lingering_lapses(
  spans: [Suspension],
  scheme: Scheme,
  season: Season,
  member: Member,
) -> Bool {
  every farm in member.farms {
    every visit in season.inspections {
      every criterion in scheme.criteria {
        every day: DayNumber {
          found = epoch_day(visit.date)
          last = max(day - 1, found + criterion.grace_days)
          if criterion.consequence is not :warns
              and visit.farm == farm.id
              and visit.lapses.has(criterion.id)
              and found <= day
              and rulebook.is_in_season(season, day)
              and lingered(season, farm, criterion.id, found, last) {
            suspensions.has_day(spans, member.id, day)
          }
        }
      }
    }
  }
}

// On each day that anyone visited the farm, after `first` and up to `last`, the auditor found the
// lapse there.
spec fn lingered(season: Season, farm: Farm, lapse: Text, first: Int, last: Int) -> Bool {
  every audit in season.audits {
    if audit.farm == farm.id and first < epoch_day(audit.date) <= last {
      rulebook.auditor_found(season.audits, farm, lapse, epoch_day(audit.date))
    }
  }
    and every visit in season.inspections {
      if visit.farm == farm.id and first < epoch_day(visit.date) <= last {
        rulebook.auditor_found(season.audits, farm, lapse, epoch_day(visit.date))
      }
    }
}

// Each of the member's findings that's worse than a warning is either listed as forgiven, and has
// no day in its span, or else suspends the member on its own day.
spec fn account_for_findings(
  spans: [Suspension],
  listed: [ForgivenFinding],
  scheme: Scheme,
  season: Season,
  member: Member,
) -> Bool {
  every farm in member.farms {
    every criterion in scheme.criteria {
      every by: Visitor {
        every found: DayNumber {
          if criterion.consequence is not :warns
              and rulebook.is_finding(season, farm, criterion.id, by, found) {
            if forgiven.has_finding(listed, farm.id, criterion.id, by, found) {
              gives_no_span(scheme, season, farm, criterion, by, found)
            } else {
              suspensions.has_day(spans, member.id, found)
            }
          }
        }
      }
    }
  }
}

spec fn gives_no_span(
  scheme: Scheme,
  season: Season,
  farm: Farm,
  criterion: Criterion,
  by: Visitor,
  found: Int,
) -> Bool {
  not any day: DayNumber {
    rulebook.audits_leave_in_span(scheme, season.audits, farm, criterion, found, day)
      and (by is :auditor
        or rulebook.inspections_leave_in_span(scheme, season, farm, criterion, found, day))
  }
}

// Leaf.

// If the member has any certified leaf, the group keeps its certificate, their farms are verified,
// and it's no more than those could have grown. Without `dated_leaf`, they aren't suspended either.
spec fn is_earned(member: MemberReport, scheme: Scheme, group_verdict: Verdict) -> Bool {
  plausible = member.farms.sum(farm => farm.plausible.units)
  member.leaf.certified == 0
    or (group_verdict is :keeps
      and standing.are_capped(scheme, member.farms)
      and if scheme.dated_leaf is none {
        standing.are_in_order(member.farms) and member.leaf.certified.units == plausible
      } else {
        member.farms.all(farm => farm.is_verified) and member.leaf.certified.units <= plausible
      })
}

// The auditor has been to the farm, or an inspector whom the report doesn't call unreliable.
spec fn was_seen(farm: Farm, season: Season, reviews: [Review]) -> Bool {
  season.audits.any(audit => audit.farm == farm.id) or any visit in season.inspections {
    visit.farm == farm.id
      and reviews.all(review => review.inspector != visit.inspector or not review.is_unreliable)
  }
}

// By this date the auditor had found a lapse that's worse than a warning on one of the member's
// farms, and hadn't been back there before it. Nor did the auditor come within the lapse's grace,
// and find it put right.
spec fn awaits_the_auditor(scheme: Scheme, audits: [Audit], member: Member, date: Date) -> Bool {
  any farm in member.farms {
    any audit in audits {
      audit.farm == farm.id
        and audit.date <= date
        and not audits.any(other => other.farm == farm.id and audit.date < other.date < date)
        and any criterion in scheme.criteria {
          criterion.consequence is not :warns
            and audit.lapses.has(criterion.id)
            and not any other in audits {
              other.farm == farm.id
                and 0 < time.days_between(audit.date, other.date) <= criterion.grace_days
                and not other.lapses.has(criterion.id)
            }
        }
    }
  }
}

// Two schemes compared.

spec fn differ_only_in_dating(scheme: Scheme, other: Scheme) -> Bool {
  other == Scheme { ..scheme, criteria: other.criteria, dated_leaf: other.dated_leaf }
    and other.criteria.size == scheme.criteria.size
    and every i, criterion in other.criteria {
      criterion == Criterion {
        ..scheme.criteria[i],
        wait_days: criterion.wait_days,
        grace_days: criterion.grace_days,
      }
    }
}

// The schemes differ only in their graces, and none of `longer`'s is the shorter.
spec fn has_longer_graces(scheme: Scheme, longer: Scheme) -> Bool {
  longer == Scheme { ..scheme, criteria: longer.criteria }
    and longer.criteria.size == scheme.criteria.size
    and every i, criterion in longer.criteria {
      criterion == Criterion { ..scheme.criteria[i], grace_days: criterion.grace_days }
        and criterion.grace_days >= scheme.criteria[i].grace_days
    }
}
