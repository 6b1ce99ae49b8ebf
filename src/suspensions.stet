// Works out the days on which each member is suspended, under a scheme with `dated_leaf`.

part proofs/suspensions

import json { Json }
import time { Date, DayNumber, epoch_day }
import ./consistency
import ./dossiers { Dossier, FarmDossier }
import ./lapses
import ./rulebook
import ../scheme { Criterion, Days, Id, Scheme }
import ../season { Audit, Farm, Member, Season }

// Both ends are included. The lapses are in the scheme's order.
pub data Suspension { member: Id, from: Date, to: Date, lapses: List<Id> }

pub Suspension is Json

data Span { from: DayNumber, to: DayNumber, lapses: List<Id> }

// How far a finding's span can reach, where no clean visit limits it.
data Reach { first_day: DayNumber, last_day: DayNumber, look_back_days: Days }

pub spec fn has_day(spans: [Suspension], member: Id, day: Int) -> Bool {
  spans.any(span => span.member == member and epoch_day(span.from) <= day <= epoch_day(span.to))
}

// The member's spans have just those days of the season on which the records suspend them.
pub spec fn are_true_of(
  spans: [Suspension],
  scheme: Scheme,
  season: Season,
  member: Member,
) -> Bool {
  every day: DayNumber {
    has_day(spans, member.id, day)
      == (rulebook.is_in_season(season, day)
        and rulebook.is_suspended_on(scheme, season, member, day))
  }
}

pub spec fn are_all_true(spans: List<Suspension>?, scheme: Scheme, season: Season) -> Bool {
  (spans is none) == (scheme.dated_leaf is none)
    and if spans is some(all) {
      every member in season.members { are_true_of(all, scheme, season, member) }
    }
}

// In the register's order, and each member's by date. It's none without `dated_leaf`.
pub fn find_all(
  scheme: Scheme,
  season: Season,
  members: [Dossier],
  unreliable: Set<Text>,
) -> List<Suspension>? {
  claim if consistency.is_consistent(scheme, season)
      and dossiers.are_dossiers_of(members, season)
      and lapses.are_the_unreliable(unreliable, scheme, season) {
    are_all_true(result, scheme, season)
  }

  reach = Reach {
    first_day: season.from.day_number(),
    last_day: season.to.day_number(),
    look_back_days: try scheme.dated_leaf?.look_back_days,
  }

  prove if consistency.is_consistent(scheme, season)
      and lapses.are_the_unreliable(unreliable, scheme, season) {
    can_date(reach, scheme, season, unreliable)
  }

  spans = members.flat_map(member => find_for_member(scheme, reach, member, unreliable))

  prove if members.all_distinct(member => member.id) {
    every member in members {
      every span in spans {
        if span.member == member.id { find_for_member(scheme, reach, member, unreliable).has(span) }
      }
    }
  }

  prove if members.all_distinct(member => member.id) {
    every member in members {
      every day: DayNumber {
        has_day(spans, member.id, day)
          == has_day(find_for_member(scheme, reach, member, unreliable), member.id, day)
      }
    }
  }

  spans
}

fn find_for_member(
  scheme: Scheme,
  reach: Reach,
  member: Dossier,
  unreliable: Set<Text>,
) -> List<Suspension> {
  claim every span in result { span.member == member.id }
  claim every season: Season {
    every record: Member {
      if can_date(reach, scheme, season, unreliable)
          and dossiers.is_dossier_of(member, record, season) {
        are_true_of(result, scheme, season, record)
      }
    }
  }

  spans = member.farms.flat_map(farm => {
    scheme.criteria.flat_map(criterion => find_for_farm(reach, farm, criterion, unreliable))
  })

  joined = join(spans)
  listed = joined.map(span => Suspension {
    member: member.id,
    from: Date.from_day_number(span.from),
    to: Date.from_day_number(span.to),
    lapses: scheme.criteria.map(criterion => criterion.id).filter(id => span.lapses.has(id)),
  })

  prove every i, span in listed {
    epoch_day(span.from) == joined[i].from and epoch_day(span.to) == joined[i].to
  }

  prove every day: DayNumber {
    covers(spans, day) == member.farms.any(
      farm => scheme.criteria.any(
        criterion => covers(find_for_farm(reach, farm, criterion, unreliable), day)
      )
    )
  }

  listed
}

// Returns a span for each finding of this lapse on the farm that isn't forgiven.
fn find_for_farm(
  reach: Reach,
  farm: FarmDossier,
  criterion: Criterion,
  unreliable: Set<Text>,
) -> List<Span> {
  claim every scheme: Scheme {
    every season: Season {
      every day: DayNumber {
        if can_date(reach, scheme, season, unreliable) and dossiers.is_filed(farm, season) {
          covers(result, day)
            == (rulebook.is_in_season(season, day)
              and rulebook.is_in_span(scheme, season, farm.farm, criterion, day))
        }
      }
    }
  }

  if criterion.consequence is :warns { return [] }
  audits = audit_days(farm, criterion.id)
  inspections = inspection_days(farm, criterion.id, unreliable)
  spans = spans_of(reach, criterion, audits, inspections)
  prove every scheme: Scheme {
    every season: Season {
      every day: DayNumber {
        if can_date(reach, scheme, season, unreliable) and dossiers.is_filed(farm, season) {
          covers(spans, day)
            == (rulebook.is_in_season(season, day)
              and rulebook.is_in_span(scheme, season, farm.farm, criterion, day))
        }
      }
    }
  } by {
    findings_reach(
      reach, scheme, season, unreliable, farm.farm, criterion, audits, inspections, day,
    )
  }

  spans
}

// The days on which one side found a lapse on a farm, and those on which it found the farm free of
// it. Its visits on the same day are read together.
pub data VisitDays { found: List<DayNumber>, clean: List<DayNumber> }

fn audit_findings(farm: FarmDossier, lapse: Id) -> List<DayNumber> {
  claim every day: DayNumber {
    result.has(day)
      == farm.audits.any(audit => epoch_day(audit.date) == day and audit.lapses.has(lapse))
  }

  claim every season: Season {
    every day: DayNumber {
      if dossiers.is_filed(farm, season) {
        result.has(day) == rulebook.auditor_found(season.audits, farm.farm, lapse, day)
      }
    }
  }

  farm.audits.filter(audit => audit.lapses.has(lapse)).map(audit => audit.date.day_number())
}

pub fn audit_days(farm: FarmDossier, lapse: Id) -> VisitDays {
  claim every season: Season {
    if dossiers.is_filed(farm, season) { are_audit_days(result, season.audits, farm.farm, lapse) }
  }

  found = audit_findings(farm, lapse)
  clean = farm.audits.map(audit => audit.date.day_number()).filter(day => not found.has(day))
  prove every day: DayNumber {
    clean.has(day)
      == (not found.has(day) and farm.audits.any(audit => epoch_day(audit.date) == day))
  }

  prove every audit in farm.audits {
    (if audit.lapses.has(lapse) { found.has(epoch_day(audit.date)) })
      and (found.has(epoch_day(audit.date)) or clean.has(epoch_day(audit.date)))
  }

  VisitDays { found, clean }
}

// An unreliable inspector's findings count, but their clean visits don't. Nor does anyone's on a
// day when the auditor found the lapse.
pub fn inspection_days(farm: FarmDossier, lapse: Id, unreliable: Set<Text>) -> VisitDays {
  claim every scheme: Scheme {
    every season: Season {
      if dossiers.is_filed(farm, season) and lapses.are_the_unreliable(unreliable, scheme, season) {
        are_inspection_days(result, scheme, season, farm.farm, lapse)
      }
    }
  }

  found =
    farm.inspections.filter(visit => visit.lapses.has(lapse)).map(visit => visit.date.day_number())
  contradicted = audit_findings(farm, lapse)
  clean = farm.inspections
    .filter(visit => not unreliable.has(visit.inspector))
    .map(visit => visit.date.day_number())
    .filter(day => not found.has(day) and not contradicted.has(day))
  prove every day: DayNumber {
    found.has(day)
      == farm.inspections.any(visit => epoch_day(visit.date) == day and visit.lapses.has(lapse))
  }

  prove every day: DayNumber {
    clean.has(day)
      == (not found.has(day)
        and not contradicted.has(day)
        and farm.inspections.any(
          visit => epoch_day(visit.date) == day and not unreliable.has(visit.inspector)
        ))
  }

  prove every visit in farm.inspections {
    (if visit.lapses.has(lapse) { found.has(epoch_day(visit.date)) })
      and (unreliable.has(visit.inspector)
        or found.has(epoch_day(visit.date))
        or contradicted.has(epoch_day(visit.date))
        or clean.has(epoch_day(visit.date)))
  }

  prove every season: Season {
    every day: DayNumber {
      if dossiers.is_filed(farm, season) {
        found.has(day) == season.inspections.any(
          visit => visit.farm == farm.farm.id
            and epoch_day(visit.date) == day
            and visit.lapses.has(lapse)
        )
      }
    }
  }

  prove every scheme: Scheme {
    every season: Season {
      if dossiers.is_filed(farm, season) and lapses.are_the_unreliable(unreliable, scheme, season) {
        every visit in season.inspections {
          rulebook.is_clean_inspection(scheme, season, farm.farm, lapse, visit)
            == (farm.inspections.has(visit)
              and not unreliable.has(visit.inspector)
              and not found.has(epoch_day(visit.date))
              and not contradicted.has(epoch_day(visit.date)))
        }
      }
    }
  }

  VisitDays { found, clean }
}

// Only the auditor closes or forgives the auditor's findings.
fn spans_of(
  reach: Reach,
  criterion: Criterion,
  audits: VisitDays,
  inspections: VisitDays,
) -> List<Span> {
  claim if reach.has_visits(audits) and reach.has_visits(inspections) {
    every day: DayNumber {
      covers(result, day)
        == (reach.first_day <= day <= reach.last_day
          and any_reaches(reach, criterion, audits, inspections, day))
    }
  }

  clean_visits = audits.clean + inspections.clean
  audits.found.filter_map(found => span_of(reach, criterion, found, audits.clean, audits.clean))
    + inspections.found.filter_map(
      found => span_of(reach, criterion, found, audits.clean, clean_visits)
    )
}

// `closers` are the days of the clean visits that could close this finding, if they came later.
// There's no span if one closes it within the grace.
fn span_of(
  reach: Reach,
  criterion: Criterion,
  found: DayNumber,
  clean_audits: [DayNumber],
  closers: [DayNumber],
) -> Span? {
  claim if reach.has_all([found]) and reach.has_all(clean_audits) and reach.has_all(closers) {
    every day: DayNumber {
      (result is some(span) and span.from <= day <= span.to)
        == (reach.first_day <= day <= reach.last_day
          and reaches(reach, criterion, found, clean_audits, closers, day))
    }
  }

  closing = first_closer(found, closers)
  if closing is some(closed) and is_within_grace(criterion, found, closed) { return none }

  last_clean = clean_audits.filter(day => day < found).max()
  earliest = if last_clean is some(day) { day + 1 } else { reach.first_day }
  from = found - min(reach.look_back_days, found - earliest)

  to = match closing {
    some(closed) if criterion.consequence is not :fails_group =>
      closed + min(criterion.wait_days, reach.last_day - closed)
    else => reach.last_day
  }

  Span { from, to, lapses: [criterion.id] }
}

pub fn first_closer(found: DayNumber, closers: [DayNumber]) -> DayNumber? {
  closers.filter(day => day > found).min()
}

pub fn is_within_grace(criterion: Criterion, found: DayNumber, closed: DayNumber) -> Bool {
  closed - found <= criterion.grace_days
}

// Joins the spans that overlap or have no day between them, and returns them by date.
fn join(spans: [Span]) -> List<Span> {
  claim every day: DayNumber { covers(result, day) == covers(spans, day) }
  claim every i in 1..result.size { result[i - 1].to + 1 < result[i].from }

  by_start = spans.sorted_by(span => span.from)
  var joined = List<Span>()
  for i, span in by_start {
    invariant every day: DayNumber { covers(joined, day) == covers(by_start[..i], day) }
    invariant every done in joined { by_start[i..].all(later => done.from <= later.from) }

    if edit joined.last() is some(last) and span.from <= last.to + 1 {
      last.to = max(last.to, span.to)
      for lapse in span.lapses { last.lapses.push_unique(lapse) }
    } else {
      joined.push(span)
    }
  }

  joined
}
