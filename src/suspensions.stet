// Works out the days on which each member is suspended, under a scheme with `dated_leaf`.

part proofs/suspensions

import json { Json }
import time { Date, DayNumber, epoch_day }
import ./consistency
import ./dossiers { Dossier, FarmDossier }
import ./fates { Finding }
import ./lapses { Visitor }
import ./rulebook
import ../scheme { Criterion, Days, Id, Scheme }
import ../season { Farm, Member, Season }

// Both ends are included. The lapses are in the scheme's order.
pub data Suspension { member: Id, from: Date, to: Date, lapses: List<Id> }

pub Suspension is Json

data Span { from: DayNumber, to: DayNumber, lapses: List<Id> }

// How far a finding's span can reach, where no clean visit limits it.
data Reach { first_day: DayNumber, last_day: DayNumber, look_back_days: Days }

pub spec fn has_day(spans: [Suspension], member: Id, day: Int) -> Bool {
  spans.any(span => span.member == member and epoch_day(span.from) <= day <= epoch_day(span.to))
}

// The member's spans have just those days of the season on which the records suspend them.
pub spec fn are_true_of(
  spans: [Suspension],
  scheme: Scheme,
  season: Season,
  member: Member,
) -> Bool {
  every day: DayNumber {
    has_day(spans, member.id, day)
      == (rulebook.is_in_season(season, day)
        and rulebook.is_suspended_on(scheme, season, member, day))
  }
}

pub spec fn are_all_true(spans: List<Suspension>?, scheme: Scheme, season: Season) -> Bool {
  (spans is none) == (scheme.dated_leaf is none)
    and if spans is some(all) {
      every member in season.members { are_true_of(all, scheme, season, member) }
    }
}

// In the register's order, and each member's by date. It's none without `dated_leaf`.
pub fn find_all(
  scheme: Scheme,
  season: Season,
  members: [Dossier],
  unreliable: Set<Text>,
) -> List<Suspension>? {
  claim if consistency.is_consistent(scheme, season)
      and dossiers.are_dossiers_of(members, season)
      and lapses.are_the_unreliable(unreliable, scheme, season) {
    are_all_true(result, scheme, season)
  }

  reach = Reach {
    first_day: season.from.day_number(),
    last_day: season.to.day_number(),
    look_back_days: try scheme.dated_leaf?.look_back_days,
  }

  prove if consistency.is_consistent(scheme, season)
      and lapses.are_the_unreliable(unreliable, scheme, season) {
    can_date(reach, scheme, season, unreliable)
  }

  spans = members.flat_map(member => find_for_member(scheme, reach, member, unreliable))

  prove if members.all_distinct(member => member.id) {
    every member in members {
      every span in spans {
        if span.member == member.id { find_for_member(scheme, reach, member, unreliable).has(span) }
      }
    }
  }

  prove if members.all_distinct(member => member.id) {
    every member in members {
      every day: DayNumber {
        has_day(spans, member.id, day)
          == has_day(find_for_member(scheme, reach, member, unreliable), member.id, day)
      }
    }
  }

  spans
}

fn find_for_member(
  scheme: Scheme,
  reach: Reach,
  member: Dossier,
  unreliable: Set<Text>,
) -> List<Suspension> {
  claim every span in result { span.member == member.id }
  claim every season: Season {
    every record: Member {
      if can_date(reach, scheme, season, unreliable)
          and dossiers.is_dossier_of(member, record, season) {
        are_true_of(result, scheme, season, record)
      }
    }
  }

  spans = member.farms.flat_map(farm => {
    scheme.criteria.flat_map(criterion => find_for_farm(reach, farm, criterion, unreliable))
  })

  joined = join(spans)
  listed = joined.map(span => Suspension {
    member: member.id,
    from: Date.from_day_number(span.from),
    to: Date.from_day_number(span.to),
    lapses: scheme.criteria.map(criterion => criterion.id).filter(id => span.lapses.has(id)),
  })

  prove every i, span in listed {
    epoch_day(span.from) == joined[i].from and epoch_day(span.to) == joined[i].to
  }

  prove every day: DayNumber {
    covers(spans, day) == member.farms.any(
      farm => scheme.criteria.any(
        criterion => covers(find_for_farm(reach, farm, criterion, unreliable), day)
      )
    )
  }

  listed
}

// Returns a span for each finding of this lapse on the farm that isn't forgiven.
fn find_for_farm(
  reach: Reach,
  farm: FarmDossier,
  criterion: Criterion,
  unreliable: Set<Text>,
) -> List<Span> {
  claim every scheme: Scheme {
    every season: Season {
      every day: DayNumber {
        if can_date(reach, scheme, season, unreliable) and dossiers.is_filed(farm, season) {
          covers(result, day)
            == (rulebook.is_in_season(season, day)
              and rulebook.is_in_span(scheme, season, farm.farm, criterion, day))
        }
      }
    }
  }

  if criterion.consequence is :warns { return [] }
  history = fates.history_of(farm, criterion, unreliable) else return []
  prove every scheme: Scheme {
    every season: Season {
      every day: DayNumber {
        if can_date(reach, scheme, season, unreliable) and dossiers.is_filed(farm, season) {
          rulebook.is_in_span(scheme, season, farm.farm, criterion, day) == history.findings.any(
            finding => reaches(scheme, season, farm.farm, criterion, finding.by, finding.day, day)
          )
        }
      }
    }
  } by {
    findings_reach(history.findings, scheme, season, farm.farm, criterion, day)
  }

  history.findings.filter_map(finding => span_of(reach, criterion, finding, history.clean_audits))
}

// A forgiven finding has no span.
fn span_of(
  reach: Reach,
  criterion: Criterion,
  finding: Finding,
  clean_audits: [DayNumber],
) -> Span? {
  claim every scheme: Scheme {
    every season: Season {
      every farm: Farm {
        every day: DayNumber {
          if reach.is_of(scheme, season)
              and fates.is_true_of(finding, scheme, season, farm, criterion)
              and fates.are_closers(clean_audits, scheme, season, farm, criterion.id, :auditor) {
            (result is some(span) and span.from <= day <= span.to)
              == (rulebook.is_in_season(season, day)
                and reaches(scheme, season, farm, criterion, finding.by, finding.day, day))
          }
        }
      }
    }
  } by {
    reaches_by_days(scheme, season, farm, criterion, finding.by, finding.day, day)
  }

  to = match finding.fate {
    :forgiven(_) => return none
    :closed(closed) => closed + min(criterion.wait_days, reach.last_day - closed)
    :open => reach.last_day
  }

  last_clean = clean_audits.filter(day => day < finding.day).max()
  earliest = if last_clean is some(day) { day + 1 } else { reach.first_day }
  from = finding.day - min(reach.look_back_days, finding.day - earliest)
  Span { from, to, lapses: [criterion.id] }
}

// Joins the spans that overlap or have no day between them, and returns them by date.
fn join(spans: [Span]) -> List<Span> {
  claim every day: DayNumber { covers(result, day) == covers(spans, day) }
  claim every i in 1..result.size { result[i - 1].to + 1 < result[i].from }

  by_start = spans.sorted_by(span => span.from)
  var joined = List<Span>()
  for i, span in by_start {
    invariant every day: DayNumber { covers(joined, day) == covers(by_start[..i], day) }
    invariant every done in joined { by_start[i..].all(later => done.from <= later.from) }

    if edit joined.last() is some(last) and span.from <= last.to + 1 {
      last.to = max(last.to, span.to)
      for lapse in span.lapses { last.lapses.push_unique(lapse) }
    } else {
      joined.push(span)
    }
  }

  joined
}
