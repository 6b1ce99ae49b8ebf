// Works out the days on which each member is suspended, under a scheme with `dated_leaf`.
import json { Json }
import time { Date, DayNumber }
import ./dossiers { Dossier, FarmDossier }
import ../scheme { Criterion, Days, Id, Scheme }
import ../season { Season }

// Both ends are included. The lapses are in the scheme's order.
pub data Suspension { member: Id, from: Date, to: Date, lapses: List<Id> }

pub Suspension is Json

data Span { from: DayNumber, to: DayNumber, lapses: List<Id> }

// How far a finding's span can reach, where no clean visit limits it.
data Reach { first_day: DayNumber, last_day: DayNumber, look_back_days: Days }

// In the register's order, and each member's by date. It's none without `dated_leaf`.
pub fn find_all(
  scheme: Scheme,
  season: Season,
  members: [Dossier],
  unreliable: Set<Text>,
) -> List<Suspension>? {
  reach = Reach {
    first_day: season.from.day_number(),
    last_day: season.to.day_number(),
    look_back_days: try scheme.dated_leaf?.look_back_days,
  }

  members.flat_map(member => find_for_member(scheme, reach, member, unreliable))
}

fn find_for_member(
  scheme: Scheme,
  reach: Reach,
  member: Dossier,
  unreliable: Set<Text>,
) -> List<Suspension> {
  spans = member.farms.flat_map(farm => {
    scheme.criteria.flat_map(criterion => find_for_farm(reach, farm, criterion, unreliable))
  })

  join(spans).map(span => Suspension {
    member: member.id,
    from: Date.from_day_number(span.from),
    to: Date.from_day_number(span.to),
    lapses: scheme.criteria.map(criterion => criterion.id).filter(id => span.lapses.has(id)),
  })
}

// Returns a span for each finding of this lapse on the farm.
fn find_for_farm(
  reach: Reach,
  farm: FarmDossier,
  criterion: Criterion,
  unreliable: Set<Text>,
) -> List<Span> {
  if criterion.consequence is :warns { return [] }
  by_auditor = farm.audits
    .filter(audit => audit.lapses.has(criterion.id))
    .map(audit => audit.date.day_number())
  by_inspectors = farm.inspections
    .filter(visit => visit.lapses.has(criterion.id))
    .map(visit => visit.date.day_number())

  // One side's visits on the same day are read together.
  clean_audits =
    farm.audits.map(audit => audit.date.day_number()).filter(day => not by_auditor.has(day))
  clean_visits = clean_audits
    + farm.inspections
      .filter(visit => not unreliable.has(visit.inspector))
      .map(visit => visit.date.day_number())
      .filter(day => not by_inspectors.has(day))

  by_auditor.map(found => span_of(reach, criterion, found, clean_audits, clean_audits))
    + by_inspectors.map(found => span_of(reach, criterion, found, clean_audits, clean_visits))
}

// `closers` are the days of the clean visits that could close this finding, if they came later.
fn span_of(
  reach: Reach,
  criterion: Criterion,
  found: DayNumber,
  clean_audits: [DayNumber],
  closers: [DayNumber],
) -> Span {
  last_clean = clean_audits.filter(day => day < found).max()
  earliest = if last_clean is some(day) { day + 1 } else { reach.first_day }
  from = found - min(reach.look_back_days, found - earliest)

  to = match closers.filter(day => day > found).min() {
    some(closed) if criterion.consequence is not :fails_group =>
      closed + min(criterion.wait_days, reach.last_day - closed)
    else => reach.last_day
  }

  Span { from, to, lapses: [criterion.id] }
}

// Joins the spans that overlap or have no day between them, and returns them by date.
fn join(spans: [Span]) -> List<Span> {
  var joined = List<Span>()
  for span in spans.sorted_by(span => span.from) {
    if edit joined.last() is some(last) and span.from <= last.to + 1 {
      last.to = max(last.to, span.to)
      for lapse in span.lapses { last.lapses.push_unique(lapse) }
    } else {
      joined.push(span)
    }
  }

  joined
}
