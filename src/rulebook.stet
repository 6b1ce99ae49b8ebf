// The rules of README.md and NOTES.md, stated of a season's records as they're supplied. `assess`
// is proved to follow them. None of this runs, and it must call none of the code that it judges.
import time { Date, DayNumber, epoch_day }
import ./harvest { Yield }
import ./lapses { Visitor }
import ../scheme { Criterion, Kind, Scheme }
import ../season { Audit, Delivery, Farm, Inspection, Member, Season }
import ./standing { Standing }
import ./verdict { Tally }

// Leaf. Weights are in hundredths of a kilogram, and areas in ten-thousandths of a hectare.

pub spec fn delivered(deliveries: [Delivery], farm: Text) -> Int {
  deliveries.sum(delivery => if delivery.farm == farm { delivery.kg.units } else { 0 })
}

pub spec fn ceiling(scheme: Scheme, farm: Farm) -> Int {
  farm.hectares.units * scheme.harvest.max_kg_per_hectare / 100
}

pub spec fn plausible(scheme: Scheme, season: Season, farm: Farm) -> Int {
  min(delivered(season.deliveries, farm.id), ceiling(scheme, farm))
}

pub spec fn yield(scheme: Scheme, season: Season, farm: Farm) -> Yield {
  weight = delivered(season.deliveries, farm.id)
  if weight > ceiling(scheme, farm) { return :too_high }
  if weight * 100 < farm.hectares.units * scheme.harvest.min_kg_per_hectare { return :too_low }
  :plausible
}

// Misses.

// The audit is the first on or after the inspection's day, with no inspection between those days.
pub spec fn is_next_audit(season: Season, visit: Inspection, audit: Audit) -> Bool {
  audit.farm == visit.farm
    and audit.date >= visit.date
    and not season.audits.any(
      other => other.farm == visit.farm and visit.date <= other.date < audit.date
    )
    and not season.inspections.any(
      other => other.farm == visit.farm and visit.date < other.date < audit.date
    )
}

pub spec fn is_compared(scheme: Scheme, season: Season, visit: Inspection, audit: Audit) -> Bool {
  is_next_audit(season, visit, audit)
    and if scheme.inspectors.compare_within_days is some(limit) {
      time.days_between(visit.date, audit.date) <= limit
    } else {
      true
    }
}

pub spec fn can_be_missed(scheme: Scheme, lapse: Text) -> Bool {
  scheme.criteria.any(criterion => criterion.id == lapse and criterion.counts_as_miss)
}

// An inspector can be blamed for this lapse, and no inspection on that day listed it.
pub spec fn is_overlooked(scheme: Scheme, season: Season, visit: Inspection, lapse: Text) -> Bool {
  can_be_missed(scheme, lapse)
    and not season.inspections.any(
      other => other.farm == visit.farm and other.date == visit.date and other.lapses.has(lapse)
    )
}

pub spec fn is_checked(scheme: Scheme, season: Season, visit: Inspection) -> Bool {
  season.audits.any(audit => is_compared(scheme, season, visit, audit))
}

pub spec fn is_miss(scheme: Scheme, season: Season, visit: Inspection) -> Bool {
  any audit in season.audits {
    is_compared(scheme, season, visit, audit)
      and audit.lapses.any(lapse => is_overlooked(scheme, season, visit, lapse))
  }
}

pub spec fn was_checked_at(scheme: Scheme, season: Season, inspector: Text, farm: Farm) -> Bool {
  any visit in season.inspections {
    visit.inspector == inspector and visit.farm == farm.id and is_checked(scheme, season, visit)
  }
}

pub spec fn missed_at(scheme: Scheme, season: Season, inspector: Text, farm: Farm) -> Bool {
  any visit in season.inspections {
    visit.inspector == inspector and visit.farm == farm.id and is_miss(scheme, season, visit)
  }
}

pub spec fn was_checked(scheme: Scheme, season: Season, inspector: Text, member: Member) -> Bool {
  member.farms.any(farm => was_checked_at(scheme, season, inspector, farm))
}

pub spec fn missed(scheme: Scheme, season: Season, inspector: Text, member: Member) -> Bool {
  member.farms.any(farm => missed_at(scheme, season, inspector, farm))
}

pub spec fn members_missed(scheme: Scheme, season: Season, inspector: Text) -> Int {
  season.members.count(member => missed(scheme, season, inspector, member))
}

pub spec fn is_unreliable(scheme: Scheme, season: Season, inspector: Text) -> Bool {
  opaque
  members_missed(scheme, season, inspector) >= scheme.inspectors.unreliable_at_members
}

// Lapses that nobody is blamed for.

// An inspection overlooked the audit's lapse, but only `compare_within_days` keeps it from being a
// miss.
pub spec fn is_spared(scheme: Scheme, season: Season, audit: Audit, lapse: Text) -> Bool {
  season.inspections.any(
    visit => is_next_audit(season, visit, audit) and is_overlooked(scheme, season, visit, lapse)
  )
    and not season.inspections.any(
      visit => is_compared(scheme, season, visit, audit)
        and is_overlooked(scheme, season, visit, lapse)
    )
}

// It's the farm's first audit, and no inspection is dated on or before its day.
pub spec fn is_first_visit(season: Season, audit: Audit) -> Bool {
  not season.audits.any(other => other.farm == audit.farm and other.date < audit.date)
    and not season.inspections.any(visit => visit.farm == audit.farm and visit.date <= audit.date)
}

pub spec fn is_unblamed(scheme: Scheme, season: Season, audit: Audit, lapse: Text) -> Bool {
  opaque
  is_spared(scheme, season, audit, lapse)
    or (is_first_visit(season, audit) and can_be_missed(scheme, lapse))
}

pub spec fn has_unblamed_lapse(scheme: Scheme, season: Season, farm: Farm) -> Bool {
  opaque
  any audit in season.audits {
    audit.farm == farm.id and audit.lapses.any(lapse => is_unblamed(scheme, season, audit, lapse))
  }
}

// Visits and lapses.

pub spec fn is_audited(season: Season, farm: Farm) -> Bool {
  season.audits.any(audit => audit.farm == farm.id)
}

pub spec fn is_inspected(season: Season, farm: Farm) -> Bool {
  season.inspections.any(visit => visit.farm == farm.id)
}

pub spec fn is_verified(scheme: Scheme, season: Season, farm: Farm) -> Bool {
  is_audited(season, farm)
    or season.inspections.any(
      visit => visit.farm == farm.id and not is_unreliable(scheme, season, visit.inspector)
    )
}

pub spec fn is_audited_after(season: Season, farm: Farm, date: Date) -> Bool {
  season.audits.any(audit => audit.farm == farm.id and audit.date > date)
}

pub spec fn is_verified_after(scheme: Scheme, season: Season, farm: Farm, date: Date) -> Bool {
  is_audited_after(season, farm, date) or any visit in season.inspections {
    visit.farm == farm.id
      and visit.date > date
      and not is_unreliable(scheme, season, visit.inspector)
  }
}

// A later visit that finds the lapse again is a finding of its own.
pub spec fn has_open_audit_finding(season: Season, farm: Farm, criterion: Criterion) -> Bool {
  any audit in season.audits {
    audit.farm == farm.id
      and audit.lapses.has(criterion.id)
      and (criterion.consequence is :fails_group or not is_audited_after(season, farm, audit.date))
  }
}

pub spec fn has_open_inspection_finding(
  scheme: Scheme,
  season: Season,
  farm: Farm,
  criterion: Criterion,
) -> Bool {
  any visit in season.inspections {
    visit.farm == farm.id
      and visit.lapses.has(criterion.id)
      and (criterion.consequence is :fails_group
        or not is_verified_after(scheme, season, farm, visit.date))
  }
}

// Whose finding of this lapse is open, if anyone's is.
pub spec fn finder(scheme: Scheme, season: Season, farm: Farm, criterion: Criterion) -> Visitor? {
  if has_open_audit_finding(season, farm, criterion) { return :auditor }
  if has_open_inspection_finding(scheme, season, farm, criterion) { return :inspector }
  none
}

// Standings.

pub spec fn has_open_lapse(scheme: Scheme, season: Season, farm: Farm) -> Bool {
  scheme.criteria.any(criterion => finder(scheme, season, farm, criterion) is not none)
}

pub spec fn has_serious_lapse(scheme: Scheme, season: Season, farm: Farm) -> Bool {
  any criterion in scheme.criteria {
    criterion.consequence is not :warns and finder(scheme, season, farm, criterion) is not none
  }
}

pub spec fn standing_of(scheme: Scheme, season: Season, member: Member) -> Standing {
  if member.farms.any(farm => has_serious_lapse(scheme, season, farm)) { return :suspended }
  if member.farms.any(farm => not is_verified(scheme, season, farm)) { return :unverified }
  if member.farms.any(farm => has_open_lapse(scheme, season, farm)) { return :warned }
  if member.farms.any(farm => yield(scheme, season, farm) is not :plausible) { return :warned }
  :good
}

// Suspensions. A `day` is a date's `epoch_day`.

pub spec fn is_in_season(season: Season, day: Int) -> Bool {
  epoch_day(season.from) <= day <= epoch_day(season.to)
}

pub spec fn auditor_found(audits: [Audit], farm: Farm, lapse: Text, day: Int) -> Bool {
  audits.any(
    audit => audit.farm == farm.id and epoch_day(audit.date) == day and audit.lapses.has(lapse)
  )
}

// The audit is of this farm, and no audit there on its day found the lapse.
pub spec fn is_clean_audit(audits: [Audit], farm: Farm, lapse: Text, audit: Audit) -> Bool {
  audit.farm == farm.id and not auditor_found(audits, farm, lapse, epoch_day(audit.date))
}

// The inspection is a reliable inspector's, of this farm, and nobody found the lapse there on its
// day.
pub spec fn is_clean_inspection(
  scheme: Scheme,
  season: Season,
  farm: Farm,
  lapse: Text,
  visit: Inspection,
) -> Bool {
  visit.farm == farm.id
    and not is_unreliable(scheme, season, visit.inspector)
    and not auditor_found(season.audits, farm, lapse, epoch_day(visit.date))
    and not season.inspections.any(
      other => other.farm == farm.id
        and epoch_day(other.date) == epoch_day(visit.date)
        and other.lapses.has(lapse)
    )
}

// A clean visit on the day `clean` closes the finding, and the wait is over before this day.
pub spec fn is_served(criterion: Criterion, found: Int, clean: Int, day: Int) -> Bool {
  criterion.consequence is not :fails_group and found < clean and clean + criterion.wait_days < day
}

// A clean visit on the day `clean` is later than the finding, and within its grace.
pub spec fn forgives(criterion: Criterion, found: Int, clean: Int) -> Bool {
  found < clean <= found + criterion.grace_days
}

// The day is within the finding's look-back or after it, and no clean audit forgives the finding or
// takes the day out of its span.
pub spec fn audits_leave_in_span(
  scheme: Scheme,
  audits: [Audit],
  farm: Farm,
  criterion: Criterion,
  found: Int,
  day: Int,
) -> Bool {
  scheme.dated_leaf is some(rules)
    and day >= found - rules.look_back_days
    and not any audit in audits {
      is_clean_audit(audits, farm, criterion.id, audit)
        and (day <= epoch_day(audit.date) < found
          or forgives(criterion, found, epoch_day(audit.date))
          or is_served(criterion, found, epoch_day(audit.date), day))
    }
}

// This isn't given the inspections, so none of them can change it.
pub spec fn is_in_audit_span(
  scheme: Scheme,
  audits: [Audit],
  farm: Farm,
  criterion: Criterion,
  day: Int,
) -> Bool {
  any audit in audits {
    audit.farm == farm.id
      and audit.lapses.has(criterion.id)
      and audits_leave_in_span(scheme, audits, farm, criterion, epoch_day(audit.date), day)
  }
}

// No clean inspection forgives the finding or takes the day out of its span.
pub spec fn inspections_leave_in_span(
  scheme: Scheme,
  season: Season,
  farm: Farm,
  criterion: Criterion,
  found: Int,
  day: Int,
) -> Bool {
  not any later in season.inspections {
    is_clean_inspection(scheme, season, farm, criterion.id, later)
      and (forgives(criterion, found, epoch_day(later.date))
        or is_served(criterion, found, epoch_day(later.date), day))
  }
}

pub spec fn is_in_inspection_span(
  scheme: Scheme,
  season: Season,
  farm: Farm,
  criterion: Criterion,
  day: Int,
) -> Bool {
  any visit in season.inspections {
    visit.farm == farm.id
      and visit.lapses.has(criterion.id)
      and audits_leave_in_span(scheme, season.audits, farm, criterion, epoch_day(visit.date), day)
      and inspections_leave_in_span(scheme, season, farm, criterion, epoch_day(visit.date), day)
  }
}

pub spec fn is_in_span(
  scheme: Scheme,
  season: Season,
  farm: Farm,
  criterion: Criterion,
  day: Int,
) -> Bool {
  opaque
  criterion.consequence is not :warns
    and (is_in_audit_span(scheme, season.audits, farm, criterion, day)
      or is_in_inspection_span(scheme, season, farm, criterion, day))
}

pub spec fn is_suspended_on(scheme: Scheme, season: Season, member: Member, day: Int) -> Bool {
  opaque
  if scheme.dated_leaf is none { return standing_of(scheme, season, member) is :suspended }
  any farm in member.farms {
    scheme.criteria.any(criterion => is_in_span(scheme, season, farm, criterion, day))
  }
}

// Forgiven findings. A finding is known by its farm, its lapse, its side and its day.

pub spec fn is_finding(season: Season, farm: Farm, lapse: Text, by: Visitor, day: Int) -> Bool {
  if by is :auditor { return auditor_found(season.audits, farm, lapse, day) }
  season.inspections.any(
    visit => visit.farm == farm.id and epoch_day(visit.date) == day and visit.lapses.has(lapse)
  )
}

// A visit on this day would close an earlier finding by that side.
pub spec fn closes(
  scheme: Scheme,
  season: Season,
  farm: Farm,
  lapse: Text,
  by: Visitor,
  day: Int,
) -> Bool {
  season.audits.any(
    audit => epoch_day(audit.date) == day and is_clean_audit(season.audits, farm, lapse, audit)
  )
    or (by is :inspector
      and season.inspections.any(
        visit => epoch_day(visit.date) == day
          and is_clean_inspection(scheme, season, farm, lapse, visit)
      ))
}

pub spec fn is_first_closed_on(
  scheme: Scheme,
  season: Season,
  farm: Farm,
  lapse: Text,
  by: Visitor,
  found: Int,
  closed: Int,
) -> Bool {
  opaque
  found < closed and closes(scheme, season, farm, lapse, by, closed) and not any day: DayNumber {
    found < day < closed and closes(scheme, season, farm, lapse, by, day)
  }
}

pub spec fn is_forgiven(
  scheme: Scheme,
  season: Season,
  farm: Farm,
  criterion: Criterion,
  by: Visitor,
  found: Int,
) -> Bool {
  opaque
  is_finding(season, farm, criterion.id, by, found) and any day: DayNumber {
    forgives(criterion, found, day) and closes(scheme, season, farm, criterion.id, by, day)
  }
}

// Leaf by the day, for a group that keeps its certificate.

pub spec fn delivered_before(deliveries: [Delivery], farm: Text, day: Int) -> Int {
  deliveries.sum(delivery => if delivery.farm == farm and epoch_day(delivery.date) < day {
    delivery.kg.units
  } else {
    0
  })
}

pub spec fn delivered_on(deliveries: [Delivery], farm: Text, day: Int) -> Int {
  delivered_before(deliveries, farm, day + 1) - delivered_before(deliveries, farm, day)
}

// How much of its ceiling the farm had used up before this day.
pub spec fn plausible_before(scheme: Scheme, season: Season, farm: Farm, day: Int) -> Int {
  min(delivered_before(season.deliveries, farm.id, day), ceiling(scheme, farm))
}

pub spec fn are_all_verified(scheme: Scheme, season: Season, member: Member) -> Bool {
  member.farms.all(farm => is_verified(scheme, season, farm))
}

pub spec fn certified_on(
  scheme: Scheme,
  season: Season,
  member: Member,
  farm: Farm,
  day: Int,
) -> Int {
  opaque
  if is_suspended_on(scheme, season, member, day) { return 0 }
  if not are_all_verified(scheme, season, member) { return 0 }
  plausible_before(scheme, season, farm, day + 1) - plausible_before(scheme, season, farm, day)
}

pub spec fn certified_at(scheme: Scheme, season: Season, member: Member, farm: Farm) -> Int {
  opaque
  range_list(epoch_day(season.from), epoch_day(season.to) + 1)
    .sum(day => certified_on(scheme, season, member, farm, day))
}

pub spec fn certified(scheme: Scheme, season: Season, member: Member) -> Int {
  member.farms.sum(farm => certified_at(scheme, season, member, farm))
}

// The group.

pub spec fn is_of_kind(farm: Farm, kind: Kind) -> Bool {
  match kind.from_hectares {
    some(least) if farm.hectares.units >= least.units => true
    else => farm.kinds.any(id => id == kind.id)
  }
}

pub spec fn has_fatal_lapse(scheme: Scheme, season: Season, farm: Farm) -> Bool {
  any criterion in scheme.criteria {
    criterion.consequence is :fails_group
      and (season.audits.any(audit => audit.farm == farm.id and audit.lapses.has(criterion.id))
        or season.inspections.any(
          visit => visit.farm == farm.id and visit.lapses.has(criterion.id)
        ))
  }
}

pub spec fn was_missed(scheme: Scheme, season: Season, member: Member) -> Bool {
  season.inspectors.any(inspector => missed(scheme, season, inspector, member))
}

pub spec fn counts_as_missed(scheme: Scheme, season: Season, member: Member) -> Bool {
  was_missed(scheme, season, member)
    or member.farms.any(farm => has_unblamed_lapse(scheme, season, farm))
}

pub spec fn is_tally(tally: Tally, scheme: Scheme, season: Season) -> Bool {
  opaque
  members = season.members
  tally.members == members.size
    and tally.audited == members.count(member => member.farms.any(farm => is_audited(season, farm)))
    and tally.fatal_lapse
      == members.count(member => member.farms.any(farm => has_fatal_lapse(scheme, season, farm)))
    and tally.missed == members.count(member => counts_as_missed(scheme, season, member))
    and tally.uninspected
      == members.count(member => member.farms.any(farm => not is_inspected(season, farm)))
    and tally.overdelivering
      == members.count(member => member.farms.any(farm => yield(scheme, season, farm) is :too_high))
    and tally.unreliable_inspectors
      == season.inspectors.count(inspector => is_unreliable(scheme, season, inspector))
}
