// Finds the auditor's lapses that count against the group though no inspector is blamed for them,
// because the farm was inspected too long before the audit, or not until after it.
import json { Json }
import time { Date }
import ./dossiers { Dossier, FarmDossier }
import ./inspectors
import ./rulebook
import ../scheme { Id, Scheme }
import ../season { Audit, Inspection, Member, Season }

pub data UnblamedAudit {
  member: Id,
  farm: Id,
  inspected: Date?,  // The inspection that was too old to compare, if there was one.
  audited: Date,
  lapses: List<Id>,  // Only those that count.
}

pub UnblamedAudit is Json

// The list names the member exactly if the records show such a lapse on one of their farms.
pub spec fn tell_of(
  audits: [UnblamedAudit],
  scheme: Scheme,
  season: Season,
  member: Member,
) -> Bool {
  audits.any(audit => audit.member == member.id)
    == member.farms.any(farm => rulebook.has_unblamed_lapse(scheme, season, farm))
}

pub spec fn are_all_true(audits: [UnblamedAudit], scheme: Scheme, season: Season) -> Bool {
  every member in season.members { tell_of(audits, scheme, season, member) }
}

// In the register's order, and each farm's by date.
pub fn find_all(scheme: Scheme, members: [Dossier]) -> List<UnblamedAudit> {
  claim every season: Season {
    if inspectors.can_review(scheme, season, members) { are_all_true(result, scheme, season) }
  }

  members.flat_map(member => find_for_member(scheme, member))
}

fn find_for_member(scheme: Scheme, member: Dossier) -> List<UnblamedAudit> {
  claim every audit in result { audit.member == member.id }
  claim every season: Season {
    every record: Member {
      if dossiers.is_dossier_of(member, record, season)
          and scheme.criteria.all_distinct(criterion => criterion.id) {
        tell_of(result, scheme, season, record)
      }
    }
  }

  audits = member.farms.flat_map(farm => find_for_farm(scheme, member.id, farm))
  prove audits.any(audit => audit.member == member.id) == (not audits.is_empty())
  audits
}

fn find_for_farm(scheme: Scheme, member: Id, farm: FarmDossier) -> List<UnblamedAudit> {
  claim every audit in result { audit.member == member }
  claim every season: Season {
    if inspectors.can_compare(scheme, season, farm) {
      (not result.is_empty()) == rulebook.has_unblamed_lapse(scheme, season, farm.farm)
    }
  }

  var dates = farm.audits.map(audit => audit.date).sorted()
  dates.dedup()
  prove every season: Season {
    every audit in season.audits {
      if inspectors.can_compare(scheme, season, farm)
          and audit.farm == farm.farm.id
          and audit.lapses.any(lapse => rulebook.is_unblamed(scheme, season, audit, lapse)) {
        farm.audits.has(audit)
          and dates.has(audit.date)
          and has_unblamed_on(scheme, season, farm, audit.date)
      }
    }
  }

  audits = dates.filter_map(audited => find_on(scheme, member, farm, audited))
  prove every season: Season {
    if inspectors.can_compare(scheme, season, farm) {
      dates.any(date => has_unblamed_on(scheme, season, farm, date))
        == rulebook.has_unblamed_lapse(scheme, season, farm.farm)
    }
  }

  audits
}

// The records show an unblamed lapse in the farm's audits on this day.
spec fn has_unblamed_on(scheme: Scheme, season: Season, farm: FarmDossier, audited: Date) -> Bool {
  opaque
  any audit in farm.audits {
    audit.date == audited
      and audit.lapses.any(lapse => rulebook.is_unblamed(scheme, season, audit, lapse))
  }
}

// The list has those lapses, and no others.
spec fn are_found_on(
  lapses: [Id],
  scheme: Scheme,
  season: Season,
  farm: FarmDossier,
  audited: Date,
) -> Bool {
  every lapse in lapses {
    any audit in farm.audits {
      audit.date == audited
        and audit.lapses.has(lapse)
        and rulebook.is_unblamed(scheme, season, audit, lapse)
    }
  }
    and every audit in farm.audits {
      every lapse in audit.lapses {
        if audit.date == audited and rulebook.is_unblamed(scheme, season, audit, lapse) {
          lapses.has(lapse)
        }
      }
    }
}

// Reads the farm's audits on that day together.
fn find_on(scheme: Scheme, member: Id, farm: FarmDossier, audited: Date) -> UnblamedAudit? {
  claim if result is some(audit) { audit.member == member }
  claim every season: Season {
    if inspectors.can_compare(scheme, season, farm) {
      (result is not none) == has_unblamed_on(scheme, season, farm, audited)
    }
  }

  inspected = farm.inspections.map(visit => visit.date).filter(date => date < audited).max()
  lapses = match farm.inspections.first_where(visit => visit.date == inspected) {
    some(inspection) => spared_lapses(scheme, farm, inspection, audited)
    none => first_visit_lapses(scheme, farm, audited)
  }

  prove every season: Season {
    if inspectors.can_compare(scheme, season, farm) {
      are_found_on(lapses, scheme, season, farm, audited)
    }
  }

  if lapses.is_empty() { return none }

  // The first lapse shows that there is one.
  prove every season: Season {
    if inspectors.can_compare(scheme, season, farm) {
      any audit in farm.audits {
        audit.date == audited
          and audit.lapses.has(lapses[0])
          and rulebook.is_unblamed(scheme, season, audit, lapses[0])
      }
    }
  }

  UnblamedAudit { member, farm: farm.farm.id, inspected, audited, lapses }
}

spec fn is_last_before(farm: FarmDossier, inspection: Inspection, audited: Date) -> Bool {
  farm.inspections.has(inspection)
    and inspection.date < audited
    and not farm.inspections.any(other => inspection.date < other.date < audited)
}

// The lapses that would have been misses, had the inspection been recent enough. One that's the
// miss of an inspector who came on the audit's own day is left out, since somebody is blamed for
// it.
fn spared_lapses(
  scheme: Scheme,
  farm: FarmDossier,
  inspection: Inspection,
  audited: Date,
) -> List<Id> {
  claim every season: Season {
    if inspectors.can_compare(scheme, season, farm) and is_last_before(farm, inspection, audited) {
      are_found_on(result, scheme, season, farm, audited)
    }
  }

  // Only the last inspection before the audit's day, and those on that day, can be compared with
  // it.
  prove every season: Season {
    every audit in farm.audits {
      every lapse in audit.lapses {
        if inspectors.can_compare(scheme, season, farm)
            and is_last_before(farm, inspection, audited)
            and audit.date == audited {
          rulebook.is_unblamed(scheme, season, audit, lapse)
            == (rulebook.is_next_audit(season, inspection, audit)
              and not rulebook.is_compared(scheme, season, inspection, audit)
              and rulebook.is_overlooked(scheme, season, inspection, lapse)
              and not farm.inspections.any(
                visit => visit.date == audited
                  and rulebook.is_overlooked(scheme, season, visit, lapse)
              ))
        }
      }
    }
  }

  if inspectors.is_recent(scheme, inspection.date, audited) { return [] }
  if inspectors.next_audit_date(farm, inspection) != audited { return [] }
  lapses = inspectors.missed_lapses(scheme, farm, inspection, audited)
  same_day = farm.inspections.first_where(visit => visit.date == audited) else return lapses

  lapses.filter(lapse => not inspectors.is_missed(scheme, farm, same_day, lapse))
}

// The lapses that the auditor found on getting to the farm before anyone else.
fn first_visit_lapses(scheme: Scheme, farm: FarmDossier, audited: Date) -> List<Id> {
  claim every season: Season {
    if inspectors.can_compare(scheme, season, farm)
        and farm.inspections.all(visit => visit.date >= audited) {
      are_found_on(result, scheme, season, farm, audited)
    }
  }

  prove every season: Season {
    every audit in farm.audits {
      every lapse in audit.lapses {
        if inspectors.can_compare(scheme, season, farm)
            and farm.inspections.all(visit => visit.date >= audited)
            and audit.date == audited {
          rulebook.is_unblamed(scheme, season, audit, lapse)
            == (rulebook.is_first_visit(season, audit) and rulebook.can_be_missed(scheme, lapse))
        }
      }
    }
  }

  if farm.audits.any(audit => audit.date < audited) { return [] }
  if farm.inspections.any(visit => visit.date <= audited) { return [] }
  missable_on(scheme, farm.audits, audited)
}

// The lapses of that day's audits that can count as a miss.
fn missable_on(scheme: Scheme, audits: [Audit], date: Date) -> List<Id> {
  claim every lapse: Id {
    result.has(lapse)
      == (audits.any(audit => audit.date == date and audit.lapses.has(lapse))
        and rulebook.can_be_missed(scheme, lapse))
  }

  found = inspectors.found_on(audits, date)
  missable =
    scheme.criteria.filter(criterion => criterion.counts_as_miss and found.has(criterion.id))
  missable.map(criterion => criterion.id).sorted()
}
