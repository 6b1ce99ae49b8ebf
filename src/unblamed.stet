// Finds the auditor's lapses that count against the group though no inspector is blamed for them,
// because the farm was inspected too long before the audit, or not until after it.
import json { Json }
import time { Date }
import ./dossiers { Dossier, FarmDossier }
import ./inspectors
import ./rulebook
import ../scheme { Id, Scheme }
import ../season { Inspection, Member, Season }

pub data UnblamedAudit {
  member: Id,
  farm: Id,
  inspected: Date?,  // The inspection that was too old to compare, if there was one.
  audited: Date,
  lapses: List<Id>,  // Only those that count.
}

pub UnblamedAudit is Json

// The list names the member exactly if the records show such a lapse on one of their farms.
pub spec fn tell_of(
  audits: [UnblamedAudit],
  scheme: Scheme,
  season: Season,
  member: Member,
) -> Bool {
  audits.any(audit => audit.member == member.id)
    == member.farms.any(farm => rulebook.has_unblamed_lapse(scheme, season, farm))
}

pub spec fn are_all_true(audits: [UnblamedAudit], scheme: Scheme, season: Season) -> Bool {
  every member in season.members { tell_of(audits, scheme, season, member) }
}

// In the register's order, and each farm's by date.
pub fn find_all(scheme: Scheme, members: [Dossier]) -> List<UnblamedAudit> {
  claim every season: Season {
    if inspectors.can_review(scheme, season, members) { are_all_true(result, scheme, season) }
  }

  members.flat_map(member => find_for_member(scheme, member))
}

fn find_for_member(scheme: Scheme, member: Dossier) -> List<UnblamedAudit> {
  claim every audit in result { audit.member == member.id }
  claim every season: Season {
    every record: Member {
      if dossiers.is_dossier_of(member, record, season)
          and scheme.criteria.all_distinct(criterion => criterion.id) {
        tell_of(result, scheme, season, record)
      }
    }
  }

  member.farms.flat_map(farm => find_for_farm(scheme, member.id, farm))
}

fn find_for_farm(scheme: Scheme, member: Id, farm: FarmDossier) -> List<UnblamedAudit> {
  claim every audit in result { audit.member == member }
  claim every season: Season {
    if inspectors.can_compare(scheme, season, farm) {
      (not result.is_empty()) == rulebook.has_unblamed_lapse(scheme, season, farm.farm)
    }
  }

  var dates = farm.audits.map(audit => audit.date).sorted()
  dates.dedup()
  dates.filter_map(audited => find_on(scheme, member, farm, audited))
}

// Reads the farm's audits on that day together.
fn find_on(scheme: Scheme, member: Id, farm: FarmDossier, audited: Date) -> UnblamedAudit? {
  claim if result is some(audit) { audit.member == member }
  claim every season: Season {
    if inspectors.can_compare(scheme, season, farm) {
      (result is not none) == any audit in farm.audits {
        audit.date == audited
          and audit.lapses.any(lapse => rulebook.is_unblamed(scheme, season, audit, lapse))
      }
    }
  }

  inspected = farm.inspections.map(visit => visit.date).filter(date => date < audited).max()
  lapses = match farm.inspections.first_where(visit => visit.date == inspected) {
    some(inspection) => spared_lapses(scheme, farm, inspection, audited)
    none => first_visit_lapses(scheme, farm, audited)
  }

  if lapses.is_empty() { return none }
  UnblamedAudit { member, farm: farm.farm.id, inspected, audited, lapses }
}

// The lapses that would have been misses, had the inspection been recent enough. One that's the
// miss of an inspector who came on the audit's own day is left out, since somebody is blamed for
// it.
fn spared_lapses(
  scheme: Scheme,
  farm: FarmDossier,
  inspection: Inspection,
  audited: Date,
) -> List<Id> {
  if inspectors.is_recent(scheme, inspection.date, audited) { return [] }
  if inspectors.next_audit_date(farm, inspection) != audited { return [] }
  lapses = inspectors.missed_lapses(scheme, farm, inspection, audited)
  same_day = farm.inspections.first_where(visit => visit.date == audited) else return lapses
  lapses.filter(lapse => not inspectors.is_missed(scheme, farm, same_day, lapse))
}

// The lapses that the auditor found on getting to the farm before anyone else.
fn first_visit_lapses(scheme: Scheme, farm: FarmDossier, audited: Date) -> List<Id> {
  if farm.audits.any(audit => audit.date < audited) { return [] }
  if farm.inspections.any(visit => visit.date <= audited) { return [] }
  inspectors.found_on(farm.audits, audited)
    .filter(lapse => scheme.criterion(lapse).counts_as_miss)
    .sorted()
}
