// Works out which of a farm's lapses are still open at the end of the season.
import json { Json }
import time { Date }
import ./dossiers { FarmDossier }
import ./rulebook
import ../scheme { Consequence, Criterion, Id, Scheme }
import ../season { Audit, Farm, Inspection, Season }

pub type Visitor = auditor | inspector
pub data Lapse { criterion: Id, consequence: Consequence, found_by: Visitor }

pub Lapse is Json

// Whether one of these visits found a lapse that the scheme says fails the group.
pub spec fn any_fatal(scheme: Scheme, audits: [Audit], inspections: [Inspection]) -> Bool {
  any criterion in scheme.criteria {
    criterion.consequence is :fails_group
      and (audits.any(audit => audit.lapses.has(criterion.id))
        or inspections.any(inspection => inspection.lapses.has(criterion.id)))
  }
}

// The set holds just those of the season's visitors whom the records show to be unreliable.
pub spec fn are_the_unreliable(unreliable: Set<Text>, scheme: Scheme, season: Season) -> Bool {
  every visit in season.inspections {
    unreliable.has(visit.inspector) == rulebook.is_unreliable(scheme, season, visit.inspector)
  }
}

pub spec fn is_of(lapse: Lapse, criterion: Criterion) -> Bool {
  lapse.criterion == criterion.id and lapse.consequence == criterion.consequence
}

// The list has every lapse that the records leave open on the farm, and no other.
pub spec fn are_true_of(open: [Lapse], scheme: Scheme, season: Season, farm: Farm) -> Bool {
  every lapse in open {
    any criterion in scheme.criteria {
      is_of(lapse, criterion) and rulebook.finder(scheme, season, farm, criterion) == lapse.found_by
    }
  }
    and every criterion in scheme.criteria {
      if rulebook.finder(scheme, season, farm, criterion) is some(visitor) {
        open.any(lapse => is_of(lapse, criterion) and lapse.found_by == visitor)
      }
    }
}

// A lapse is closed by a later visit that doesn't find it. That has to be the auditor's if the
// auditor found it, and is never an unreliable inspector's. One that fails the group stays open.
//
// fates.stet finds the first clean visit after each finding. Here it's enough to know the last
// visit by anyone who could close it, whatever that found. If it found the lapse again, that's a
// finding of its own. If it's a pass that the auditor contradicted that day, the lapse is open
// anyway, as the auditor's.
//
// Each criterion is listed once, in the scheme's order, and as the auditor's if both found it.
pub fn still_open(scheme: Scheme, farm: FarmDossier, unreliable: Set<Text>) -> List<Lapse> {
  claim every season: Season {
    if dossiers.is_filed(farm, season) and are_the_unreliable(unreliable, scheme, season) {
      are_true_of(result, scheme, season, farm.farm)
    }
  }

  audit_dates = farm.audits.map(audit => audit.date)
  trusted_dates = farm.inspections
    .filter(inspection => not unreliable.has(inspection.inspector))
    .map(inspection => inspection.date)
  last_audit = audit_dates.max()
  last_trusted_visit = (audit_dates + trusted_dates).max()
  prove every season: Season {
    every date: Date {
      if dossiers.is_filed(farm, season) {
        (last_audit is some(last) and last > date)
          == rulebook.is_audited_after(season, farm.farm, date)
      }
    }
  }

  prove every season: Season {
    every date: Date {
      if dossiers.is_filed(farm, season) and are_the_unreliable(unreliable, scheme, season) {
        (last_trusted_visit is some(last) and last > date)
          == rulebook.is_verified_after(scheme, season, farm.farm, date)
      }
    }
  }

  prove every season: Season {
    every criterion in scheme.criteria {
      if dossiers.is_filed(farm, season) and are_the_unreliable(unreliable, scheme, season) {
        farm.audits.any(audit => leaves_open(criterion, audit.lapses, audit.date, last_audit))
            == rulebook.has_open_audit_finding(season, farm.farm, criterion)
          and farm.inspections.any(
            visit => leaves_open(criterion, visit.lapses, visit.date, last_trusted_visit)
          ) == rulebook.has_open_inspection_finding(scheme, season, farm.farm, criterion)
      }
    }
  }

  scheme.criteria.filter_map(criterion => {
    found_by: Visitor = if farm.audits.any(
      audit => leaves_open(criterion, audit.lapses, audit.date, last_audit)
    ) {
      :auditor
    } else if farm.inspections.any(
      visit => leaves_open(criterion, visit.lapses, visit.date, last_trusted_visit)
    ) {
      :inspector
    } else {
      return none
    }

    Lapse { criterion: criterion.id, consequence: criterion.consequence, found_by }
  })
}

// Whether a visit found this lapse, and the last visit that could close it didn't come later.
fn leaves_open(criterion: Criterion, found: [Id], date: Date, last_visit: Date?) -> Bool {
  is_replaced = last_visit is some(last) and last > date
  found.has(criterion.id) and (criterion.consequence is :fails_group or not is_replaced)
}
