// Decides what became of each finding of a lapse: whether a visit closed it, and whether that was
// in time to forgive it. The spans of suspension and the list of forgiven findings are both made
// from this.

part proofs/fates

import time { DayNumber, epoch_day }
import ./dossiers { FarmDossier }
import ./lapses { Visitor }
import ./rulebook
import ../scheme { Criterion, Id, Scheme }
import ../season { Farm, Season }

// One lapse on one farm. The auditor's findings come first. `clean_audits` are the days on which
// the auditor found the farm free of it.
pub data History { findings: List<Finding>, clean_audits: List<DayNumber> }

// It stands for all of one side's visits that found the lapse on that day.
pub data Finding { by: Visitor, day: DayNumber, fate: Fate }

// The day is that of the first visit that closed the finding.
pub type Fate = open | closed(DayNumber) | forgiven(DayNumber)

// The finding is in the records, and has the fate that they give it.
pub spec fn is_true_of(
  finding: Finding,
  scheme: Scheme,
  season: Season,
  farm: Farm,
  criterion: Criterion,
) -> Bool {
  opaque
  rulebook.is_finding(season, farm, criterion.id, finding.by, finding.day)
    and has_true_fate(finding, scheme, season, farm, criterion)
}

// The list has every finding of this lapse on the farm, and no other.
pub spec fn are_true_of(
  findings: [Finding],
  scheme: Scheme,
  season: Season,
  farm: Farm,
  criterion: Criterion,
) -> Bool {
  findings.all(finding => is_true_of(finding, scheme, season, farm, criterion))
    and has_all_by(findings, season, farm, criterion.id, :auditor)
    and has_all_by(findings, season, farm, criterion.id, :inspector)
}

// It's none if nobody found the lapse there.
pub fn history_of(farm: FarmDossier, criterion: Criterion, unreliable: Set<Text>) -> History? {
  claim every scheme: Scheme {
    every season: Season {
      if dossiers.is_filed(farm, season) and lapses.are_the_unreliable(unreliable, scheme, season) {
        match result {
          some(history) => are_true_of(history.findings, scheme, season, farm.farm, criterion)
            and are_closers(history.clean_audits, scheme, season, farm.farm, criterion.id, :auditor)
          none => are_true_of([], scheme, season, farm.farm, criterion)
        }
      }
    }
  }

  by_auditor = audit_findings(farm, criterion.id)
  by_inspector = inspection_findings(farm, criterion.id)
  if by_auditor.is_empty() and by_inspector.is_empty() { return none }

  // Only the auditor closes or forgives the auditor's findings.
  audits = clean_audits(farm, by_auditor)
  visits = audits + clean_inspections(farm, by_auditor + by_inspector, unreliable)
  prove every scheme: Scheme {
    every season: Season {
      if dossiers.is_filed(farm, season) and lapses.are_the_unreliable(unreliable, scheme, season) {
        are_closers(audits, scheme, season, farm.farm, criterion.id, :auditor)
          and are_closers(visits, scheme, season, farm.farm, criterion.id, :inspector)
      }
    }
  }

  findings = judge_side(criterion, :auditor, by_auditor, audits)
    + judge_side(criterion, :inspector, by_inspector, visits)
  History { findings, clean_audits: audits }
}

fn audit_findings(farm: FarmDossier, lapse: Id) -> List<DayNumber> {
  claim every season: Season {
    if dossiers.is_filed(farm, season) { are_findings(result, season, farm.farm, lapse, :auditor) }
  }

  farm.audits.filter(audit => audit.lapses.has(lapse)).map(audit => audit.date.day_number())
}

// An unreliable inspector's findings count too.
fn inspection_findings(farm: FarmDossier, lapse: Id) -> List<DayNumber> {
  claim every season: Season {
    if dossiers.is_filed(farm, season) {
      are_findings(result, season, farm.farm, lapse, :inspector)
    }
  }

  farm.inspections.filter(visit => visit.lapses.has(lapse)).map(visit => visit.date.day_number())
}

// The days of the farm's audits, but for those on which the auditor `found` the lapse.
fn clean_audits(farm: FarmDossier, found: [DayNumber]) -> List<DayNumber> {
  claim every day: DayNumber {
    result.has(day)
      == (not found.has(day) and farm.audits.any(audit => epoch_day(audit.date) == day))
  }

  farm.audits.map(audit => audit.date.day_number()).filter(day => not found.has(day))
}

// The days of the reliable inspectors' visits, but for those on which anyone `found` the lapse.
fn clean_inspections(
  farm: FarmDossier,
  found: [DayNumber],
  unreliable: Set<Text>,
) -> List<DayNumber> {
  claim every day: DayNumber {
    result.has(day)
      == (not found.has(day)
        and farm.inspections.any(
          visit => epoch_day(visit.date) == day and not unreliable.has(visit.inspector)
        ))
  }

  farm.inspections
    .filter(visit => not unreliable.has(visit.inspector))
    .map(visit => visit.date.day_number())
    .filter(day => not found.has(day))
}

// `found` has a day for each of the side's visits that found the lapse, so days can repeat.
// `closers` are the days of the clean visits that could close those findings, if they came later.
fn judge_side(
  criterion: Criterion,
  by: Visitor,
  found: [DayNumber],
  closers: [DayNumber],
) -> List<Finding> {
  claim every scheme: Scheme {
    every season: Season {
      every farm: Farm {
        if are_findings(found, season, farm, criterion.id, by)
            and are_closers(closers, scheme, season, farm, criterion.id, by) {
          result.all(finding => is_true_of(finding, scheme, season, farm, criterion))
            and has_all_by(result, season, farm, criterion.id, by)
        }
      }
    }
  }

  days = Set.of(found).keys()
  prove every day: DayNumber { days.has(day) == found.has(day) }
  days.map(day => judge(criterion, by, day, closers))
}

fn judge(criterion: Criterion, by: Visitor, day: DayNumber, closers: [DayNumber]) -> Finding {
  claim result.by == by and result.day == day
  claim every scheme: Scheme {
    every season: Season {
      every farm: Farm {
        if rulebook.is_finding(season, farm, criterion.id, by, day)
            and are_closers(closers, scheme, season, farm, criterion.id, by) {
          is_true_of(result, scheme, season, farm, criterion)
        }
      }
    }
  }

  fate: Fate = match closers.filter(later => later > day).min() {
    some(closed) if closed - day <= criterion.grace_days => :forgiven(closed)
    some(closed) if criterion.consequence is not :fails_group => :closed(closed)
    else => :open
  }

  Finding { by, day, fate }
}
