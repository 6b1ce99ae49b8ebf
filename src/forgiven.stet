// Lists the findings that a grace forgave, so that an auditor can see them though they give no
// span.
import json { Json }
import time { Date, DayNumber, epoch_day }
import ./dossiers { Dossier, FarmDossier }
import ./lapses { Visitor }
import ./rulebook
import ../scheme { Criterion, Id, Scheme }
import ../season { Farm, Season }
import ./suspensions

// It stands for all of one side's visits that found this lapse on this farm and day.
pub data ForgivenFinding {
  member: Id,
  farm: Id,
  lapse: Id,
  found: Date,
  found_by: Visitor,
  closed: Date,  // The day of the first visit that closed it.
}

pub ForgivenFinding is Json

pub spec fn has_finding(
  listed: [ForgivenFinding],
  farm: Id,
  lapse: Id,
  by: Visitor,
  found: Int,
) -> Bool {
  any entry in listed {
    entry.farm == farm
      and entry.lapse == lapse
      and entry.found_by == by
      and epoch_day(entry.found) == found
  }
}

// The records forgive this finding of the lapse, and first close it on the day that it gives.
spec fn is_true_of(
  entry: ForgivenFinding,
  scheme: Scheme,
  season: Season,
  farm: Farm,
  criterion: Criterion,
) -> Bool {
  found = epoch_day(entry.found)
  entry.farm == farm.id
    and entry.lapse == criterion.id
    and rulebook.is_forgiven(scheme, season, farm, criterion, entry.found_by, found)
    and rulebook.is_first_closed_on(
      scheme,
      season,
      farm,
      criterion.id,
      entry.found_by,
      found,
      epoch_day(entry.closed),
    )
}

spec fn has_all_of(
  listed: [ForgivenFinding],
  scheme: Scheme,
  season: Season,
  farm: Farm,
  criterion: Criterion,
) -> Bool {
  every by: Visitor {
    every found: DayNumber {
      if rulebook.is_forgiven(scheme, season, farm, criterion, by, found) {
        has_finding(listed, farm.id, criterion.id, by, found)
      }
    }
  }
}

// With `dated_leaf`, the list has every finding that the records forgive, and no other.
pub spec fn are_all_true(findings: List<ForgivenFinding>?, scheme: Scheme, season: Season) -> Bool {
  (findings is none) == (scheme.dated_leaf is none)
    and if findings is some(listed) {
      every entry in listed {
        any member in season.members {
          entry.member == member.id and any farm in member.farms {
            scheme.criteria.any(criterion => is_true_of(entry, scheme, season, farm, criterion))
          }
        }
      }
        and every member in season.members {
          every farm in member.farms {
            scheme.criteria.all(criterion => has_all_of(listed, scheme, season, farm, criterion))
          }
        }
    }
}

// In the register's order of farms, then by the day found, then in the scheme's order of lapses,
// with the auditor's first. It's none without `dated_leaf`.
pub fn find_all(
  scheme: Scheme,
  members: [Dossier],
  unreliable: Set<Text>,
) -> List<ForgivenFinding>? {
  if scheme.dated_leaf is none { return none }
  members.flat_map(member => {
    member.farms.flat_map(farm => find_for_farm(scheme, member.id, farm, unreliable))
  })
}

fn find_for_farm(
  scheme: Scheme,
  member: Id,
  farm: FarmDossier,
  unreliable: Set<Text>,
) -> List<ForgivenFinding> {
  scheme.criteria
    .flat_map(criterion => find_for_lapse(member, farm, criterion, unreliable))
    .sorted_by(entry => entry.found)
}

fn find_for_lapse(
  member: Id,
  farm: FarmDossier,
  criterion: Criterion,
  unreliable: Set<Text>,
) -> List<ForgivenFinding> {
  if criterion.grace_days == 0 { return [] }
  audits = suspensions.audit_days(farm, criterion.id)
  inspections = suspensions.inspection_days(farm, criterion.id, unreliable)
  find_for_side(member, farm.farm, criterion, :auditor, audits.found, audits.clean) + find_for_side(
    member,
    farm.farm,
    criterion,
    :inspector,
    inspections.found,
    audits.clean + inspections.clean,
  )
}

// `findings` has a day for each of the side's visits that found the lapse, so days can repeat.
fn find_for_side(
  member: Id,
  farm: Farm,
  criterion: Criterion,
  found_by: Visitor,
  findings: [DayNumber],
  closers: [DayNumber],
) -> List<ForgivenFinding> {
  Set.of(findings).keys().filter_map(found => {
    closed = try suspensions.first_closer(found, closers)
    if not suspensions.is_within_grace(criterion, found, closed) { return none }
    ForgivenFinding {
      member,
      farm: farm.id,
      lapse: criterion.id,
      found: Date.from_day_number(found),
      found_by,
      closed: Date.from_day_number(closed),
    }
  })
}
