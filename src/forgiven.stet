// Lists the findings that a grace forgave. They give no span, but an auditor needs to see them.

part proofs/forgiven

import json { Json }
import time { Date, DayNumber, epoch_day }
import ./consistency
import ./dossiers { Dossier, FarmDossier }
import ./fates { Finding }
import ./lapses { Visitor }
import ./rulebook
import ../scheme { Criterion, Id, Scheme }
import ../season { Farm, Member, Season }

// It stands for all of one side's visits that found this lapse on this farm and day.
pub data ForgivenFinding {
  member: Id,
  farm: Id,
  lapse: Id,
  found: Date,
  found_by: Visitor,
  closed: Date,  // The day of the first visit that closed it.
}

pub ForgivenFinding is Json

pub spec fn has_finding(
  listed: [ForgivenFinding],
  farm: Id,
  lapse: Id,
  by: Visitor,
  found: Int,
) -> Bool {
  any entry in listed {
    entry.farm == farm
      and entry.lapse == lapse
      and entry.found_by == by
      and epoch_day(entry.found) == found
  }
}

// The records forgive this finding of the lapse, and first close it on the day that it gives.
spec fn is_true_of(
  entry: ForgivenFinding,
  scheme: Scheme,
  season: Season,
  farm: Farm,
  criterion: Criterion,
) -> Bool {
  found = epoch_day(entry.found)
  entry.farm == farm.id
    and entry.lapse == criterion.id
    and rulebook.is_forgiven(scheme, season, farm, criterion, entry.found_by, found)
    and rulebook.is_first_closed_on(
      scheme,
      season,
      farm,
      criterion.id,
      entry.found_by,
      found,
      epoch_day(entry.closed),
    )
}

spec fn has_side_of(
  listed: [ForgivenFinding],
  scheme: Scheme,
  season: Season,
  farm: Farm,
  criterion: Criterion,
  by: Visitor,
) -> Bool {
  every found: DayNumber {
    if rulebook.is_forgiven(scheme, season, farm, criterion, by, found) {
      has_finding(listed, farm.id, criterion.id, by, found)
    }
  }
}

spec fn has_all_of(
  listed: [ForgivenFinding],
  scheme: Scheme,
  season: Season,
  farm: Farm,
  criterion: Criterion,
) -> Bool {
  has_side_of(listed, scheme, season, farm, criterion, :auditor)
    and has_side_of(listed, scheme, season, farm, criterion, :inspector)
}

spec fn is_own(entry: ForgivenFinding, scheme: Scheme, season: Season, member: Member) -> Bool {
  opaque
  entry.member == member.id and any farm in member.farms {
    scheme.criteria.any(criterion => is_true_of(entry, scheme, season, farm, criterion))
  }
}

spec fn has_all_own(
  listed: [ForgivenFinding],
  scheme: Scheme,
  season: Season,
  member: Member,
) -> Bool {
  opaque
  every farm in member.farms {
    scheme.criteria.all(criterion => has_all_of(listed, scheme, season, farm, criterion))
  }
}

// With `dated_leaf`, the list has every finding that the records forgive, and no other.
pub spec fn are_all_true(findings: List<ForgivenFinding>?, scheme: Scheme, season: Season) -> Bool {
  (findings is none) == (scheme.dated_leaf is none)
    and if findings is some(listed) {
      listed.all(entry => season.members.any(member => is_own(entry, scheme, season, member)))
        and season.members.all(member => has_all_own(listed, scheme, season, member))
    }
}

// In the register's order of farms, then by the day found, then in the scheme's order of lapses,
// with the auditor's first. It's none without `dated_leaf`.
pub fn find_all(
  scheme: Scheme,
  members: [Dossier],
  unreliable: Set<Text>,
) -> List<ForgivenFinding>? {
  claim every season: Season {
    if dossiers.are_dossiers_of(members, season)
        and lapses.are_the_unreliable(unreliable, scheme, season) {
      are_all_true(result, scheme, season)
    }
  }

  if scheme.dated_leaf is none { return none }
  listed = members.flat_map(member => find_for_member(scheme, member, unreliable))
  prove every season: Season {
    every i, record in season.members {
      if dossiers.are_dossiers_of(members, season)
          and lapses.are_the_unreliable(unreliable, scheme, season) {
        has_all_own(listed, scheme, season, record)
      }
    }
  } by {
    more_has_all_own(
      find_for_member(scheme, members[i], unreliable),
      listed,
      scheme,
      season,
      record,
    )
  }

  listed
}

fn find_for_member(
  scheme: Scheme,
  member: Dossier,
  unreliable: Set<Text>,
) -> List<ForgivenFinding> {
  claim every season: Season {
    every record: Member {
      if dossiers.is_dossier_of(member, record, season)
          and lapses.are_the_unreliable(unreliable, scheme, season) {
        result.all(entry => is_own(entry, scheme, season, record))
          and has_all_own(result, scheme, season, record)
      }
    }
  }

  listed = member.farms.flat_map(farm => find_for_farm(scheme, member.id, farm, unreliable))

  prove every season: Season {
    every farm in member.farms {
      if dossiers.is_filed(farm, season) and lapses.are_the_unreliable(unreliable, scheme, season) {
        scheme.criteria.all(criterion => has_all_of(listed, scheme, season, farm.farm, criterion))
      }
    }
  }

  listed
}

// The sort is stable, so a day's findings stay in the order of their lapses and sides.
fn find_for_farm(
  scheme: Scheme,
  member: Id,
  farm: FarmDossier,
  unreliable: Set<Text>,
) -> List<ForgivenFinding> {
  claim every entry in result { entry.member == member }
  claim every season: Season {
    if dossiers.is_filed(farm, season) and lapses.are_the_unreliable(unreliable, scheme, season) {
      result.all(
        entry => scheme.criteria.any(
          criterion => is_true_of(entry, scheme, season, farm.farm, criterion)
        )
      )
        and scheme.criteria.all(
          criterion => has_all_of(result, scheme, season, farm.farm, criterion)
        )
    }
  }

  scheme.criteria
    .flat_map(criterion => find_for_lapse(member, farm, criterion, unreliable))
    .sorted_by(entry => entry.found)
}

fn find_for_lapse(
  member: Id,
  farm: FarmDossier,
  criterion: Criterion,
  unreliable: Set<Text>,
) -> List<ForgivenFinding> {
  claim every entry in result { entry.member == member }
  claim every scheme: Scheme {
    every season: Season {
      if dossiers.is_filed(farm, season) and lapses.are_the_unreliable(unreliable, scheme, season) {
        result.all(entry => is_true_of(entry, scheme, season, farm.farm, criterion))
          and has_all_of(result, scheme, season, farm.farm, criterion)
      }
    }
  }

  if criterion.grace_days == 0 { return [] }
  history = fates.history_of(farm, criterion, unreliable) else return []
  history.findings.filter_map(finding => entry_for(member, farm.farm, criterion, finding))
}

// It's none unless the finding was forgiven.
fn entry_for(member: Id, farm: Farm, criterion: Criterion, finding: Finding) -> ForgivenFinding? {
  :forgiven(closed) = finding.fate else return none
  ForgivenFinding {
    member,
    farm: farm.id,
    lapse: criterion.id,
    found: Date.from_day_number(finding.day),
    found_by: finding.by,
    closed: Date.from_day_number(closed),
  }
}
