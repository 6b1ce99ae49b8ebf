// Lists the findings that a grace forgave, so that an auditor can see them though they give no
// span.
import json { Json }
import time { Date, DayNumber, epoch_day }
import ./lapses { Visitor }
import ./rulebook
import ../scheme { Criterion, Id, Scheme }
import ../season { Farm, Season }

// It stands for all of one side's visits that found this lapse on this farm and day.
pub data ForgivenFinding {
  member: Id,
  farm: Id,
  lapse: Id,
  found: Date,
  found_by: Visitor,
  closed: Date,  // The day of the first visit that closed it.
}

pub ForgivenFinding is Json

pub spec fn has_finding(
  listed: [ForgivenFinding],
  farm: Id,
  lapse: Id,
  by: Visitor,
  found: Int,
) -> Bool {
  any entry in listed {
    entry.farm == farm
      and entry.lapse == lapse
      and entry.found_by == by
      and epoch_day(entry.found) == found
  }
}

// The records forgive this finding of the lapse, and first close it on the day that it gives.
spec fn is_true_of(
  entry: ForgivenFinding,
  scheme: Scheme,
  season: Season,
  farm: Farm,
  criterion: Criterion,
) -> Bool {
  found = epoch_day(entry.found)
  entry.farm == farm.id
    and entry.lapse == criterion.id
    and rulebook.is_forgiven(scheme, season, farm, criterion, entry.found_by, found)
    and rulebook.is_first_closed_on(
      scheme,
      season,
      farm,
      criterion.id,
      entry.found_by,
      found,
      epoch_day(entry.closed),
    )
}

spec fn has_all_of(
  listed: [ForgivenFinding],
  scheme: Scheme,
  season: Season,
  farm: Farm,
  criterion: Criterion,
) -> Bool {
  every by: Visitor {
    every found: DayNumber {
      if rulebook.is_forgiven(scheme, season, farm, criterion, by, found) {
        has_finding(listed, farm.id, criterion.id, by, found)
      }
    }
  }
}

// With `dated_leaf`, the list has every finding that the records forgive, and no other.
pub spec fn are_all_true(findings: List<ForgivenFinding>?, scheme: Scheme, season: Season) -> Bool {
  (findings is none) == (scheme.dated_leaf is none)
    and if findings is some(listed) {
      every entry in listed {
        any member in season.members {
          entry.member == member.id and any farm in member.farms {
            scheme.criteria.any(criterion => is_true_of(entry, scheme, season, farm, criterion))
          }
        }
      }
        and every member in season.members {
          every farm in member.farms {
            scheme.criteria.all(criterion => has_all_of(listed, scheme, season, farm, criterion))
          }
        }
    }
}
