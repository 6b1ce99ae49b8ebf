// Compares the inspectors' findings with the auditor's, to tell a lapse that slipped past once from
// an inspector who keeps missing them.
import json { Json }
import time { Date }
import ./consistency
import ./dossiers { Dossier, FarmDossier }
import ./lapses
import ./rulebook
import ../scheme { Id, Scheme }
import ../season { Audit, Inspection, Member, Season }

pub data Review {
  inspector: Id,
  members_compared: Size,  // The members at whose farms the auditor checked this inspector's work.
  members_missed: Size,
  is_unreliable: Bool,
  misses: List<Comparison>,
}

pub Review is Json

// An inspection beside the audit that followed it. `missed` lists the lapses that only the auditor
// found.
pub data Comparison {
  member: Id,
  farm: Id,
  inspector: Id,
  inspected: Date,
  audited: Date,
  missed: List<Id>,
}

pub spec fn has_repeats(review: Review) -> Bool {
  any first in review.misses {
    any second in review.misses { first.member != second.member }
  }
}

// The review's counts and finding are what the season's records show.
pub spec fn is_true_of(review: Review, scheme: Scheme, season: Season, inspector: Text) -> Bool {
  review.inspector == inspector
    and review.members_compared
      == season.members.count(member => rulebook.was_checked(scheme, season, inspector, member))
    and review.members_missed == rulebook.members_missed(scheme, season, inspector)
    and review.is_unreliable == rulebook.is_unreliable(scheme, season, inspector)
    and every member in season.members {
      review.misses.any(miss => miss.member == member.id)
        == rulebook.missed(scheme, season, inspector, member)
    }
}

pub spec fn are_all_true(reviews: [Review], scheme: Scheme, season: Season) -> Bool {
  reviews.size == season.inspectors.size
    and every i, review in reviews { is_true_of(review, scheme, season, season.inspectors[i]) }
}

pub spec fn can_review(scheme: Scheme, season: Season, members: [Dossier]) -> Bool {
  dossiers.are_dossiers_of(members, season)
    and season.members.all_distinct(member => member.id)
    and scheme.criteria.all_distinct(criterion => criterion.id)
}

// Returns a review of each inspector, in order. The dossiers are all that it sees, so its claims
// say what holds for `every season` that they could have been compiled from.
pub fn review_all(scheme: Scheme, inspectors: [Id], members: [Dossier]) -> List<Review> {
  claim every review in result {
    if review.is_unreliable { has_repeats(review) }
  }

  claim result.size == inspectors.size
  claim every season: Season {
    if can_review(scheme, season, members) {
      every i, review in result { is_true_of(review, scheme, season, inspectors[i]) }
    }
  }

  comparisons = compare_all(scheme, members)
  inspectors.map(inspector => review(scheme, inspector, comparisons))
}

pub fn unreliable_ids(reviews: [Review]) -> Set<Text> {
  claim every scheme: Scheme {
    every season: Season {
      if consistency.is_consistent(scheme, season) and are_all_true(reviews, scheme, season) {
        lapses.are_the_unreliable(result, scheme, season)
      }
    }
  }

  Set<Text>.of(reviews.filter(review => review.is_unreliable).map(review => review.inspector))
}

// The comparisons show whether the inspector was checked at this member's farms, and missed a
// lapse.
spec fn tell_of(
  comparisons: [Comparison],
  scheme: Scheme,
  season: Season,
  inspector: Text,
  member: Member,
) -> Bool {
  comparisons.any(each => each.member == member.id and each.inspector == inspector)
      == rulebook.was_checked(scheme, season, inspector, member)
    and comparisons.any(
      each => each.member == member.id
        and each.inspector == inspector
        and not each.missed.is_empty()
    ) == rulebook.missed(scheme, season, inspector, member)
}

spec fn are_of_members(comparisons: [Comparison], members: [Member]) -> Bool {
  members.all_distinct(member => member.id)
    and every comparison in comparisons { members.any(member => member.id == comparison.member) }
}

spec fn tell_of_all(comparisons: [Comparison], scheme: Scheme, season: Season) -> Bool {
  are_of_members(comparisons, season.members) and every inspector: Text {
    every member in season.members { tell_of(comparisons, scheme, season, inspector, member) }
  }
}

fn compare_all(scheme: Scheme, members: [Dossier]) -> List<Comparison> {
  claim every season: Season {
    if can_review(scheme, season, members) { tell_of_all(result, scheme, season) }
  }

  members.flat_map(member => compare_member(scheme, member))
}

fn compare_member(scheme: Scheme, member: Dossier) -> List<Comparison> {
  claim every comparison in result { comparison.member == member.id }
  claim every season: Season {
    every record: Member {
      if dossiers.is_dossier_of(member, record, season)
          and scheme.criteria.all_distinct(criterion => criterion.id) {
        every inspector: Text { tell_of(result, scheme, season, inspector, record) }
      }
    }
  }

  member.farms.flat_map(farm => compare_farm(scheme, member.id, farm))
}

// `criterion` finds the right one only if no id is repeated.
pub spec fn can_compare(scheme: Scheme, season: Season, farm: FarmDossier) -> Bool {
  dossiers.is_filed(farm, season) and scheme.criteria.all_distinct(criterion => criterion.id)
}

spec fn is_about(
  comparison: Comparison,
  scheme: Scheme,
  season: Season,
  visit: Inspection,
) -> Bool {
  comparison.inspector == visit.inspector
    and (not comparison.missed.is_empty()) == rulebook.is_miss(scheme, season, visit)
}

fn compare_farm(scheme: Scheme, member: Id, farm: FarmDossier) -> List<Comparison> {
  claim every comparison in result { comparison.member == member }
  claim every season: Season {
    every inspector: Text {
      if can_compare(scheme, season, farm) {
        result.any(comparison => comparison.inspector == inspector)
            == rulebook.was_checked_at(scheme, season, inspector, farm.farm)
          and result.any(
            comparison => comparison.inspector == inspector and not comparison.missed.is_empty()
          ) == rulebook.missed_at(scheme, season, inspector, farm.farm)
      }
    }
  }

  visits = distinct_visits(farm.inspections)
  comparisons = visits.filter_map(visit => compare(scheme, member, farm, visit))

  // Each comparison comes from a visit, each checked visit that was kept has a comparison, and a
  // visit that was dropped as a duplicate has a kept one that stands for it.
  prove every season: Season {
    if can_compare(scheme, season, farm) {
      every comparison in comparisons {
        any visit in season.inspections {
          visit.farm == farm.farm.id
            and rulebook.is_checked(scheme, season, visit)
            and is_about(comparison, scheme, season, visit)
        }
      }
    }
  }

  prove every season: Season {
    if can_compare(scheme, season, farm) {
      every visit in visits {
        if rulebook.is_checked(scheme, season, visit) {
          comparisons.any(comparison => is_about(comparison, scheme, season, visit))
        }
      }
    }
  }

  prove every season: Season {
    if can_compare(scheme, season, farm) {
      every visit in farm.inspections {
        any kept in visits {
          kept.inspector == visit.inspector
            and rulebook.is_checked(scheme, season, kept)
              == rulebook.is_checked(scheme, season, visit)
            and rulebook.is_miss(scheme, season, kept) == rulebook.is_miss(scheme, season, visit)
        }
      }
    }
  }

  comparisons
}

// In order of date, and with one for each inspector on each day.
fn distinct_visits(inspections: [Inspection]) -> List<Inspection> {
  claim every visit in result { inspections.has(visit) }
  claim every visit in inspections {
    result.any(kept => kept.date == visit.date and kept.inspector == visit.inspector)
  }

  var visits = inspections.sorted_by(visit => (visit.date, visit.inspector[..]))
  visits.dedup_by(visit => (visit.date, visit.inspector))
  visits
}

fn review(scheme: Scheme, inspector: Id, comparisons: [Comparison]) -> Review {
  claim if result.is_unreliable { has_repeats(result) }
  claim every season: Season {
    if tell_of_all(comparisons, scheme, season) { is_true_of(result, scheme, season, inspector) }
  }

  own = comparisons.filter(comparison => comparison.inspector == inspector)
  misses = own.filter(comparison => not comparison.missed.is_empty())
  prove every season: Season {
    if tell_of_all(comparisons, scheme, season) {
      are_of_members(own, season.members)
        and are_of_members(misses, season.members)
        and every member in season.members {
          own.any(each => each.member == member.id)
              == rulebook.was_checked(scheme, season, inspector, member)
            and misses.any(each => each.member == member.id)
              == rulebook.missed(scheme, season, inspector, member)
        }
    }
  }

  members_missed = count_members(misses)
  Review {
    inspector,
    members_compared: count_members(own),
    members_missed,
    is_unreliable: members_missed >= scheme.inspectors.unreliable_at_members,
    misses,
  }
}

fn count_members(comparisons: [Comparison]) -> Size {
  claim every season: Season {
    if are_of_members(comparisons, season.members) {
      result == season.members.count(member => comparisons.any(each => each.member == member.id))
    }
  }

  ids = Set.of(comparisons.map(comparison => comparison.member))
  prove every season: Season {
    if are_of_members(comparisons, season.members) {
      ids.size == season.members.count(member => comparisons.any(each => each.member == member.id))
    }
  } by {
    one_id_each(ids.keys(), season.members, comparisons)
  }

  ids.size
}

// There are as many ids in the comparisons as there are members whom they name.
proof fn one_id_each(ids: [Id], members: [Member], comparisons: [Comparison]) {
  require are_of_members(comparisons, members), ids.all_distinct(id => id)
  require every id in ids { comparisons.any(each => each.member == id) }
  require every each in comparisons { ids.has(each.member) }

  claim ids.size == members.count(member => comparisons.any(each => each.member == member.id))

  spec named = members.filter(member => comparisons.any(each => each.member == member.id))
  pigeonhole(named, member => member.id, ids)
  pigeonhole(ids, id => id, named.map(member => member.id))
}

// Visits by one side on one day are read together, so the order of the records doesn't matter.
fn compare(scheme: Scheme, member: Id, farm: FarmDossier, inspection: Inspection) -> Comparison? {
  claim if result is some(comparison) {
    comparison.member == member and comparison.inspector == inspection.inspector
  }

  claim every season: Season {
    if can_compare(scheme, season, farm) and inspection.farm == farm.farm.id {
      (result is not none) == rulebook.is_checked(scheme, season, inspection)
        and (result is some(comparison) and not comparison.missed.is_empty())
          == rulebook.is_miss(scheme, season, inspection)
    }
  }

  inspected = inspection.date
  audited = try next_audit_date(farm, inspection)
  if not is_recent(scheme, inspected, audited) { return none }
  Comparison {
    member,
    farm: farm.farm.id,
    inspector: inspection.inspector,
    inspected,
    audited,
    missed: missed_lapses(scheme, farm, inspection, audited),
  }
}

pub fn missed_lapses(
  scheme: Scheme,
  farm: FarmDossier,
  inspection: Inspection,
  audited: Date,
) -> List<Id> {
  claim every season: Season {
    if can_compare(scheme, season, farm) and inspection.farm == farm.farm.id {
      (not result.is_empty()) == any audit in farm.audits {
        audit.date == audited
          and audit.lapses.any(lapse => rulebook.is_overlooked(scheme, season, inspection, lapse))
      }
    }
  }

  claim every season: Season {
    every lapse: Id {
      if can_compare(scheme, season, farm) and inspection.farm == farm.farm.id {
        result.has(lapse)
          == (farm.audits.any(audit => audit.date == audited and audit.lapses.has(lapse))
            and rulebook.is_overlooked(scheme, season, inspection, lapse))
      }
    }
  }

  found = found_on(farm.audits, audited)
  missed = found.filter(lapse => is_missed(scheme, farm, inspection, lapse))
  prove (not missed.is_empty()) == found.any(lapse => is_missed(scheme, farm, inspection, lapse))
  missed.sorted()
}

// Lists each lapse once.
pub fn found_on(audits: [Audit], date: Date) -> List<Id> {
  claim every lapse in result {
    audits.any(audit => audit.date == date and audit.lapses.has(lapse))
  }

  claim every audit in audits {
    every lapse in audit.lapses {
      if audit.date == date { result.has(lapse) }
    }
  }

  Set.of(audits.filter(audit => audit.date == date).flat_map(audit => audit.lapses)).keys()
}

pub fn is_missed(scheme: Scheme, farm: FarmDossier, inspection: Inspection, lapse: Id) -> Bool {
  claim every season: Season {
    if can_compare(scheme, season, farm) and inspection.farm == farm.farm.id {
      result == rulebook.is_overlooked(scheme, season, inspection, lapse)
    }
  }

  scheme.criterion(lapse).counts_as_miss
    and not farm.inspections.any(other => other.date == inspection.date and other.lapses.has(lapse))
}

// Only the first audit after an inspection can test it, since what a later one adds is new.
pub fn next_audit_date(farm: FarmDossier, inspection: Inspection) -> Date? {
  claim if result is some(date) { farm.audits.any(audit => audit.date == date) }
  claim every season: Season {
    if dossiers.is_filed(farm, season) and inspection.farm == farm.farm.id {
      every audit in farm.audits {
        (result == audit.date) == rulebook.is_next_audit(season, inspection, audit)
      }
    }
  }

  inspected = inspection.date
  audited = try farm.audits.map(audit => audit.date).filter(date => date >= inspected).min()

  // An inspection on the audit's own day doesn't replace an earlier one. Otherwise an inspector who
  // walked the farm with the auditor could copy the findings, and cover up a miss.
  if farm.inspections.any(other => inspected < other.date < audited) { return none }
  audited
}

// Whether an inspector still answers for what the audit found.
pub fn is_recent(scheme: Scheme, inspected: Date, audited: Date) -> Bool {
  limit = scheme.inspectors.compare_within_days else return true
  time.days_between(inspected, audited) <= limit
}
