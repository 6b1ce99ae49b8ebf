// Compares the inspectors' findings with the auditor's, to tell a lapse that slipped past once from
// an inspector who keeps missing them.
import json { Json }
import time { Date }
import ./dossiers { Dossier, FarmDossier }
import ./scheme { Id, InspectorRules, Scheme }
import ./season { Inspection }

pub data Review {
  inspector: Id,
  members_compared: Size,  // The members at whose farms the auditor checked this inspector's work.
  members_missed: Size,
  is_unreliable: Bool,
  misses: List<Comparison>,
}

pub Review is Json

// An inspection beside the audit that followed it. `missed` lists the lapses that only the auditor
// found.
pub data Comparison {
  member: Id,
  farm: Id,
  inspector: Id,
  inspected: Date,
  audited: Date,
  missed: List<Id>,
}

pub spec fn has_repeats(review: Review) -> Bool {
  any first in review.misses {
    any second in review.misses { first.member != second.member }
  }
}

// Returns a review of each inspector, in order.
pub fn review_all(scheme: Scheme, inspectors: [Id], members: [Dossier]) -> List<Review> {
  claim every review in result {
    if review.is_unreliable { has_repeats(review) }
  }

  var comparisons = List<Comparison>()
  for member in members {
    for farm in member.farms {
      for inspection in distinct_visits(farm.inspections) {
        if compare(scheme, member.id, farm, inspection) is some(comparison) {
          comparisons.push(comparison)
        }
      }
    }
  }

  inspectors.map(inspector => review(scheme.inspectors, inspector, comparisons))
}

// In order of date, and with one for each inspector on each day.
fn distinct_visits(inspections: [Inspection]) -> List<Inspection> {
  var visits = inspections.sorted_by(visit => (visit.date, visit.inspector[..]))
  visits.dedup_by(visit => (visit.date, visit.inspector))
  visits
}

fn review(rules: InspectorRules, inspector: Id, comparisons: [Comparison]) -> Review {
  claim if result.is_unreliable { has_repeats(result) }

  own = comparisons.filter(comparison => comparison.inspector == inspector)
  misses = own.filter(comparison => not comparison.missed.is_empty())
  members_missed = count_members(misses)
  Review {
    inspector,
    members_compared: count_members(own),
    members_missed,
    is_unreliable: members_missed >= rules.unreliable_at_members,
    misses,
  }
}

fn count_members(comparisons: [Comparison]) -> Size {
  Set.of(comparisons.map(comparison => comparison.member)).size
}

// Visits by one side on one day are read together, so the order of the records doesn't matter.
fn compare(scheme: Scheme, member: Id, farm: FarmDossier, inspection: Inspection) -> Comparison? {
  inspected = inspection.date
  audited = try comparable_audit_date(scheme.inspectors, farm, inspected)
  found = farm.audits.filter(audit => audit.date == audited).flat_map(audit => audit.lapses)
  missed = Set.of(found).keys().filter(lapse => {
    scheme.criterion(lapse).counts_as_miss
      and not farm.inspections.any(other => other.date == inspected and other.lapses.has(lapse))
  })

  Comparison {
    member,
    farm: farm.farm.id,
    inspector: inspection.inspector,
    inspected,
    audited,
    missed: missed.sorted(),
  }
}

// Only the first audit after an inspection can test it, since what a later one adds is new.
fn comparable_audit_date(rules: InspectorRules, farm: FarmDossier, inspected: Date) -> Date? {
  audited = try farm.audits.map(audit => audit.date).filter(date => date >= inspected).min()

  // An inspection on the audit's own day doesn't replace an earlier one. Otherwise an inspector who
  // walked the farm with the auditor could copy the findings, and cover up a miss.
  if farm.inspections.any(other => inspected < other.date < audited) { return none }
  if rules.compare_within_days is some(limit) and time.days_between(inspected, audited) > limit {
    return none
  }

  audited
}
