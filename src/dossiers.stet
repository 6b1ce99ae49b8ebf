// Sorts a season's records by member and farm, which is how every rule looks at them.
import json { Json }
import ./consistency
import ./rulebook
import ../scheme { Id }
import ../season { Audit, Delivery, Farm, Inspection, Kg, Member, Season }

pub data Dossiers { members: List<Dossier>, outsiders: List<Outsider> }
pub data Dossier { id: Id, name: Text, farms: List<FarmDossier> }

pub data FarmDossier {
  farm: Farm,
  delivered: Kg,
  inspections: List<Inspection>,
  audits: List<Audit>,
}

// All the leaf that came from one farm that isn't in the register.
pub data Outsider { farm: Text, delivered: Kg }

pub Outsider is Json

pub spec fn delivered_by(member: Dossier) -> Int { member.farms.sum(farm => farm.delivered.units) }

// The dossier has all of the farm's visits, and no others.
pub spec fn is_filed(dossier: FarmDossier, season: Season) -> Bool {
  dossier.audits == season.audits.filter(audit => audit.farm == dossier.farm.id)
    and dossier.inspections == season.inspections.filter(visit => visit.farm == dossier.farm.id)
}

pub spec fn is_complete(dossier: FarmDossier, season: Season) -> Bool {
  is_filed(dossier, season)
    and dossier.delivered.units == rulebook.delivered(season.deliveries, dossier.farm.id)
}

pub spec fn is_dossier_of(dossier: Dossier, member: Member, season: Season) -> Bool {
  dossier.id == member.id
    and dossier.name == member.name
    and dossier.farms.size == member.farms.size
    and every i, filed in dossier.farms {
      filed.farm == member.farms[i] and is_complete(filed, season)
    }
}

pub spec fn are_dossiers_of(members: [Dossier], season: Season) -> Bool {
  members.size == season.members.size
    and every i, dossier in members { is_dossier_of(dossier, season.members[i], season) }
}

pub spec fn are_weighed(outsiders: [Outsider], season: Season) -> Bool {
  every outsider in outsiders {
    outsider.delivered.units == rulebook.delivered(season.deliveries, outsider.farm)
  }
}

spec fn weight_of(by_farm: Map<Text, Kg>, farm: Text) -> Int {
  if by_farm.get(farm) is some(kg) { kg.units } else { 0 }
}

// The season should have passed `consistency.check`.
pub fn compile(season: Season) -> Dossiers {
  // Every delivery is put down to a member or to an outsider, once.
  claim result.members.sum(member => delivered_by(member))
      + result.outsiders.sum(outsider => outsider.delivered.units)
    == season.deliveries.sum(delivery => delivery.kg.units)
  claim are_weighed(result.outsiders, season)
  claim every member in result.members {
    every farm in member.farms { is_filed(farm, season) }
  }

  claim if consistency.has_distinct_ids(season.register()) {
    are_dossiers_of(result.members, season)
  }

  inspections = season.inspections.group_by(inspection => inspection.farm)
  audits = season.audits.group_by(audit => audit.farm)
  var unclaimed = weigh(season.deliveries), members = List<Dossier>()
  spec is_distinct = consistency.has_distinct_ids(season.register())
  for i, member in season.members {
    spec earlier = season.members[..i].flat_map(other => other.farms)

    invariant members.size == i
    invariant every id: Text {
      not unclaimed.has(id) or weight_of(unclaimed, id) == rulebook.delivered(season.deliveries, id)
    }

    invariant if is_distinct {
      every at, done in members { is_dossier_of(done, season.members[at], season) }
    }

    invariant every id: Text {
      earlier.any(farm => farm.id == id)
        or weight_of(unclaimed, id) == rulebook.delivered(season.deliveries, id)
    }

    proof farms_are_apart(season, i)
    members.push(compile_member(member, inspections, audits, edit unclaimed))
    prove every farm in members[i].farms { is_filed(farm, season) }
    prove if is_distinct { is_dossier_of(members[i], member, season) }
  }

  outsiders =
    unclaimed.entry_list().map(entry => Outsider { farm: entry.key, delivered: entry.value })
  Dossiers { members, outsiders: outsiders.sorted_by(outsider => outsider.farm[..]) }
}

// Takes the member's leaf out of `unclaimed`.
fn compile_member(
  member: Member,
  inspections: Map<Id, List<Inspection>>,
  audits: Map<Id, List<Audit>>,
  edit unclaimed: Map<Text, Kg>,
) -> Dossier {
  claim delivered_by(result) + unclaimed.values().sum(kg => kg.units)
    == (old unclaimed).values().sum(kg => kg.units)
  claim every dossier in result.farms {
    dossier.audits == (audits.get(dossier.farm.id) else [])
      and dossier.inspections == (inspections.get(dossier.farm.id) else [])
  }

  claim result.id == member.id and result.name == member.name
  claim result.farms.size == member.farms.size
  claim every i, dossier in result.farms { dossier.farm == member.farms[i] }
  claim if consistency.has_distinct_ids(member.farms) {
    every dossier in result.farms {
      dossier.delivered.units == weight_of(old unclaimed, dossier.farm.id)
    }
  }

  claim every id: Text {
    member.farms.any(farm => farm.id == id)
      or weight_of(unclaimed, id) == weight_of(old unclaimed, id)
  }

  claim every id: Text {
    not unclaimed.has(id) or unclaimed.get(id) == (old unclaimed).get(id)
  }

  var farms = List<FarmDossier>()
  for i, farm in member.farms {
    invariant farms.size == i and every at, done in farms { done.farm == member.farms[at] }

    invariant every id: Text {
      member.farms[..i].any(done => done.id == id)
        or weight_of(unclaimed, id) == weight_of(old unclaimed, id)
    }

    farms.push(FarmDossier {
      farm,
      delivered: unclaimed.swap_remove(farm.id) else 0,
      inspections: inspections.get(farm.id) else [],
      audits: audits.get(farm.id) else [],
    })
  }

  Dossier { id: member.id, name: member.name, farms }
}

fn weigh(deliveries: [Delivery]) -> Map<Text, Kg> {
  claim result.values().sum(kg => kg.units) == deliveries.sum(delivery => delivery.kg.units)
  claim every id: Text { weight_of(result, id) == rulebook.delivered(deliveries, id) }

  var by_farm = Map<Text, Kg>()
  for i, delivery in deliveries {
    invariant every id: Text {
      weight_of(by_farm, id) == rulebook.delivered(deliveries[..i], id)
    }

    by_farm.get_or_insert(delivery.farm, 0) += delivery.kg
  }

  by_farm
}

// A member's farms differ from each other, and from those of the members before.
proof fn farms_are_apart(season: Season, at: Int) {
  require 0 <= at < season.members.size

  spec earlier = season.members[..at].flat_map(member => member.farms)
  spec own = season.members[at].farms

  claim season.members[..at + 1].flat_map(member => member.farms) == earlier + own
  claim if consistency.has_distinct_ids(season.register()) {
    consistency.has_distinct_ids(own)
      and every farm in own { not earlier.any(other => other.id == farm.id) }
  }
}
