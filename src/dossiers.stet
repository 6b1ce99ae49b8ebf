// Sorts a season's records by member and farm, which is how every rule looks at them.
import json { Json }
import ./scheme { Id }
import ./season { Audit, Delivery, Farm, Inspection, Kg, Member, Season }

pub data Dossiers { members: List<Dossier>, outsiders: List<Outsider> }
pub data Dossier { id: Id, name: Text, farms: List<FarmDossier> }

pub data FarmDossier {
  farm: Farm,
  delivered: Kg,
  inspections: List<Inspection>,
  audits: List<Audit>,
}

// All the leaf that came from one farm that isn't in the register.
pub data Outsider { farm: Text, delivered: Kg }

pub Outsider is Json

pub spec fn delivered_by(member: Dossier) -> Int { member.farms.sum(farm => farm.delivered.units) }

// The dossier has all of the farm's visits, and no others.
pub spec fn is_filed(dossier: FarmDossier, season: Season) -> Bool {
  dossier.audits == season.audits.filter(audit => audit.farm == dossier.farm.id)
    and dossier.inspections == season.inspections.filter(visit => visit.farm == dossier.farm.id)
}

// The season should have passed `consistency.check`.
pub fn compile(season: Season) -> Dossiers {
  // Every delivery is put down to a member or to an outsider, once.
  claim result.members.sum(member => delivered_by(member))
      + result.outsiders.sum(outsider => outsider.delivered.units)
    == season.deliveries.sum(delivery => delivery.kg.units)
  claim every member in result.members {
    every farm in member.farms { is_filed(farm, season) }
  }

  inspections = season.inspections.group_by(inspection => inspection.farm)
  audits = season.audits.group_by(audit => audit.farm)
  var unclaimed = weigh(season.deliveries), members = List<Dossier>()
  for member in season.members {
    members.push(compile_member(member, inspections, audits, edit unclaimed))
  }

  outsiders =
    unclaimed.entry_list().map(entry => Outsider { farm: entry.key, delivered: entry.value })
  Dossiers { members, outsiders: outsiders.sorted_by(outsider => outsider.farm[..]) }
}

// Takes the member's leaf out of `unclaimed`.
fn compile_member(
  member: Member,
  inspections: Map<Id, List<Inspection>>,
  audits: Map<Id, List<Audit>>,
  edit unclaimed: Map<Text, Kg>,
) -> Dossier {
  claim delivered_by(result) + unclaimed.values().sum(kg => kg.units)
    == (old unclaimed).values().sum(kg => kg.units)
  claim every dossier in result.farms {
    dossier.audits == (audits.get(dossier.farm.id) else [])
      and dossier.inspections == (inspections.get(dossier.farm.id) else [])
  }

  var farms = List<FarmDossier>()
  for farm in member.farms {
    farms.push(FarmDossier {
      farm,
      delivered: unclaimed.swap_remove(farm.id) else 0,
      inspections: inspections.get(farm.id) else [],
      audits: audits.get(farm.id) else [],
    })
  }

  Dossier { id: member.id, name: member.name, farms }
}

fn weigh(deliveries: [Delivery]) -> Map<Text, Kg> {
  claim result.values().sum(kg => kg.units) == deliveries.sum(delivery => delivery.kg.units)

  var by_farm = Map<Text, Kg>()
  for delivery in deliveries { by_farm.get_or_insert(delivery.farm, 0) += delivery.kg }
  by_farm
}
