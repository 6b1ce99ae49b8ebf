// Decides each member's standing, from what was found on the member's own farms.
import json { Json }
import ./dossiers { Dossier, FarmDossier }
import ./harvest { Yield }
import ./lapses { Lapse }
import ./rulebook
import ../scheme { Id, Scheme }
import ../season { Farm, Kg, Member, Season }

pub table Standing | may_sell_certified: Bool {
  good             | true
  warned           | true
  unverified       | false
  suspended        | false
}

pub data Findings { id: Id, name: Text, standing: Standing, farms: List<FarmFindings> }

pub data FarmFindings {
  farm: Farm,
  is_inspected: Bool,
  is_audited: Bool,
  is_verified: Bool,  // The auditor or a reliable inspector has seen it.
  open_lapses: List<Lapse>,
  yield: Yield,
  delivered: Kg,
  plausible: Kg,  // As much of `delivered` as it could have grown.
}

pub FarmFindings is Json

// Each farm is verified, and has no open lapse that's worse than a warning.
pub spec fn are_in_order(farms: [FarmFindings]) -> Bool {
  every farm in farms {
    farm.is_verified and every lapse in farm.open_lapses { lapse.consequence is :warns }
  }
}

// No farm is credited with more than it delivered or could have grown.
pub spec fn are_capped(scheme: Scheme, farms: [FarmFindings]) -> Bool {
  every farm in farms {
    farm.plausible <= farm.delivered
      and harvest.could_grow(scheme.harvest, farm.farm.hectares, farm.plausible.units)
  }
}

// What's reported of the farm is what the season's records show.
pub spec fn is_true_of_farm(
  found: FarmFindings,
  scheme: Scheme,
  season: Season,
  farm: Farm,
) -> Bool {
  found.farm == farm
    and found.is_inspected == rulebook.is_inspected(season, farm)
    and found.is_audited == rulebook.is_audited(season, farm)
    and found.is_verified == rulebook.is_verified(scheme, season, farm)
    and lapses.are_true_of(found.open_lapses, scheme, season, farm)
    and found.yield == rulebook.yield(scheme, season, farm)
    and found.delivered.units == rulebook.delivered(season.deliveries, farm.id)
    and found.plausible.units == rulebook.plausible(scheme, season, farm)
}

pub spec fn are_true_of(
  farms: [FarmFindings],
  scheme: Scheme,
  season: Season,
  member: Member,
) -> Bool {
  farms.size == member.farms.size
    and every i, found in farms { is_true_of_farm(found, scheme, season, member.farms[i]) }
}

pub spec fn is_true_of(found: Findings, scheme: Scheme, season: Season, member: Member) -> Bool {
  found.id == member.id
    and found.name == member.name
    and found.standing == rulebook.standing_of(scheme, season, member)
    and are_true_of(found.farms, scheme, season, member)
}

pub spec fn are_all_true(members: [Findings], scheme: Scheme, season: Season) -> Bool {
  members.size == season.members.size
    and every i, found in members { is_true_of(found, scheme, season, season.members[i]) }
}

pub fn has_fatal_lapse(member: Findings) -> Bool {
  member.farms.any(farm => farm.open_lapses.any(lapse => lapse.consequence is :fails_group))
}

pub fn examine(scheme: Scheme, member: Dossier, unreliable: Set<Text>) -> Findings {
  claim result.farms.sum(farm => farm.delivered.units) == dossiers.delivered_by(member)
  claim result.standing.may_sell_certified == are_in_order(result.farms)
  claim are_capped(scheme, result.farms)
  claim every season: Season {
    every record: Member {
      if dossiers.is_dossier_of(member, record, season)
          and lapses.are_the_unreliable(unreliable, scheme, season) {
        is_true_of(result, scheme, season, record)
      }
    }
  }

  farms = member.farms.map(farm => examine_farm(scheme, farm, unreliable))
  Findings { id: member.id, name: member.name, standing: decide(farms), farms }
}

fn examine_farm(scheme: Scheme, dossier: FarmDossier, unreliable: Set<Text>) -> FarmFindings {
  claim every season: Season {
    if dossiers.is_complete(dossier, season)
        and lapses.are_the_unreliable(unreliable, scheme, season) {
      is_true_of_farm(result, scheme, season, dossier.farm)
    }
  }

  hectares = dossier.farm.hectares
  is_audited = not dossier.audits.is_empty()
  FarmFindings {
    farm: dossier.farm,
    is_inspected: not dossier.inspections.is_empty(),
    is_audited,
    is_verified: is_audited
      or dossier.inspections.any(visit => not unreliable.has(visit.inspector)),
    open_lapses: lapses.still_open(scheme, dossier, unreliable),
    yield: harvest.judge(scheme.harvest, hectares, dossier.delivered),
    delivered: dossier.delivered,
    plausible: harvest.plausible_part(scheme.harvest, hectares, dossier.delivered),
  }
}

// The worst farm decides, since a member can pass one farm's leaf off as another's.
fn decide(farms: [FarmFindings]) -> Standing {
  claim result.may_sell_certified == are_in_order(farms)
  claim every scheme: Scheme {
    every season: Season {
      every member: Member {
        if are_true_of(farms, scheme, season, member) {
          result == rulebook.standing_of(scheme, season, member)
        }
      }
    }
  }

  if farms.any(farm => farm.open_lapses.any(lapse => lapse.consequence is not :warns)) {
    :suspended
  } else if farms.any(farm => not farm.is_verified) {
    :unverified
  } else if farms.any(farm => not farm.open_lapses.is_empty() or farm.yield is not :plausible) {
    :warned
  } else {
    :good
  }
}

pub proof fn leaf_is_own(farms: [FarmFindings], scheme: Scheme, season: Season, member: Member) {
  require are_true_of(farms, scheme, season, member)

  claim farms.sum(found => found.delivered.units)
    == member.farms.sum(farm => rulebook.delivered(season.deliveries, farm.id))
  claim farms.sum(found => found.plausible.units)
    == member.farms.sum(farm => rulebook.plausible(scheme, season, farm))
}
