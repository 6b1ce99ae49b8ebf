// Checks that the auditor visited enough farms, and enough of each kind.
import json { Json }
import ./rulebook
import ../scheme { Id, Kind, Quota, Scheme }
import ../season { Audit, Farm }

// `kinds` is in the scheme's order.
pub data Sample { overall: Coverage, kinds: List<KindCoverage> }
pub data KindCoverage { kind: Id, coverage: Coverage }

// These all count farms, and not visits.
pub data Coverage { farms: Size, required: Size, audited: Size }

pub Sample is Json

pub fn Coverage.shortfall(self) -> Size { max(@required - @audited, 0) }

pub fn Sample.is_complete(self) -> Bool {
  @overall.shortfall() == 0 and @kinds.all(kind => kind.coverage.shortfall() == 0)
}

pub fn is_of_kind(farm: Farm, kind: Kind) -> Bool {
  claim result == rulebook.is_of_kind(farm, kind)

  farm.kinds.has(kind.id) or (kind.from_hectares is some(least) and farm.hectares >= least)
}

// Whether visiting this many of a set of farms is enough. Visiting them all always is.
pub spec fn meets(quota: Quota, visited: Int, farms: Int) -> Bool {
  visited >= farms
    or (visited >= quota.at_least
      and visited * 10_000 >= farms * quota.percent.units
      and (not quota.square_root or visited * visited >= farms))
}

// How many of the farms were audited, however many times each was.
pub spec fn audited_count(farms: [Farm], audits: [Audit]) -> Int {
  farms.count(farm => audits.any(audit => audit.farm == farm.id))
}

pub spec fn is_enough(quota: Quota, farms: [Farm], audits: [Audit]) -> Bool {
  meets(quota, audited_count(farms, audits), farms.size)
}

pub spec fn satisfies(scheme: Scheme, farms: [Farm], audits: [Audit]) -> Bool {
  is_enough(scheme.sample, farms, audits) and every kind in scheme.kinds {
    is_enough(kind.sample, farms.filter(farm => rulebook.is_of_kind(farm, kind)), audits)
  }
}

pub fn measure(scheme: Scheme, farms: [Farm], audits: [Audit]) -> Sample {
  claim result.overall.audited == audited_count(farms, audits)
  claim result.is_complete() == satisfies(scheme, farms, audits)

  kinds = scheme.kinds.map(kind => KindCoverage {
    kind: kind.id,
    coverage: cover(kind.sample, farms.filter(farm => is_of_kind(farm, kind)), audits),
  })

  Sample { overall: cover(scheme.sample, farms, audits), kinds }
}

fn cover(quota: Quota, farms: [Farm], audits: [Audit]) -> Coverage {
  claim result.audited == audited_count(farms, audits)
  claim (result.audited >= result.required) == is_enough(quota, farms, audits)

  audited = Set.of(audits.map(audit => audit.farm))
  Coverage {
    farms: farms.size,
    required: required(quota, farms.size),
    audited: farms.count(farm => audited.has(farm.id)),
  }
}

// The fewest farms that meet the quota.
fn required(quota: Quota, farms: Size) -> Size {
  claim every visited: Size { (visited >= result) == meets(quota, visited, farms) }

  share = (farms * quota.percent.units).ceil_div(10_000)
  root = if quota.square_root and farms > 0 { (farms - 1).isqrt() + 1 } else { 0 }
  min(farms, max(quota.at_least, max(share, root)))
}

// Going back to a farm brings a sample no closer to being complete.
pub proof fn second_visit_adds_nothing(
  scheme: Scheme,
  farms: [Farm],
  audits: [Audit],
  again: Audit,
) {
  require audits.any(audit => audit.farm == again.farm)

  claim audited_count(farms, audits + [again]) == audited_count(farms, audits)
  claim satisfies(scheme, farms, audits + [again]) == satisfies(scheme, farms, audits)
}
