// Lists the farms to visit again, who should go, and why.
import json { Json }
import ./lapses { Visitor }
import ./rota { Candidate, Rota }
import ./sample { Sample }
import ../scheme { Id, Scheme }
import ../season { Farm }
import ./standing { FarmFindings, Findings }

pub table Reason       | visitor: Visitor {
  sample               | :auditor
  auditor_lapse        | :auditor
  inspector_lapse      | :inspector
  never_inspected      | :inspector
  unreliable_inspector | :inspector
  harvest_too_high     | :inspector
  harvest_too_low      | :inspector
}

pub data Revisit { farm: Id, member: Id, by: Visitor, reasons: List<Reason> }

pub Revisit is Json

// The auditor's visits come first, each side's in the register's order. A farm may need both.
pub fn plan(
  scheme: Scheme,
  members: [Findings],
  coverage: Sample,
  take rota: Rota,
) -> List<Revisit> {
  to_sample = complete_sample(scheme, members.flat_map(member => member.farms), coverage, rota)
  var revisits = List<Revisit>()
  for by in Visitor.all {
    for member in members {
      for farm in member.farms {
        reasons =
          Reason.all.filter(reason => reason.visitor == by and applies(reason, farm, to_sample))
        if reasons.is_empty() { continue }
        revisits.push(Revisit { farm: farm.farm.id, member: member.id, by, reasons })
      }
    }
  }

  revisits
}

fn applies(reason: Reason, farm: FarmFindings, to_sample: Set<Text>) -> Bool {
  match reason {
    :sample => to_sample.has(farm.farm.id)
    :auditor_lapse => farm.open_lapses.any(lapse => lapse.found_by is :auditor)
    :inspector_lapse => farm.open_lapses.any(lapse => lapse.found_by is :inspector)
    :never_inspected => not farm.is_inspected
    :unreliable_inspector => farm.is_inspected and not farm.is_verified
    :harvest_too_high => farm.yield is :too_high
    :harvest_too_low => farm.yield is :too_low
  }
}

// Picks unaudited farms that would complete the sample, first for the kinds and then for the
// overall quota, in the order of `Rota.comes_first`. That makes a short list, though not always the
// shortest.
fn complete_sample(
  scheme: Scheme,
  farms: [FarmFindings],
  coverage: Sample,
  take rota: Rota,
) -> Set<Text> {
  var gaps = coverage.kinds.map(kind => Int(kind.coverage.shortfall()))
  var for_kinds = List<Candidate>()
  for at, farm in farms {
    filled = gaps_filled(scheme, gaps, farm.farm)
    if farm.is_audited or filled.is_empty() { continue }
    for_kinds.push(Candidate { farm: at, gaps_filled: filled.size, is_in_doubt: is_in_doubt(farm) })
  }

  var picked = Set<Text>()
  rota.offer(for_kinds, at => {
    filled = gaps_filled(scheme, gaps, farms[at].farm)
    for kind in filled { gaps[kind] -= 1 }
    not filled.is_empty() and picked.add(farms[at].farm.id)
  })

  wanted = coverage.overall.shortfall()
  if picked.size >= wanted { return picked }

  // Every kind is covered now, so no farm fills a gap.
  var others = List<Candidate>()
  for at, farm in farms {
    if farm.is_audited or picked.has(farm.farm.id) { continue }
    others.push(Candidate { farm: at, gaps_filled: 0, is_in_doubt: is_in_doubt(farm) })
  }

  rota.offer(others, at => picked.size < wanted and picked.add(farms[at].farm.id))
  picked
}

// Returns the positions of the farm's kinds that still have a gap.
fn gaps_filled(scheme: Scheme, gaps: [Int], farm: Farm) -> List<Int> {
  var filled = List<Int>()
  for position, kind in scheme.kinds {
    if gaps[position] > 0 and sample.is_of_kind(farm, kind) { filled.push(position) }
  }

  filled
}

fn is_in_doubt(farm: FarmFindings) -> Bool {
  not farm.is_verified or farm.yield is not :plausible or not farm.open_lapses.is_empty()
}
