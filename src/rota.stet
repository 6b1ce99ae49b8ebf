// Shares the auditor's sample among the inspectors, so that each one's work is checked.
import ./dossiers { Dossier, FarmDossier }
import ../scheme { Id }

// A farm is known by its position in the register, and an inspector by theirs in the season's list.
// The farms that were never inspected have one more inspector, after the last.
pub type Rota {
  inspector_of: List<Size>,  // by farm
  checks: List<Int>,         // by inspector, the farms that are audited or picked
}

// A lower rank is preferred.
pub data Candidate { farm: Size, rank: (Int, Bool) }

pub fn Rota.new(inspectors: [Id], members: [Dossier]) -> Rota {
  var positions = Map<Text, Size>()
  for position, id in inspectors { positions[id] = position }

  var rota = Rota { inspector_of: [], checks: List.filled(inspectors.size + 1, 0) }
  for member in members {
    for farm in member.farms {
      inspector = last_inspector(farm, positions) else inspectors.size
      rota.inspector_of.push(inspector)
      if not farm.audits.is_empty() { rota.checks[inspector] += 1 }
    }
  }

  rota
}

// Of several who came on the last day, it's the first in the season's list.
fn last_inspector(farm: FarmDossier, positions: Map<Text, Size>) -> Size? {
  last_day = try farm.inspections.map(visit => visit.date).max()
  farm.inspections
    .filter(visit => visit.date == last_day)
    .map(visit => positions.get(visit.inspector) else panic("an inspection names an inspector"))
    .min()
}

// Offers each candidate to `pick`, which says whether it took that farm. The next one is always the
// first by rank, then by the fewest checks of its inspector so far, and then by the register.
pub fn Rota.offer(edit self, candidates: [Candidate], pick: fn(Size) -> Bool) {
  // A pick changes the turn of all its inspector's farms alike. So each inspector has a stack, with
  // the best farm on top, and only the stack that was drawn from has to find its place again.
  stacks = candidates
    .sorted_by(candidate => (candidate.rank, candidate.farm))
    .reversed()
    .group_by(candidate => @inspector_of[candidate.farm])
  var waiting = Heap.of(stacks.values(), (a, b) => @turn(a) < @turn(b))
  loop {
    var stack = waiting.pop((a, b) => @turn(a) < @turn(b)) else break
    next = stack.pop() else panic("an empty stack isn't kept")
    if pick(next.farm) { @checks[@inspector_of[next.farm]] += 1 }
    if not stack.is_empty() { waiting.push(stack, (a, b) => @turn(a) < @turn(b)) }
  }
}

fn Rota.turn(self, stack: [Candidate]) -> ((Int, Bool), Int, Size) {
  top = stack.last() else panic("an empty stack isn't kept")
  (top.rank, @checks[@inspector_of[top.farm]], top.farm)
}
