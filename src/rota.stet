// Shares the auditor's sample among the inspectors, so that each one's work is checked, and then
// among the members, so that no one member stands for the group.
import ./dossiers { Dossier, FarmDossier }
import ../scheme { Id }

// A farm or a member is known by its position in the register, and an inspector by theirs in the
// season's list. The farms that were never inspected have one more inspector, after the last.
pub type Rota {
  inspector_of: List<Size>,  // by farm
  member_of: List<Size>,     // by farm
  checks: List<Int>,         // by inspector, the farms that are audited or picked
  is_sampled: List<Bool>,    // by member, whether any farm is audited or picked
}

// A lower rank is preferred.
pub data Candidate { farm: Size, rank: (Int, Bool) }

// A candidate in its inspector's queue, which is ordered by these fields. `is_repeat` is set once
// its member is seen to be in the sample.
data Entry { rank: (Int, Bool), is_repeat: Bool, farm: Size }

Entry is Ordered

pub fn Rota.new(inspectors: [Id], members: [Dossier]) -> Rota {
  var positions = Map<Text, Size>()
  for position, id in inspectors { positions[id] = position }

  var rota = Rota {
    inspector_of: [],
    member_of: [],
    checks: List.filled(inspectors.size + 1, 0),
    is_sampled: members.map(member => member.farms.any(farm => not farm.audits.is_empty())),
  }

  for position, member in members {
    for farm in member.farms {
      inspector = last_inspector(farm, positions) else inspectors.size
      rota.inspector_of.push(inspector)
      rota.member_of.push(position)
      if not farm.audits.is_empty() { rota.checks[inspector] += 1 }
    }
  }

  rota
}

// Of several who came on the last day, it's the first in the season's list.
fn last_inspector(farm: FarmDossier, positions: Map<Text, Size>) -> Size? {
  last_day = try farm.inspections.map(visit => visit.date).max()
  farm.inspections
    .filter(visit => visit.date == last_day)
    .map(visit => positions.get(visit.inspector) else panic("an inspection names an inspector"))
    .min()
}

// Offers each candidate to `pick`, which says whether it took that farm. The next one is always the
// first by rank, then by the fewest checks of its inspector so far, then by its member not being in
// the sample yet, and then by the register.
pub fn Rota.offer(edit self, candidates: [Candidate], pick: fn(Size) -> Bool) {
  // A pick changes the turn of all its inspector's farms alike. So each inspector has a queue, and
  // only the queue that was drawn from has to find its place again.
  queues = candidates
    .map(candidate => Entry { rank: candidate.rank, is_repeat: false, farm: candidate.farm })
    .group_by(entry => @inspector_of[entry.farm])
    .map((_, entries) => Heap.of(entries, (a, b) => a < b))
  var waiting = Heap.of(queues, (a, b) => @turn(a) < @turn(b))
  loop {
    var queue = waiting.pop((a, b) => @turn(a) < @turn(b)) else break
    next = queue.pop((a, b) => a < b) else panic("an empty queue isn't kept")
    member = @member_of[next.farm]
    if @is_sampled[member] and not next.is_repeat {
      // Being a repeat only makes a farm's turn later, so it's enough to notice that at the front.
      queue.push(Entry { ..next, is_repeat: true }, (a, b) => a < b)
    } else if pick(next.farm) {
      @checks[@inspector_of[next.farm]] += 1
      @is_sampled[member] = true
    }

    if not queue.is_empty() { waiting.push(queue, (a, b) => @turn(a) < @turn(b)) }
  }
}

fn Rota.turn(self, queue: Heap<Entry>) -> ((Int, Bool), Int, Bool, Size) {
  front = queue.peek() else panic("an empty queue isn't kept")
  (front.rank, @checks[@inspector_of[front.farm]], front.is_repeat, front.farm)
}
