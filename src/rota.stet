// Shares the auditor's sample among the inspectors, so that each one's work is checked, and then
// among the members, so that no one member stands for the group.
import ./dossiers { Dossier, FarmDossier }
import ../scheme { Id }

// A farm or a member is known by its position in the register, and an inspector by theirs in the
// season's list. The farms that were never inspected have one more inspector, after the last.
pub type Rota {
  inspector_of: List<Size>,  // by farm
  member_of: List<Size>,     // by farm
  checks: List<Int>,         // by inspector, the farms that are audited or picked
  is_sampled: List<Bool>,    // by member, whether any farm is audited or picked
}

// A farm that could be picked. `gaps_filled` counts its kinds whose sample is short.
pub data Candidate { farm: Size, gaps_filled: Size, is_in_doubt: Bool }

// A candidate in its inspector's queue. `is_repeat` is set once its member is seen to be in the
// sample.
data Entry { candidate: Candidate, inspector: Size, is_repeat: Bool }

pub fn Rota.new(inspectors: [Id], members: [Dossier]) -> Rota {
  var positions = Map<Text, Size>()
  for position, id in inspectors { positions[id] = position }

  var rota = Rota {
    inspector_of: [],
    member_of: [],
    checks: List.filled(inspectors.size + 1, 0),
    is_sampled: members.map(member => member.farms.any(farm => not farm.audits.is_empty())),
  }

  for position, member in members {
    for farm in member.farms {
      inspector = last_inspector(farm, positions) else inspectors.size
      rota.inspector_of.push(inspector)
      rota.member_of.push(position)
      if not farm.audits.is_empty() { rota.checks[inspector] += 1 }
    }
  }

  rota
}

// Of several who came on the last day, it's the first in the season's list.
fn last_inspector(farm: FarmDossier, positions: Map<Text, Size>) -> Size? {
  last_day = try farm.inspections.map(visit => visit.date).max()
  farm.inspections
    .filter(visit => visit.date == last_day)
    .map(visit => positions.get(visit.inspector) else panic("an inspection names an inspector"))
    .min()
}

// The order of picks. Each of the five preferences only breaks a tie in those before it.
fn Rota.comes_first(self, entry: Entry, other: Entry) -> Bool {
  (own, rival) = (entry.candidate, other.candidate)

  // 1. It's of more of the kinds that are short.
  if own.gaps_filled != rival.gaps_filled { return own.gaps_filled > rival.gaps_filled }

  // 2. It's in doubt.
  if own.is_in_doubt != rival.is_in_doubt { return own.is_in_doubt }

  // 3. Its inspector has had fewer checks.
  (checks, rival_checks) = (@checks[entry.inspector], @checks[other.inspector])
  if checks != rival_checks { return checks < rival_checks }

  // 4. Its member isn't in the sample yet.
  if entry.is_repeat != other.is_repeat { return not entry.is_repeat }

  // 5. It's earlier in the register.
  own.farm < rival.farm
}

// Offers each candidate to `pick`, which says whether it took that farm. The next one is always the
// one that comes first, given the picks so far.
pub fn Rota.offer(edit self, candidates: [Candidate], pick: fn(Size) -> Bool) {
  // A pick changes the turn of all its inspector's farms alike. So each inspector has a queue, and
  // only the queue that was drawn from has to find its place again.
  queues = candidates
    .map(candidate => Entry {
      candidate,
      inspector: @inspector_of[candidate.farm],
      is_repeat: false,
    })
    .group_by(entry => entry.inspector)
    .map((_, entries) => Heap.of(entries, (a, b) => @comes_first(a, b)))
  var waiting = Heap.of(queues, (a, b) => @comes_first(front(a), front(b)))
  loop {
    var queue = waiting.pop((a, b) => @comes_first(front(a), front(b))) else break
    next = queue.pop((a, b) => @comes_first(a, b)) else panic("an empty queue isn't kept")
    member = @member_of[next.candidate.farm]
    if @is_sampled[member] and not next.is_repeat {
      // Being a repeat only makes a farm's turn later, so it's enough to notice that at the front.
      queue.push(Entry { ..next, is_repeat: true }, (a, b) => @comes_first(a, b))
    } else if pick(next.candidate.farm) {
      @checks[next.inspector] += 1
      @is_sampled[member] = true
    }

    if not queue.is_empty() {
      waiting.push(queue, (a, b) => @comes_first(front(a), front(b)))
    }
  }
}

fn front(queue: Heap<Entry>) -> Entry { queue.peek() else panic("an empty queue isn't kept") }
