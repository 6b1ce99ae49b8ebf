// Decides whether the group keeps its certificate.
import json { Json }
import ./inspectors { Review }
import ./rulebook
import ../scheme { Id, Limits, Percent, Scheme }
import ../season { Member, Season }
import ./standing { Findings }
import ./unblamed { UnblamedAudit }

// `undecided` means that nothing fails the group so far, but the auditor's sample is short.
pub type Verdict = keeps | undecided | loses

// A reason to lose the certificate. Each but the first is one of the scheme's limits.
pub type Ground = fatal_lapse | unreliable_inspectors | missed | uninspected | overdelivering

pub data Decision { verdict: Verdict, grounds: List<Ground>, tally: Tally }

pub Decision is Json

// What the scheme's limits are compared with. All but `unreliable_inspectors` count members.
pub data Tally {
  members: Size,
  audited: Size,
  fatal_lapse: Size,  // Those with a lapse whose consequence is `fails_group`.
  missed: Size,       // Those with an inspector's miss, or a lapse that nobody is blamed for.
  uninspected: Size,
  overdelivering: Size,
  unreliable_inspectors: Size,
}

pub fn count(members: [Findings], reviews: [Review], audits: [UnblamedAudit]) -> Tally {
  claim every scheme: Scheme {
    every season: Season {
      if standing.are_all_true(members, scheme, season)
          and inspectors.are_all_true(reviews, scheme, season)
          and unblamed.are_all_true(audits, scheme, season) {
        rulebook.is_tally(result, scheme, season)
      }
    }
  }

  prove every scheme: Scheme {
    every season: Season {
      every i, found in members {
        if standing.are_all_true(members, scheme, season) {
          counts_as(found, scheme, season, season.members[i])
        }
      }
    }
  }

  missed = missed_members(reviews, audits)
  prove every scheme: Scheme {
    every season: Season {
      every i, found in members {
        if standing.are_all_true(members, scheme, season)
            and inspectors.are_all_true(reviews, scheme, season)
            and unblamed.are_all_true(audits, scheme, season) {
          missed.has(found.id) == rulebook.counts_as_missed(scheme, season, season.members[i])
        }
      }
    }
  }

  Tally {
    members: members.size,
    audited: members.count(member => member.farms.any(farm => farm.is_audited)),
    fatal_lapse: members.count(member => standing.has_fatal_lapse(member)),
    missed: members.count(member => missed.has(member.id)),
    uninspected: members.count(member => member.farms.any(farm => not farm.is_inspected)),
    overdelivering: members.count(member => member.farms.any(farm => farm.yield is :too_high)),
    unreliable_inspectors: reviews.count(review => review.is_unreliable),
  }
}

fn missed_members(reviews: [Review], audits: [UnblamedAudit]) -> Set<Id> {
  claim every id: Id {
    result.has(id)
      == (reviews.any(review => review.misses.any(miss => miss.member == id))
        or audits.any(audit => audit.member == id))
  }

  blamed = reviews.flat_map(review => review.misses.map(miss => miss.member))
  Set.of(blamed + audits.map(audit => audit.member))
}

// The findings put the member in the same counts as the records do.
spec fn counts_as(found: Findings, scheme: Scheme, season: Season, member: Member) -> Bool {
  found.farms.any(farm => farm.is_audited)
      == member.farms.any(farm => rulebook.is_audited(season, farm))
    and found.farms.any(farm => farm.open_lapses.any(lapse => lapse.consequence is :fails_group))
      == member.farms.any(farm => rulebook.has_fatal_lapse(scheme, season, farm))
    and found.farms.any(farm => not farm.is_inspected)
      == member.farms.any(farm => not rulebook.is_inspected(season, farm))
    and found.farms.any(farm => farm.yield is :too_high)
      == member.farms.any(farm => rulebook.yield(scheme, season, farm) is :too_high)
}

// Percentages are in hundredths, so 10,000 is everyone.
pub spec fn breaks_a_rule(limits: Limits, tally: Tally, is_sample_complete: Bool) -> Bool {
  tally.fatal_lapse > 0
    or tally.unreliable_inspectors > limits.unreliable_inspectors
    or (is_sample_complete and tally.missed * 10_000 > tally.audited * limits.missed_percent.units)
    or tally.uninspected * 10_000 > tally.members * limits.uninspected_percent.units
    or tally.overdelivering * 10_000 > tally.members * limits.overdelivering_percent.units
}

pub fn decide(limits: Limits, tally: Tally, is_sample_complete: Bool) -> Decision {
  claim (result.verdict is :loses) == breaks_a_rule(limits, tally, is_sample_complete)
  claim (result.verdict is :keeps) == (is_sample_complete and result.verdict is not :loses)

  grounds = Ground.all.filter(ground => match ground {
    :fatal_lapse => tally.fatal_lapse > 0
    :unreliable_inspectors => tally.unreliable_inspectors > limits.unreliable_inspectors
    // In a sample that has only begun, the first miss would be 100%.
    :missed => is_sample_complete and is_over(tally.missed, tally.audited, limits.missed_percent)
    :uninspected => is_over(tally.uninspected, tally.members, limits.uninspected_percent)
    :overdelivering => is_over(tally.overdelivering, tally.members, limits.overdelivering_percent)
  })

  if not grounds.is_empty() { return Decision { verdict: :loses, grounds, tally } }
  Decision { verdict: if is_sample_complete { :keeps } else { :undecided }, grounds, tally }
}

fn is_over(part: Size, whole: Size, limit: Percent) -> Bool {
  i128(part) * 10_000 > i128(whole) * i128(limit.units)
}
