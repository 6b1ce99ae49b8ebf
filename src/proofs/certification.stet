// Lemmas that lead from the rulebook to the claims of `assess` about harm.
part of certification

proof fn auditor_is_upheld(
  report: MemberReport,
  scheme: Scheme,
  season: Season,
  member: Member,
  group_verdict: Verdict,
) {
  require is_true_of(report, scheme, season, member, group_verdict)

  claim upholds_the_auditor(report, scheme, season.audits, member)

  prove every farm in member.farms {
    every audit in season.audits {
      every criterion in scheme.criteria {
        if audit.farm == farm.id
            and audit.lapses.has(criterion.id)
            and season.audits.all(other => other.farm != farm.id or other.date <= audit.date) {
          rulebook.finder(scheme, season, farm, criterion) is some(:auditor)
        }
      }
    }
  }
}

proof fn verified_farms_were_seen(
  scheme: Scheme,
  season: Season,
  reviews: [Review],
  member: Member,
) {
  require every review in reviews {
    review.is_unreliable == rulebook.is_unreliable(scheme, season, review.inspector)
  }

  claim if rulebook.standing_of(scheme, season, member) is :good | :warned {
    member.farms.all(farm => was_seen(farm, season, reviews))
  }
}

proof fn fatal_lapse_is_counted(tally: Tally, scheme: Scheme, season: Season) {
  require consistency.is_consistent(scheme, season), rulebook.is_tally(tally, scheme, season)

  claim (tally.fatal_lapse > 0) == lapses.any_fatal(scheme, season.audits, season.inspections)

  prove lapses.any_fatal(scheme, season.audits, season.inspections) == season.members.any(
    member => member.farms.any(farm => rulebook.has_fatal_lapse(scheme, season, farm))
  )
}

proof fn only_faults_are_counted(tally: Tally, scheme: Scheme, season: Season) {
  require rulebook.is_tally(tally, scheme, season)

  spec at_fault = members_at_fault(scheme, season)

  claim tally.missed <= at_fault
    and tally.uninspected <= at_fault
    and tally.overdelivering <= at_fault
  claim tally.unreliable_inspectors == 0 or at_fault > 1

  prove every member in season.members {
    every inspector in season.inspectors {
      if rulebook.missed(scheme, season, inspector, member) { is_at_fault(scheme, season, member) }
    }
  }

  prove every inspector in season.inspectors {
    rulebook.members_missed(scheme, season, inspector) <= at_fault
  }
}
