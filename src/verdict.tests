const limits = Limits {
  unreliable_inspectors: 1,
  missed_percent: 10,
  uninspected_percent: 2.5,
  overdelivering_percent: 5,
}

const at_every_limit = Tally {
  members: 400,
  audited: 20,
  fatal_lapse: 0,
  missed: 2,
  uninspected: 10,
  overdelivering: 20,
  unreliable_inspectors: 1,
}

test "a group that's right on every limit keeps its certificate, once the sample is complete" {
  expect decide(limits, at_every_limit, true).verdict == :keeps
  expect decide(limits, at_every_limit, false).verdict == :undecided
}

test "one more than a limit loses the certificate, and the decision says which" {
  ground = each(Ground.all)
  var tally = at_every_limit
  match ground {
    :fatal_lapse => tally.fatal_lapse += 1
    :unreliable_inspectors => tally.unreliable_inspectors += 1
    :missed => tally.missed += 1
    :uninspected => tally.uninspected += 1
    :overdelivering => tally.overdelivering += 1
  }

  expect decide(limits, tally, true) == Decision { verdict: :loses, grounds: [ground], tally }

  // Only the share of misses has to wait for the whole sample.
  early: Verdict = if ground is :missed { :undecided } else { :loses }
  expect decide(limits, tally, false).verdict == early
}
