import ./fixtures { audit, farm, lenient_scheme }

test "a quota is the largest of its parts, rounded up, but never more farms than there are" {
  expect required(Quota { at_least: 0, square_root: true }, 400) == 20
  expect required(Quota { at_least: 0, square_root: true }, 401) == 21
  expect required(Quota { at_least: 0, percent: 2.5 }, 400) == 10
  expect required(Quota { at_least: 0, percent: 2.5 }, 401) == 11
  expect required(Quota { at_least: 25, percent: 2.5, square_root: true }, 400) == 25
  expect required(Quota { at_least: 25 }, 7) == 7
  expect required(Quota { at_least: 1, percent: 100, square_root: true }, 0) == 0
}

test "a farm visited twice counts once" {
  scheme = Scheme { ..lenient_scheme(), sample: Quota { at_least: 2 } }
  farms = [farm("a"), farm("b"), farm("c")]
  twice = measure(scheme, farms, [audit("a", 1), audit("a", each(1, 2))])
  expect twice.overall == Coverage { farms: 3, required: 2, audited: 1 } and not twice.is_complete()
  expect measure(scheme, farms, [audit("a", 1), audit("c", 1)]).is_complete()
}

test "a large sample is still short if it leaves out a kind" {
  one = Quota { at_least: 1 }
  kinds: List<Kind> = [
    Kind { id: "new", sample: one },
    Kind { id: "large", from_hectares: 2, sample: one },
    Kind { id: "absent", sample: one },
  ]
  scheme = Scheme { ..lenient_scheme(), sample: one, kinds }
  farms = [farm("a", 1.9999, ["new"]), farm("b"), farm("c", 2, ["new", "new"])]

  short = measure(scheme, farms, [audit("a", 1), audit("b", 1)])
  expect not short.is_complete()
  expect short.kinds.map(kind => kind.coverage) == [
    Coverage { farms: 2, required: 1, audited: 1 },
    Coverage { farms: 1, required: 1, audited: 0 },
    Coverage { farms: 0, required: 0, audited: 0 },
  ]

  // One farm can stand for several kinds.
  expect measure(scheme, farms, [audit("c", 1)]).is_complete()
}
