import ../certification
import ./fixtures {
  audit, clean_year, delivery, example_scheme, farm_ids, forgiving, inspection, lenient_scheme,
  numbered_season, on, season_of,
}
import ../scheme { Kind, Quota }
import ../season { Member, Season }

fn planned(scheme: Scheme, season: Season) -> List<Text> {
  certification.assess(scheme, season).revisits.map(revisit => {
    "{revisit.by.name} {revisit.farm}: {revisit.reasons.map(reason => reason.name).join(" ")}"
  })
}

fn passed_by_ann(member_count: Int) -> Season {
  season = season_of(member_count)
  Season { ..season, inspections: season.farms().map(farm => inspection(farm.id, 1, "ann")) }
}

test "a group in good order has nothing to revisit" {
  expect planned(lenient_scheme(), passed_by_ann(3)).is_empty()
}

test "each doubt sends the right visitor" {
  var scheme = lenient_scheme(), season = passed_by_ann(3)
  scheme.harvest.min_kg_per_hectare = 10
  season.members = season_of(5).members
  season.inspections.push(inspection("d", 1, "ben", ["records"]))
  season.audits = [audit("a", 9, ["records"]), audit("b", 9, ["pesticide"])]
  season.deliveries = ["b", "c", "d"].map(id => delivery(id, 10)) + [delivery("a", 1001)]
  expect planned(scheme, season) == [
    "auditor a: auditor_lapse",
    "auditor b: auditor_lapse",
    "inspector a: harvest_too_high",
    "inspector c: unreliable_inspector",
    "inspector d: inspector_lapse",
    "inspector e: never_inspected harvest_too_low",
  ]
}

test "a short sample is filled by a farm of both missing kinds, and then by one in doubt" {
  one = Quota { at_least: 1 }
  var scheme = lenient_scheme(), season = passed_by_ann(6)
  scheme.sample = Quota { at_least: 3 }
  scheme.kinds = [
    Kind { id: "new", sample: one },
    Kind { id: "large", from_hectares: 2, sample: one },
  ]
  season.members[1].farms[0].kinds = ["new"]
  season.members[2].farms[0].hectares = 2
  season.members[3].farms[0] = Farm { id: "d", hectares: 2, kinds: ["new"] }
  season.deliveries = [delivery("f", 1001)]
  season.audits = [audit("a", 8), audit("a", 9)]
  expect planned(scheme, season)
    == ["auditor d: sample", "auditor f: sample", "inspector f: harvest_too_high"]
}

// The farms that the auditor is sent to for the sample's sake.
fn sampled(scheme: Scheme, season: Season) -> List<Id> {
  certification.assess(scheme, season).revisits
    .filter(revisit => revisit.reasons.has(:sample))
    .map(revisit => revisit.farm)
}

type Doubt = uninspected | unreliable_inspector | open_lapse | too_high | too_low

test "any one doubt puts a farm ahead of those before it in the register" {
  var scheme = lenient_scheme(), season = passed_by_ann(4)
  scheme.harvest.min_kg_per_hectare = 10
  season.deliveries = season.farms().map(farm => delivery(farm.id, 10))

  // Ben is unreliable, after misses at a and b. One more farm is needed, overall or of a kind.
  season.inspections[0].inspector = "ben"
  season.inspections[1].inspector = "ben"
  season.audits = [audit("a", 9, ["records"]), audit("b", 9, ["records"])]
  if each(true, false) {
    scheme.sample = Quota { at_least: 3 }
  } else {
    scheme.kinds = [Kind { id: "large", from_hectares: 1, sample: Quota { at_least: 3 } }]
  }

  expect sampled(scheme, season) == ["c"]
  match each(Doubt.all) {
    :uninspected => season.inspections.truncate(3)
    :unreliable_inspector => season.inspections[3].inspector = "ben"
    :open_lapse => season.inspections[3].lapses = ["records"]
    :too_high => season.deliveries[3].kg = 1000.01
    :too_low => season.deliveries[3].kg = 9.99
  }

  expect sampled(scheme, season) == ["d"]
}

// The members are registered by area, and each inspector has passed the farms of one area.
fn by_area(inspectors: List<Id>, area_size: Int) -> Season {
  var season = Season { ..numbered_season(inspectors.size * area_size), inspectors }
  for i, id in farm_ids(season.members.size) {
    season.inspections.push(inspection(id, on("05-04"), inspectors[i / area_size]))
  }

  season
}

fn three_areas() -> Season { by_area(["A", "B", "C"], 3) }

test "the suggested farms check every inspector" {
  expect sampled(example_scheme(), three_areas()) == ["F1", "F4", "F7"]

  season = by_area(List.filled_by(10, i => "I{i}"), 60)
  picks = sampled(example_scheme(), season)
  checked = season.inspections.filter(visit => picks.has(visit.farm))
  expect season.inspectors.map(id => checked.count(visit => visit.inspector == id))
    == [3, 3, 3, 3, 3, 2, 2, 2, 2, 2]
}

test "an audited farm is one check of its inspector, however many visits it had" {
  var season = three_areas()
  season.audits = [audit("F1", on("09-07")), audit("F1", on("10-19"))]
  expect sampled(example_scheme(), season) == ["F4", "F7"]

  // With each inspector checked once, the register decides.
  season.audits += [audit("F4", on("09-07")), audit("F7", on("09-07"))]
  expect sampled(Scheme { ..example_scheme(), sample: Quota { at_least: 4 } }, season) == ["F2"]
}

test "a farm's inspector is whoever came last, and then the first in the season's list" {
  var season = three_areas()
  season.inspections += [inspection("F1", on("06-10"), "C"), inspection("F1", on("06-10"), "B")]
  expect sampled(example_scheme(), season) == ["F1", "F2", "F7"]

  season.inspectors = ["C", "B", "A"]
  expect sampled(example_scheme(), season) == ["F1", "F2", "F4"]
}

test "farms in doubt come before an unchecked inspector's" {
  var season = three_areas()
  for edit visit in season.inspections[1..3] { visit.lapses = ["spray-records"] }
  expect sampled(example_scheme(), season) == ["F2", "F3", "F4"]
}

test "the farms of a kind are shared among the inspectors" {
  var season = three_areas()
  for i in [0, 1, 3, 4] { season.members[i].farms[0].kinds = ["riverside"] }
  expect sampled(example_scheme(), season) == ["F1", "F4", "F7"]
}

test "the farms that were never inspected count as one more inspector's" {
  var season = three_areas()
  season.inspections = [inspection("F9", on("05-04"), "A", ["spray-records"])]
  expect sampled(example_scheme(), season) == ["F1", "F2", "F9"]
}

// M1 owns F1 to F3, beside M4's F4 and M5's F5. A has passed them all, and none is audited.
fn with_large_member() -> Season {
  var season = Season { ..clean_year(), audits: [] }
  season.members[0].farms = season.farms().first_items(3)
  season.members.remove_range(1, 3)
  season
}

test "the suggested farms are spread among members, so one's warning doesn't fail the group" {
  var season = with_large_member()
  expect sampled(forgiving(), season) == ["F1", "F4", "F5"]

  season.audits = sampled(forgiving(), season).map(id => audit(id, on("09-07")))
  season.audits[0].lapses = ["spray-records"]
  report = certification.assess(forgiving(), season)
  expect (report.decision.tally.missed, report.decision.tally.audited) == (1, 3)
  expect report.decision.verdict == :keeps and report.leaf.certified == 30_000
}

test "a member with an audited farm waits for the others" {
  season = Season { ..with_large_member(), audits: [audit("F2", on("09-07"))] }
  expect sampled(forgiving(), season) == ["F4", "F5"]
}

test "once every member has a farm in the sample, the register decides" {
  var scheme = forgiving(), season = with_large_member()
  season.members[1].farms += season.members[2].farms
  season.members.truncate(2)
  expect sampled(scheme, season) == ["F1", "F2", "F4"]

  scheme.sample.at_least = 4
  expect sampled(scheme, season) == ["F1", "F2", "F3", "F4"]
}

test "doubt comes before the spread among members" {
  var season = with_large_member()
  for edit visit in season.inspections[1..3] { visit.lapses = ["spray-records"] }
  expect sampled(forgiving(), season) == ["F2", "F3", "F4"]
}

test "an unchecked inspector comes before the spread among members" {
  var season = with_large_member()
  for edit visit in season.inspections[1..3] { visit.inspector = "B" }
  expect sampled(forgiving(), season) == ["F1", "F2", "F4"]
}

test "the farms of a kind are spread among members" {
  var season = with_large_member()
  for edit farm in season.members[0].farms[..2] { farm.kinds = ["riverside"] }
  season.members[1].farms[0].kinds = ["riverside"]
  expect sampled(forgiving(), season) == ["F1", "F4", "F5"]
}

type Inspector = a | b | c
type Areas = List<Inspector> where 1 <= it.size <= 16

test "of farms that are alike, no inspector gets two more checks than one who has a farm left" (
  areas: Areas,
  size: u8,
  is_by_kind: Bool,
) {
  var scheme = lenient_scheme(), season = numbered_season(areas.size)
  quota = Quota { at_least: Int(size) % areas.size + 1 }
  if is_by_kind {
    scheme.kinds = [Kind { id: "any", from_hectares: 0.1, sample: quota }]
  } else {
    scheme.sample = quota
  }

  scheme.harvest.max_kg_per_hectare = 4000
  for i, id in farm_ids(areas.size) {
    season.inspections.push(inspection(id, on("05-04"), areas[i].name.upper_ascii()))
  }

  picks = sampled(scheme, season)
  checks = season.inspections.filter(visit => picks.has(visit.farm)).map(visit => visit.inspector)
  expect picks.size == quota.at_least
  for left in season.inspections.filter(visit => not picks.has(visit.farm)) {
    for inspector in season.inspectors {
      expect checks.count(id => id == inspector) <= checks.count(id => id == left.inspector) + 1
    }
  }
}

type Owner = m1 | m2 | m3 | m4 | m5
data Plot { owner: Owner, inspector: Inspector, is_audited: Bool }
type Plots = List<Plot> where 1 <= it.size <= 16

// It takes misses of several members to show that an inspector is unreliable.
test "of farms that are alike, no inspector's pick repeats a member while they have a fresh one" (
  plots: Plots,
  size: u8,
  is_by_kind: Bool,
) {
  var scheme = lenient_scheme(), season = numbered_season(0)
  quota = Quota { at_least: Int(size) % plots.size + 1 }
  if is_by_kind {
    scheme.kinds = [Kind { id: "any", from_hectares: 0.1, sample: quota }]
  } else {
    scheme.sample = quota
  }

  var farms = Map<Owner, List<Farm>>(), plot_of = Map<Text, Plot>()
  for i, id in farm_ids(plots.size) {
    plot_of[id] = plots[i]
    farms.get_or_insert(plots[i].owner, []).push(Farm { id, hectares: 1 })
    season.inspections.push(inspection(id, on("05-04"), plots[i].inspector.name.upper_ascii()))
    if plots[i].is_audited { season.audits.push(audit(id, on("09-07"))) }
  }

  season.members = farms.map((owner, own) => Member { id: owner.name, farms: own })
  picks = sampled(scheme, season).map(id => plot_of.get(id) else panic("a pick is a farm"))
  seen = plots.filter(plot => plot.is_audited)
  for fresh in plots.filter(plot => (seen + picks).all(other => other.owner != plot.owner)) {
    own = picks.filter(pick => pick.inspector == fresh.inspector)
    for pick in own {
      expect (seen + own).count(other => other.owner == pick.owner) == 1
    }
  }
}
