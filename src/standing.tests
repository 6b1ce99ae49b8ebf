import ./fixtures { audit, farm, inspection, lenient_scheme }
import ../season { Audit, Inspection }

fn plot(inspections: List<Inspection>, audits: List<Audit> = [], delivered: Kg = 0) -> FarmDossier {
  FarmDossier { farm: farm("a"), delivered, inspections, audits }
}

fn seen_by_ann(lapses: List<Id> = []) -> FarmDossier { plot([inspection("a", 1, "ann", lapses)]) }

// Ann is reliable, and ben isn't.
fn standing_of(farms: List<FarmDossier>) -> Standing {
  examine(lenient_scheme(), Dossier { id: "A", name: "", farms }, Set<Text>.of(["ben"])).standing
}

test "a lapse costs what its criterion says" {
  expect standing_of([seen_by_ann()]) == :good
  expect standing_of([seen_by_ann(["records"])]) == :warned
  expect standing_of([seen_by_ann(["records", each("pesticide", "child-labour")])]) == :suspended
}

test "a farm needs a visit from someone who can be trusted" {
  by_ben = inspection("a", 1, "ben")
  expect standing_of([plot([])]) == :unverified
  expect standing_of([plot([by_ben])]) == :unverified
  expect standing_of([plot([by_ben], [audit("a", 2)])]) == :good
  expect standing_of([plot([by_ben, inspection("a", 2, "ann")])]) == :good
}

test "an implausible harvest is a warning" {
  expect standing_of([plot([], [audit("a", 2)], 1000)]) == :good
  expect standing_of([plot([], [audit("a", 2)], 1000.01)]) == :warned
}

test "a member stands as the worst of their farms does" {
  expect standing_of([seen_by_ann(), seen_by_ann(["records"])]) == :warned
  expect standing_of([seen_by_ann(["records"]), plot([])]) == :unverified
  expect standing_of([plot([]), seen_by_ann(["pesticide"]), seen_by_ann()]) == :suspended
}
