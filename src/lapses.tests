import ./fixtures { audit, farm, inspection, lenient_scheme }
import ../season { Audit, Inspection }

// Ann is reliable, and ben isn't.
fn open(inspections: List<Inspection>, audits: List<Audit>) -> Text {
  dossier = FarmDossier { farm: farm("a"), delivered: 0, inspections, audits }
  lapses = still_open(lenient_scheme(), dossier, Set<Text>.of(["ben"]))
  lapses.map(lapse => "{lapse.criterion} by {lapse.found_by.name}").join(", ")
}

test "an inspector's finding is closed by a later visit that can be trusted" {
  found = inspection("a", 5, each("ann", "ben"), ["pesticide"])
  expect open([found], []) == "pesticide by inspector"
  expect open([inspection("a", 6, "ann"), found], []) == ""
  expect open([found], [audit("a", 6)]) == ""
  expect open([found, inspection("a", 6, "ben")], []) == "pesticide by inspector"
}

test "a clean visit on the same day or before closes nothing" {
  on = each(4, 5)
  expect open(
    [inspection("a", 5, "ann", ["records"]), inspection("a", on, "ann")],
    [audit("a", on)],
  ) == "records by inspector"
  expect open([], [audit("a", 5, ["records"]), audit("a", on)]) == "records by auditor"
}

test "only the auditor closes the auditor's finding" {
  found = audit("a", 5, ["pesticide", "records"])
  expect open([inspection("a", 6, "ann")], [found]) == "records by auditor, pesticide by auditor"
  expect open([], [audit("a", 6, ["records"]), found]) == "records by auditor"
}

test "a lapse that both found is listed once, as the auditor's" {
  expect open([inspection("a", 6, "ann", ["records", "records"])], [audit("a", 5, ["records"])])
    == "records by auditor"
}

test "a pass that the auditor contradicts leaves the lapse open, until the auditor returns" {
  visits = [inspection("a", 5, "ann", ["pesticide"]), inspection("a", 6, "ann")]
  contradiction = audit("a", 6, ["pesticide"])
  expect open(visits, [contradiction]) == "pesticide by auditor"
  expect open(visits, [contradiction, audit("a", 7)]) == ""
}

test "a lapse that fails the group is never closed" {
  expect open([inspection("a", 5, "ann", ["child-labour"])], [audit("a", 6)])
    == "child-labour by inspector"
  expect open([], [audit("a", 5, ["child-labour"]), audit("a", 6)]) == "child-labour by auditor"
}
