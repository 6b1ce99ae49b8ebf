// Words a report for people to read.
import certification {
  Coverage, Decision, FarmFindings, ForgivenFinding, Ground, Leaf, MemberReport, Report, Review,
  Revisit, RevisitReason, Sample, Suspension, Tally, UnblamedAudit, Verdict,
}
import unicode
import certification/scheme { spell_out }
import certification/season { Kg }

pub fn text(report: Report) -> Text {
  sections = [
    decision_section(report.decision),
    sample_section(report.sample),
    inspectors_section(report.inspectors),
    misses_section(report.inspectors),
    unblamed_section(report.unblamed_audits),
    members_section(report),
    suspensions_section(report.suspensions else []),
    forgiven_section(report.forgiven else []),
    revisits_section(report.revisits),
  ]
  sections.filter(section => not section.is_empty()).join("\n")
}

table headline(verdict: Verdict) -> Str {
  :keeps     => "The group keeps its certificate."
  :undecided => "Undecided: the auditor's sample is short. No leaf is certified until it's complete."
  :loses     => "The group loses its certificate. No leaf is certified."
}

fn decision_section(decision: Decision) -> Text {
  rows = Ground.all.map(ground => {
    (label, count) = tally_line(ground, decision.tally)
    row([label, count, if decision.grounds.has(ground) { "FAILS THE GROUP" } else { "" }])
  })

  "{headline(decision.verdict)}\n\n{unicode.format_table(rows, [])}"
}

fn tally_line(ground: Ground, tally: Tally) -> (Text, Text) {
  match ground {
    :fatal_lapse => ("Members with a lapse that fails the group", "{tally.fatal_lapse}")
    :unreliable_inspectors => ("Unreliable inspectors", "{tally.unreliable_inspectors}")
    :missed => ("Audited members with a missed lapse", "{tally.missed} of {tally.audited}")
    :uninspected => ("Members with an uninspected farm", "{tally.uninspected} of {tally.members}")
    :overdelivering =>
      ("Members with too large a harvest", "{tally.overdelivering} of {tally.members}")
  }
}

fn sample_section(sample: Sample) -> Text {
  var rows: List<List<Text>> = [
    row(["Sample", "Farms", "Required", "Audited"]),
    coverage_row("All farms", sample.overall),
  ]
  for kind in sample.kinds { rows.push(coverage_row(kind.kind, kind.coverage)) }
  unicode.format_table(rows, [:left, :right, :right, :right])
}

fn coverage_row(label: Str, coverage: Coverage) -> List<Text> {
  note = if coverage.shortfall() > 0 { "{coverage.shortfall()} short" } else { "" }
  row([label, "{coverage.farms}", "{coverage.required}", "{coverage.audited}", note])
}

fn inspectors_section(reviews: [Review]) -> Text {
  rows = reviews.map(review => {
    row([review.inspector, "{review.members_compared}", "{review.members_missed}", opinion(review)])
  })

  section(["Inspector", "Members compared", "With a miss"], rows, [:left, :right, :right])
}

fn opinion(review: Review) -> Str {
  if review.is_unreliable { return "unreliable: repeated misses" }
  if review.members_missed > 0 { return "isolated misses" }
  if review.members_compared == 0 { "not checked by the auditor" } else { "" }
}

fn misses_section(reviews: [Review]) -> Text {
  rows = reviews.flat_map(review => review.misses).map(miss => {
    row([miss.inspector, miss.farm, "{miss.inspected}", "{miss.audited}", miss.missed.join(", ")])
  })

  section(["Missed by", "Farm", "Inspected", "Audited", "Lapses"], rows)
}

fn unblamed_section(audits: [UnblamedAudit]) -> Text {
  rows = audits.map(audit => {
    inspected = audit.inspected.map(date => "{date}") else "not before the audit"
    row([audit.farm, inspected, "{audit.audited}", audit.lapses.join(", ")])
  })

  section(["Nobody blamed at", "Inspected", "Audited", "Lapses"], rows)
}

fn members_section(report: Report) -> Text {
  var rows = report.members.map(member => member_row(member))
  for outsider in report.outsiders {
    kg = kilograms(outsider.delivered)
    note = "{spell_out(outsider.farm)}: not in the register"
    rows.push(row(["-", "", "", kg, kilograms(0), kg, note]))
  }

  rows.push(row(["Total", "", ""]) + leaf_cells(report.leaf))
  section(
    ["Member", "Name", "Standing", "Delivered kg", "Certified", "Uncertified", "Notes"],
    rows,
    [:left, :left, :left, :right, :right, :right],
  )
}

fn member_row(member: MemberReport) -> List<Text> {
  notes = member.farms.flat_map(farm => farm_notes(farm).map(note => "{farm.farm.id}: {note}"))
  row([member.id, member.name, member.standing.name]) + leaf_cells(member.leaf) + [notes.join("; ")]
}

fn farm_notes(farm: FarmFindings) -> List<Text> {
  var notes = farm.open_lapses.map(lapse => "{lapse.criterion}")
  if not farm.is_verified { notes.push("no trusted visit") }
  match farm.yield {
    :plausible => {}
    :too_high => notes.push("{kilograms(farm.delivered - farm.plausible)} kg over its ceiling")
    :too_low => notes.push("harvest too small")
  }

  notes
}

fn leaf_cells(leaf: Leaf) -> List<Text> {
  [kilograms(leaf.delivered), kilograms(leaf.certified), kilograms(leaf.uncertified)]
}

fn kilograms(kg: Kg) -> Text { kg.text().with_commas() }

fn suspensions_section(spans: [Suspension]) -> Text {
  rows = spans.map(span => row([span.member, "{span.from}", "{span.to}", span.lapses.join(", ")]))
  section(["Suspended", "From", "To", "Lapses"], rows)
}

fn forgiven_section(findings: [ForgivenFinding]) -> Text {
  rows = findings.map(entry => {
    row([
      entry.member,
      entry.farm,
      entry.lapse,
      "{entry.found}",
      entry.found_by.name,
      "{entry.closed}",
    ])
  })

  section(["Forgiven", "Farm", "Lapse", "Found", "By", "Closed"], rows)
}

table explanation(reason: RevisitReason) -> Str {
  :sample                            => "would complete the sample"
  :auditor_lapse or :inspector_lapse => "open lapse"
  :never_inspected                   => "never inspected"
  :unreliable_inspector              => "seen only by an unreliable inspector"
  :harvest_too_high                  => "harvest too large"
  :harvest_too_low                   => "harvest too small"
}

fn revisits_section(revisits: [Revisit]) -> Text {
  if revisits.is_empty() { return "No farm needs another visit.\n" }
  rows = revisits.map(revisit => {
    why = revisit.reasons.map(reason => explanation(reason)).join("; ")
    row([revisit.farm, revisit.member, revisit.by.name, why])
  })

  section(["Visit again", "Member", "By", "Why"], rows)
}

// A table with no rows is left out. `format_table` makes the records' own text safe to print.
fn section(headings: [Str], rows: [List<Text>], alignments: [unicode.Align] = []) -> Text {
  if rows.is_empty() { "" } else { unicode.format_table([row(headings)] + rows, alignments) }
}

fn row(cells: [Str]) -> List<Text> { cells.map(cell => "{cell}") }
