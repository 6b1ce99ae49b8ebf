// Short ways for tests to read a report.
import ../certification { Report }

// Each span's member, first and last days, and lapses.
pub fn spans(report: Report) -> List<Text> {
  (report.suspensions else panic("the scheme has dated leaf")).map(
    span => "{span.member} {span.from} {span.to} {span.lapses.join(" ")}"
  )
}

pub fn forgiven_findings(report: Report) -> List<Text> {
  (report.forgiven else panic("the scheme has dated leaf")).map(entry => {
    "{entry.member} {entry.farm} {entry.lapse} {entry.found} {entry.found_by.name} {entry.closed}"
  })
}

// The member's standing, and how much of their leaf is certified.
pub fn outcome(report: Report, id: Str) -> Text {
  member = report.members.first_where(member => member.id == id) else panic("it's a member's id")
  "{member.standing.name} {member.leaf.certified} of {member.leaf.delivered}"
}
