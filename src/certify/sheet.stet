// Writes the ledger as CSV.
import certification { LedgerRow }

pub const header: Str = "date,member,farm,delivered,certified,uncertified,reason\n"

pub fn line(row: LedgerRow) -> Text {
  weights = "{row.leaf.delivered},{row.leaf.certified},{row.leaf.uncertified}"
  "{row.date},{cell(row.member else "")},{cell(row.farm)},{weights},{row.reason?.name else ""}\n"
}

const needs_quotes = ascii_set(",\"\r\n")

// The csv package would also quote an id that starts with a byte-order mark. That isn't needed
// here, since no id starts the file.
fn cell(id: Str) -> Text {
  if id.find_in(needs_quotes) is none { id } else { "\"{id.replace(`"`, `""`)}\"" }
}
