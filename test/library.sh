#!/bin/sh
# Uses the library from a separate project, as README.md tells a programmer to.
set -eu
library=$(cd "$(dirname "$0")/.." && pwd)
work=$(mktemp -d)
trap 'rm -rf "$work"' EXIT

stet new "$work/caller" tool empty
cd "$work/caller"
stet add "$library" growers/certification
cp "$library/example/scheme.json" "$library/example/season.json" src/

cat > src/main.stet <<'END'
import json
import growers/certification { LedgerRow, Problem }
import growers/certification/scheme { Scheme }
import growers/certification/season { Audit, Season }

const scheme_json: Str = embed "scheme.json"
const season_json: Str = embed "season.json"

fn summary(rules: Scheme, records: Season) -> Text {
  report = certification.assess(rules, records) catch Problem(problem) {
    return "refused: {problem.text()}"
  }

  "{report.decision.verdict.name}: {report.leaf.certified} kg certified"
}

fn main() {
  rules = json.decode_strict<Scheme>(scheme_json)
  var records = json.decode_strict<Season>(season_json)
  Console.print(summary(rules, records))

  first: LedgerRow = certification.ledger_rows(rules, records)[0]
  Console.print("{first.date} {first.farm}: {first.leaf.certified} kg certified")

  records.audits.push(Audit { farm: "F1", date: records.to, lapses: ["child-labour"] })
  Console.print(summary(rules, records))

  records.audits.push(Audit { farm: "F0", date: records.to, lapses: [] })
  Console.print(summary(rules, records))
}
END

stet run > printed
diff - printed <<'END'
keeps: 25060.80 kg certified
2026-04-30 F1: 2140.50 kg certified
loses: 0.00 kg certified
refused: audits[6].farm: "F0" isn't listed
END

# README.md's own program prints what it says.
awk '/^```/ { is_shown = ($0 == "```stet"); next } is_shown' "$library/README.md" > src/main.stet
stet run > printed
grep -qF "then prints \`$(cat printed)\`." "$library/README.md"
