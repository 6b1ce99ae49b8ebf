import certification { Leaf }
import csv
import certification/scheme { Id }
import ../fixtures { day }

test "an id is quoted only where CSV needs it" {
  plain = each("F1", " F 1 ", "=1+1", "F;1\t'", "\u{feff}F1\u{200e}")
  expect cell(plain) == plain

  quoted = each("a,b", "a\nb", "a\rb")
  expect cell(quoted) == "\"{quoted}\""
  expect cell(`"a" b`) == `"""a"" b"`
}

test "any id reads back as it was given" (member: Id, farm: Id) {
  leaf = Leaf { delivered: 12_345.5, certified: 12_000, uncertified: 345.5 }
  written = line(LedgerRow { date: day(1), member, farm, leaf, reason: :ceiling })
  expect csv.rows(header + written, ',')[1..]
    == [["2026-01-01", member, farm, "12345.50", "12000.00", "345.50", "ceiling"]]
}
