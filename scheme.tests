import json
import ./src/fixtures { lenient_scheme }

test "a scheme with an impossible number is refused" {
  written = json.encode(lenient_scheme())
  expect json.decode_strict<Scheme>(written) == lenient_scheme()

  (good, bad, path) = each(
    (`"missed_percent":100.00`, `"missed_percent":100.01`, "limits.missed_percent"),
    (`"missed_percent":100.00`, `"missed_percent":9.995`, "limits.missed_percent"),
    (`"unreliable_at_members":2`, `"unreliable_at_members":1`, "inspectors.unreliable_at_members"),
    (`"min_kg_per_hectare":0`, `"min_kg_per_hectare":1001`, "harvest"),
    (`"at_least":0`, `"at_least":-1`, "sample.at_least"),
    (`"id":"records"`, `"id":" "`, "criteria[0].id"),
  )
  _ = json.decode_strict<Scheme>(written.replace(good, bad)) catch e {
    expect e.path == path
    return
  }

  panic("{bad} was accepted")
}

// A default for one of these would be a rule that nobody supplied.
test "a scheme that leaves out a threshold is refused" {
  field = each(
    `,"consequence":"suspends"`,
    `"at_least":0,`,
    `,"max_kg_per_hectare":1000`,
    `"unreliable_at_members":2`,
    `"unreliable_inspectors":99,`,
    `"missed_percent":100.00,`,
    `"uninspected_percent":100.00,`,
    `,"overdelivering_percent":100.00`,
  )
  _ = json.decode_strict<Scheme>(json.encode(lenient_scheme()).replace(field, "")) catch e {
    expect e.text().ends_with("is needed")
    return
  }

  panic("a scheme without {field} was accepted")
}

test "an id is spelled out only where it can't be seen" {
  expect spell_out(`F 1 <"~\>`) == `F 1 <"~\>`
  expect spell_out("  F 1  ") == "<U+0020><U+0020>F 1<U+0020><U+0020>"
  expect spell_out("\tF\u{a0}\u{e9} \u{7f}") == "<U+0009>F<U+00A0><U+00E9> <U+007F>"
  expect spell_out("F\u{1f343} ") == "F<U+1F343><U+0020>"
}
