import json
import ./fixtures { lenient_scheme }

test "a scheme with an impossible number is refused" {
  written = json.encode(lenient_scheme())
  expect json.decode_strict<Scheme>(written) == lenient_scheme()

  (good, bad, path) = each(
    (`"missed_percent":100.00`, `"missed_percent":100.01`, "limits.missed_percent"),
    (`"unreliable_at_members":2`, `"unreliable_at_members":1`, "inspectors.unreliable_at_members"),
    (`"min_kg_per_hectare":0`, `"min_kg_per_hectare":1001`, "harvest"),
    (`"at_least":0`, `"at_least":-1`, "sample.at_least"),
    (`"id":"records"`, `"id":" "`, "criteria[0].id"),
  )
  _ = json.decode_strict<Scheme>(written.replace(good, bad)) catch e {
    expect e.path == path
    return
  }

  panic("{bad} was accepted")
}
