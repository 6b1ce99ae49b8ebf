// These tests run the real main on a simulated machine.
import certification/scheme { Criterion, Kind, Quota }
import server/scenarios { CommandResult, run_command, start_command, write_file }
import ../fixtures {
  audit, clean_year, criterion_of, farm, farm_ids, forgiving, inspection, on, with_bare_river,
}

const example_scheme: Str = embed "../../example/scheme.json"
const example_season: Str = embed "../../example/season.json"
const example_report: Str = embed "../../example/report.txt"

fn with_example(scene: fn()) {
  files = [("scheme", example_scheme), ("season", example_season)]
  scenarios.run(main, autostart: false, files: files.map(x => (x.0, x.1.bytes)), scene)
}

fn refusal(message: Str) -> CommandResult {
  CommandResult { exit_code: 1, stderr: "certify: {message}\n" }
}

test "the example's report is printed for people" with scenarios {
  with_example(() => {
    expect run_command("scheme season") == CommandResult { stdout: example_report }
  })
}

test "the example's report is printed as JSON" with scenarios {
  with_example(() => {
    run = run_command("--json scheme season")
    expect run.exit_code == 0 and run.stderr == ""
    report = json.parse(run.stdout)
    expect report.at("decision").at("verdict").text() == "keeps"
    expect report.at("leaf").json().words().list().join("")
      == `{"delivered":34486.40,"certified":25060.80,"uncertified":9425.60}`
    expect report.at("members").item(2).at("standing").text() == "suspended"
    expect report.at("revisits").item(0).at("farm").text() == "F4"

    // Nothing is left out or changed on the way.
    expect json.decode_strict<certification.Report>(run.stdout) == certification.assess(
      json.decode_strict<Scheme>(example_scheme),
      json.decode_strict<Season>(example_season),
    )
  })
}

test "both reports list the audits that nobody is blamed for" with scenarios {
  with_example(() => {
    // F4 is now inspected too early, and F5 too late.
    write_file(
      "mistimed",
      example_season
        .replace(`"F4", "date": "2026-05-11"`, `"F4", "date": "2026-01-15"`)
        .replace(`"F5", "date": "2026-05-11"`, `"F5", "date": "2026-12-01"`)
        .replace(`"2026-09-08", "lapses": [`, `"2026-09-08", "lapses": ["banned-pesticide", `),
    )
    printed = run_command("scheme mistimed").stdout
    expect printed.contains("Audited members with a missed lapse        2 of 4\n")
    expect printed.contains("""
      Nobody blamed at  Inspected             Audited     Lapses
      F4                2026-01-15            2026-09-08  banned-pesticide, river-buffer
      F5                not before the audit  2026-09-08  banned-pesticide, spray-records

      """)

    listed = json.parse(run_command("--json scheme mistimed").stdout).at("unblamed_audits")
    expect listed.json().words().list().join("")
      == `[{"member":"M3","farm":"F4","inspected":"2026-01-15","audited":"2026-09-08",`
        + `"lapses":["banned-pesticide","river-buffer"]},`
        + `{"member":"M4","farm":"F5","audited":"2026-09-08",`
        + `"lapses":["banned-pesticide","spray-records"]}]`
  })
}

test "a JSON report that has no list of unblamed audits can still be read" with scenarios {
  with_example(() => {
    current = run_command("--json scheme season").stdout
    older = current.replace(`"unblamed_audits": [],`, "")
    expect older != current
    expect json.decode_strict<certification.Report>(older)
      == json.decode_strict<certification.Report>(current)
  })
}

test "bad input is refused, with its place" with scenarios {
  with_example(() => {
    write_file("bad", example_scheme.replace("square_root", "squareroot"))
    expect run_command("bad season") == refusal(
      `in the scheme: "sample": line 9: squareroot isn't allowed here. Did you mean square_root?`
    )
    write_file("bad", example_season.replace("84.5", "-84.5"))
    expect run_command("scheme bad")
      == refusal(`in the season: "deliveries[9].kg": must be at least 0`)
    write_file("bad", example_season.replace("2026-10-19", "2062-10-19"))
    expect run_command("scheme bad") == refusal("audits[4].date: 2062-10-19 is outside the season")
  })
}

// The example's scheme with this `dated_leaf`, and a wait on one criterion.
fn scheme_with(dated_leaf: Str, criterion: Str = "banned-pesticide", wait: Str = "14") -> Text {
  example_scheme
    .replace(`"limits":`, "\"dated_leaf\": {dated_leaf}, \"limits\":")
    .replace("\"{criterion}\",", "\"{criterion}\", \"wait_days\": {wait},")
}

const month_back: Str = `{"look_back_days": 30}`

test "a wrong wait or look-back is refused, by its field's name" with scenarios {
  with_example(() => {
    (scheme, message) = each(
      (
        example_scheme.replace(`"banned-pesticide",`, `"banned-pesticide", "wait_days": 14,`),
        "criteria[3].wait_days: a wait needs the scheme to have dated_leaf",
      ),
      (
        scheme_with(month_back, "spray-records"),
        "criteria[0].wait_days: only a criterion that suspends can have a wait",
      ),
      (
        scheme_with(month_back, wait: "-1"),
        `in the scheme: "criteria[3].wait_days": must be at least 0`,
      ),
      (
        scheme_with(`{"look_back_days": -1}`),
        `in the scheme: "dated_leaf.look_back_days": must be at least 0`,
      ),
      (
        scheme_with(`{"look_back_days": 1.5}`),
        `in the scheme: "dated_leaf.look_back_days": must be a whole number`,
      ),
      (scheme_with(`{}`), `in the scheme: "dated_leaf.look_back_days": is needed`),
    )
    write_file("bad", scheme)
    expect run_command("bad season") == refusal(message)
    expect run_command("--ledger bad season") == refusal(message)
  })
}

fn with_grace(scheme: Str, criterion: Str, days: Str) -> Text {
  scheme.replace("\"{criterion}\",", "\"{criterion}\", \"grace_days\": {days},")
}

test "a wrong grace is refused, by its field's name" with scenarios {
  with_example(() => {
    dated = scheme_with(month_back)
    (scheme, message) = each(
      (
        with_grace(example_scheme, "river-buffer", "14"),
        "criteria[2].grace_days: a grace needs the scheme to have dated_leaf",
      ),
      (
        with_grace(dated, "spray-records", "14"),
        "criteria[0].grace_days: only a criterion that suspends can have a grace",
      ),
      (
        with_grace(dated, "child-labour", "14"),
        "criteria[4].grace_days: only a criterion that suspends can have a grace",
      ),
      (
        with_grace(dated, "river-buffer", "-1"),
        `in the scheme: "criteria[2].grace_days": must be at least 0`,
      ),
      (
        with_grace(dated, "river-buffer", "1.5"),
        `in the scheme: "criteria[2].grace_days": must be a whole number`,
      ),
    )
    write_file("bad", scheme)
    expect run_command("bad season") == refusal(message)
    expect run_command("--ledger bad season") == refusal(message)
  })
}

test "any criterion may have a grace of 0, without dated leaf" with scenarios {
  with_example(() => {
    scheme = example_scheme.replace(`"consequence":`, `"grace_days": 0, "consequence":`)
    expect scheme.count("grace_days") == 5
    write_file("zero", scheme)
    expect run_command("zero season") == CommandResult { stdout: example_report }
  })
}

test "both reports list the spans, if the scheme has dated leaf" with scenarios {
  with_example(() => {
    expect not run_command("--json scheme season").stdout.contains("suspensions")

    write_file("dated", scheme_with(month_back))
    write_file(
      "two",
      example_season.replace(
        `08", "lapses": ["river`,
        `08", "lapses": ["banned-pesticide", "river`,
      ),
    )
    expect run_command("dated two").stdout.contains("""

      Suspended  From        To          Lapses
      M3         2026-08-09  2026-12-31  river-buffer, banned-pesticide
      M7         2026-04-18  2026-07-20  river-buffer

      """)
    listed = json.parse(run_command("--json dated two").stdout).at("suspensions")
    expect listed.json().words().list().join("")
      == `[{"member":"M3","from":"2026-08-09","to":"2026-12-31",`
        + `"lapses":["river-buffer","banned-pesticide"]},`
        + `{"member":"M7","from":"2026-04-18","to":"2026-07-20","lapses":["river-buffer"]}]`

    write_file("clean", example_season.replace(`"river-buffer"`, ""))
    expect not run_command("dated clean").stdout.contains("Suspended")
    expect run_command("--json dated clean").stdout.contains(`"suspensions": []`)
  })
}

test "the ledger is printed as CSV" with scenarios {
  with_example(() => {
    more = `{"farm": "Kamau, W", "date": "2026-04-30", "kg": 12},`
      + `{"farm": "F1", "date": "2026-04-30", "kg": 9.5}`
    write_file("more", example_season.replace("84.5}", "84.5},{more}"))
    stdout = """
      date,member,farm,delivered,certified,uncertified,reason
      2026-04-30,M1,F1,2150.00,2150.00,0.00,
      2026-04-30,,"Kamau, W",12.00,0.00,12.00,unregistered
      2026-10-31,M1,F1,1985.00,1985.00,0.00,
      2026-10-31,M2,F2,12650.20,12650.20,0.00,
      2026-10-31,M2,F3,1890.00,1890.00,0.00,
      2026-10-31,M3,F4,3010.40,0.00,3010.40,suspended
      2026-10-31,M4,F5,1420.00,1420.00,0.00,
      2026-10-31,M5,F6,5230.70,0.00,5230.70,unverified
      2026-10-31,M6,F7,2600.00,1500.00,1100.00,ceiling
      2026-10-31,M7,F8,3475.10,3475.10,0.00,
      2026-10-31,,F99,84.50,0.00,84.50,unregistered

      """
    expect run_command("--ledger scheme more") == CommandResult { stdout }
  })
}

test "the ledger can't be printed as JSON" with scenarios {
  with_example(() => {
    run = run_command(each("--ledger --json scheme season", "--json scheme season --ledger"))
    expect run.exit_code == 2 and run.stdout == ""
    expect run.stderr.contains("--ledger can't be used with --json")
  })
}

test "the report shows how an unlisted id differs from the one that it looks like" with scenarios {
  with_example(() => {
    (id, shown) = each(("F1\u{200e}", "F1<U+200E>"), (" F1", "<U+0020>F1"), ("F 1", "F 1"))
    write_file(
      "pasted",
      example_season.replace(`"F1", "date": "2026-10-31"`, "\"{id}\", \"date\": \"2026-10-31\""),
    )
    lines = run_command("scheme pasted").stdout.lines().map(line => line.words().list().join(" "))
    expect lines.has("- 1,985.00 0.00 1,985.00 {shown}: not in the register")
    expect lines.has("Total 34,486.40 23,075.80 11,410.60")

    report = json.parse(run_command("--json scheme pasted").stdout)
    expect report.at("outsiders").item(0).at("farm").text() == id
  })
}

test "a refusal shows how an unlisted id differs from the one that it looks like" with scenarios {
  with_example(() => {
    write_file(
      "pasted",
      example_season.replace(
        `"F1", "date": "2026-09-07"`,
        "\"F1\u{200b}\", \"date\": \"2026-09-07\"",
      ),
    )
    expect run_command("scheme pasted") == refusal(`audits[0].farm: "F1<U+200B>" isn't listed`)
  })
}

fn run_on(scheme: Scheme, season: Season, options: Str = "") -> CommandResult {
  write_file("rules", json.encode(scheme))
  write_file("records", json.encode(season))
  run_command("{options} rules records".trim())
}

fn stray_space(at: Str, id: Str, earlier: Str) -> CommandResult {
  refusal("{at}: \"{id}\" differs from \"{earlier}\" only by spaces at the start or end")
}

test "a stray space can't split an inspector's misses" with scenarios {
  with_example(() => {
    var scheme = forgiving(), season = clean_year()
    scheme.limits.unreliable_inspectors = 0
    season.audits.push(audit("F4", on("09-07")))
    for edit audit in season.audits[..2] { audit.lapses = ["spray-records"] }
    expect run_on(scheme, season).stdout.starts_with("The group loses its certificate.")

    season.inspectors.push("A ")
    season.inspections[1].inspector = "A "
    expect run_on(scheme, season, each("", "--json", "--ledger"))
      == stray_space("inspectors[2]", "A<U+0020>", "A")
  })
}

test "a stray space can't repeat a member, a farm, a criterion or a kind" with scenarios {
  with_example(() => {
    var scheme = forgiving(), season = clean_year()
    season.members[1].id = "M1 "
    expect run_on(scheme, season) == stray_space("members[1]", "M1<U+0020>", "M1")

    season = clean_year()
    season.members[4].farms.push(farm(" F1"))
    expect run_on(scheme, season) == stray_space("members[4].farms[1]", "<U+0020>F1", "F1")

    scheme.criteria.push(Criterion { id: "river-buffer ", consequence: :suspends })
    expect run_on(scheme, clean_year())
      == stray_space("criteria[5]", "river-buffer<U+0020>", "river-buffer")

    scheme = forgiving()
    scheme.kinds.push(Kind { id: " new ", sample: Quota { at_least: 1 } })
    expect run_on(scheme, clean_year()) == stray_space("kinds[3]", "<U+0020>new<U+0020>", "new")
  })
}

test "ids that differ by more than spaces at their ends are different ids" with scenarios {
  with_example(() => {
    var season = clean_year()
    season.inspectors.push(each("a", "C ", "A\t", "A\u{a0}"))
    expect run_on(forgiving(), season).stdout.starts_with("The group keeps its certificate.")

    season.inspectors[2] = "A"
    expect run_on(forgiving(), season) == refusal(`inspectors[2]: "A" is listed twice`)
  })
}

test "a wrong wait is refused before a wrong grace, even one on an earlier criterion"
    with scenarios {
  with_example(() => {
    var scheme = forgiving()
    criterion_of(edit scheme, "spray-records").grace_days = 7
    criterion_of(edit scheme, "child-labour").wait_days = 7
    expect run_on(scheme, clean_year())
      == refusal("criteria[4].wait_days: only a criterion that suspends can have a wait")

    criterion_of(edit scheme, "child-labour").wait_days = 0
    scheme.dated_leaf = none
    expect run_on(scheme, clean_year())
      == refusal("criteria[0].grace_days: a grace needs the scheme to have dated_leaf")
  })
}

test "the register's members are checked first, and then each farm in turn" with scenarios {
  with_example(() => {
    var season = clean_year()
    season.members[0].farms[0].kinds = ["hill"]
    season.members[1].farms[0].id = "F1 "
    season.members[4].id = "M4"
    expect run_on(forgiving(), season) == refusal(`members[4]: "M4" is listed twice`)

    season.members[4].id = "M5"
    expect run_on(forgiving(), season) == refusal(`members[0].farms[0].kinds: "hill" isn't listed`)
  })
}

test "an id that's listed with a space at its end has to be named with it" with scenarios {
  with_example(() => {
    var season = Season { ..clean_year(), inspectors: ["A ", "B"] }
    expect run_on(forgiving(), season) == refusal(`inspections[0].inspector: "A" isn't listed`)

    for edit visit in season.inspections { visit.inspector = "A " }
    printed = run_on(forgiving(), season).stdout
    expect printed.starts_with("The group keeps its certificate.")
    expect printed.contains("30,000.00  30,000.00         0.00\n")
  })
}

// A lists river-buffer everywhere on the day before the auditor finds it, and passes it a day
// after.
fn listed_everywhere() -> Season {
  var season = clean_year()
  for edit audit in season.audits { audit.lapses = ["river-buffer"] }
  for id in farm_ids(5) {
    season.inspections += [
      inspection(id, on("09-06"), "A", ["river-buffer"]),
      inspection(id, on("09-08"), "A"),
    ]
  }

  season
}

test "the printed report lists the forgiven findings after the spans" with scenarios {
  with_example(() => {
    printed = run_on(forgiving(), listed_everywhere()).stdout
    expect printed.contains("Audited members with a missed lapse        0 of 3\n")
    expect printed.contains("30,000.00  22,500.00     7,500.00\n")
    expect printed.contains("""

      Suspended  From        To          Lapses
      M1         2026-08-08  2026-12-31  river-buffer
      M2         2026-08-08  2026-12-31  river-buffer
      M3         2026-08-08  2026-12-31  river-buffer

      Forgiven  Farm  Lapse         Found       By         Closed
      M1        F1    river-buffer  2026-09-06  inspector  2026-09-08
      M2        F2    river-buffer  2026-09-06  inspector  2026-09-08
      M3        F3    river-buffer  2026-09-06  inspector  2026-09-08
      M4        F4    river-buffer  2026-09-06  inspector  2026-09-08
      M5        F5    river-buffer  2026-09-06  inspector  2026-09-08

      Visit again
      """)
    expect not run_on(forgiving(), clean_year()).stdout.contains("Forgiven")
  })
}

test "the JSON report lists the forgiven findings exactly when it lists the spans" with scenarios {
  with_example(() => {
    var season = with_bare_river([inspection("F4", on("05-18"), "B")])
    season.audits += [audit("F4", on("05-18"), ["river-buffer"]), audit("F4", on("06-01"))]
    expect run_on(forgiving(), season, "--json").stdout
      .words()
      .list()
      .join("")
      .contains(
        `"forgiven":[{"member":"M4","farm":"F4","lapse":"river-buffer","found":"2026-05-18",`
          + `"found_by":"auditor","closed":"2026-06-01"}]`
      )
    expect run_on(forgiving(), clean_year(), "--json").stdout.contains(`"forgiven": []`)
    expect not run_command("--json scheme season").stdout.contains("forgiven")
  })
}

test "a JSON report that has spans and no list of forgiven findings can still be read"
    with scenarios {
  with_example(() => {
    older = run_on(forgiving(), clean_year(), "--json").stdout.replace(`"forgiven": [],`, "")
    expect json.decode_strict<certification.Report>(older)
      == certification.Report { ..certification.assess(forgiving(), clean_year()), forgiven: none }
  })
}

test "a missing file or operand exits with 2" with scenarios {
  with_example(() => {
    expect run_command("scheme x")
      == CommandResult { exit_code: 2, stderr: "certify: \"x\": no such file or folder\n" }
    expect run_command("scheme").exit_code == 2
    expect run_command("--help").stdout.contains("usage")
  })
}

test "a reader that goes away ends the tool with 141" with scenarios {
  with_example(() => {
    process = start_command(each("scheme season", "--ledger scheme season"))
    process.close_output()
    expect process.wait_for_exit(1m) == 141
  })
}

// Changes one byte of the example's season, or cuts it off there.
test "a damaged season is assessed or refused, without a panic" (position: u16, new_byte: u8?) {
  var input = copy example_season.bytes
  index = Int(position) % input.size
  if new_byte is some(byte) { input[index] = byte } else { input.truncate(index) }
  records = json.decode_strict<Season>(input) catch _ { return }
  _ = certification.assess(json.decode_strict<Scheme>(example_scheme), records) catch _ { return }
}
