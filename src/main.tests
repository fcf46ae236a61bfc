// These tests run the real main on a simulated machine, with scripted converters.
import exec { Script }
import file_details
import io
import json
import sim
import server/scenarios {
  CommandResult, power_loss, check_concurrent, move_clock, read_file, run_command, start_command,
  write_file,
}

with scenarios

const two_lenders = `
  {
    "easy_to_borrow_copies": 3, "timeout_seconds": 60, "max_output_bytes": 1000,
    "lenders": {"ash": {"command": ["ash"]}, "birch": {"command": ["birch", "--all"]}}
  }
  `

// Runs a scene that begins at 23:00 UTC on 7 January 2027.
fn with_gather(scene: fn()) { with_gather_under([], scene) }

fn with_gather_under(environment: [Str], scene: fn()) {
  scenarios.run(
    main,
    autostart: false,
    settings: environment,
    files: [("network/lenders.json", two_lenders)],
    () => {
      move_clock(Moment.from_seconds(1_799_362_800) - Clock.now())
      prints("ash", "emma\t1\ndune\t2\n")
      prints("birch", "dune\t1\n")
      scene()
    },
  )
}

fn prints(lender: Str, output: Str, code: Int = 0) {
  Exec.register(lender, Script { steps: [:stdout(output)], code })
}

fn published() -> Text {
  read_file("network/out/availability.json") else panic("nothing was published")
}

test "fresh lists are merged into one sorted file" {
  with_gather(() => {
    expect run_command("network")
      == CommandResult { stdout: "Night of 2027-01-07: 2 fresh, 0 stale.\n" }
    expect Exec.calls == [["ash"], ["birch", "--all"]]
    expect published().trim_end() == `
      {
      "night": "2027-01-07",
      "easy_to_borrow_copies": 3,
      "lenders": {
        "ash": {"status":"fresh","last_good_night":"2027-01-07","age_nights":0},
        "birch": {"status":"fresh","last_good_night":"2027-01-07","age_nights":0}
      },
      "items": {
        "dune": {"copies":3,"fresh_copies":3,"easy_to_borrow":true,"lenders":[{"lender":"ash","copies":2,"status":"fresh"},{"lender":"birch","copies":1,"status":"fresh"}]},
        "emma": {"copies":1,"fresh_copies":1,"easy_to_borrow":false,"lenders":[{"lender":"ash","copies":1,"status":"fresh"}]}
      }
      }
      `
  })
}

test "a failing lender's list ages, even over nights with no run" {
  with_gather(() => {
    _ = run_command("network")
    prints("birch", "dune\t9\n", code: 1)
    for (wait, age) in [(2h, 0), (22h, 1), (72h, 4)] {
      move_clock(wait)
      expect run_command("network").exit_code == 1
      expect published().contains(
        `"birch": {"status":"stale","last_good_night":"2027-01-07","age_nights":` + "{age}}"
      )
      expect published().contains(`"dune": {"copies":3,"fresh_copies":2,"easy_to_borrow":false`)
    }
  })
}

test "the night changes at noon in the local time zone" {
  // Each has the wait from 23:00 UTC to the next local noon, and the night that ends then.
  (time_zone, until_noon, night, next_night) = each(
    ("UTC", 13h, "2027-01-07", "2027-01-08"),
    ("EST5EDT,M3.2.0,M11.1.0", 18h, "2027-01-07", "2027-01-08"),
    ("<+0545>-5:45", 7h + 15m, "2027-01-07", "2027-01-08"),
    ("<+14>-14", 23h, "2027-01-08", "2027-01-09"),
    ("<-12>12", 1h, "2027-01-06", "2027-01-07"),
  )
  with_gather_under(["TZ={time_zone}"], () => {
    expect run_command("network").stdout == "Night of {night}: 2 fresh, 0 stale.\n"
    prints("birch", "", code: 1)
    for (wait, tonight, age) in [(until_noon - 1m, night, 0), (1m, next_night, 1)] {
      move_clock(wait)
      expect run_command("network").stdout.starts_with("Night of {tonight}: 1 fresh, 1 stale.")
      file = json.parse(published())
      expect file.at("night").text() == tonight
      expect file.at("lenders").at("birch").at("last_good_night").text() == night
      expect file.at("lenders").at("birch").at("age_nights").int() == age
    }
  })
}

test "an unknown time zone runs nothing, and isn't taken as UTC" {
  with_gather_under(["TZ=Nowhere/Land"], () => {
    ended = run_command("network")
    expect ended.exit_code == 2 and ended.stderr.contains("no such time zone")
    expect Exec.calls.is_empty()
  })
}

test "a named night is tonight, whatever the clock and the time zone say" {
  with_gather_under([each("TZ=UTC", "TZ=Nowhere/Land")], () => {
    expect run_command("network --night 2028-02-28").stdout
      == "Night of 2028-02-28: 2 fresh, 0 stale.\n"
    prints("birch", "", code: 1)
    (night, age, words) = each(
      ("2028-02-28", "0", "0 nights old."),
      ("2028-02-29", "1", "1 night old."),
      ("9999-12-31", "2911654", "2,911,654 nights old."),
      ("2028-02-27", "null", "which is after tonight. Check the clock."),
      ("0000-01-01", "null", "which is after tonight. Check the clock."),
    )
    report = run_command("network --night {night}").stdout
    expect report.starts_with("Night of {night}: 1 fresh, 1 stale.\n")
    expect report.ends_with("Kept its list of 2028-02-28, {words}\n")
    expect json.parse(published()).at("night").text() == night
    expect published().contains(`"last_good_night":"2028-02-28","age_nights":` + "{age}}")

    // Ash was fresh, so its list was saved under that night.
    prints("ash", "", code: 1)
    expect run_command("network --night {night}").stdout.contains(
      "ash: its converter exited with code 1.\n  Kept its list of {night}, 0 nights old.\n"
    )
  })
}

test "a night that isn't a real date as YYYY-MM-DD runs nothing" {
  night = each(
    "2027-02-29",
    "2027-13-01",
    "2027-01-00",
    "2027-1-7",
    "20270107",
    "07-01-2027",
    "+027-01-07",
    "12027-01-07",
    "2027-01-07T12:00:00Z",
    " 2027-01-07",
    "2027-01-07 ",
    "tonight",
    "",
  )
  with_gather(() => {
    ended = run_command("network --night '{night}'" + each("", " --night 2027-01-07"))
    expect ended.exit_code == 2 and ended.stdout.is_empty() and ended.stderr.contains("--night")
    expect Exec.calls.is_empty()
  })
}

test "damaged last good lists stop the run, and are left as they are" {
  with_gather(() => {
    _ = run_command("network")
    before = published()
    write_file("network/out/last-good.json", "\{")
    ended = run_command("network")
    expect ended.exit_code == 2 and ended.stderr.contains(`last-good.json" is damaged`)
    expect read_file("network/out/last-good.json") == "\{" and published() == before
  })
}

test "a bad config or command line runs nothing" {
  with_gather(() => {
    write_file("twice/lenders.json", two_lenders.replace(`"birch":`, `"ash":`))
    write_file("typo/lenders.json", two_lenders.replace("timeout_seconds", "timeout_second"))
    ended = run_command(each("twice", "typo", "missing", ""))
    expect ended.exit_code == 2 and not ended.stderr.is_empty()
    expect Exec.calls.is_empty()
  })
}

test "the report says what went wrong" {
  with_gather(() => {
    Exec.register("birch", Script { steps: [:stderr("no export\n")], code: 4 })
    stdout = """
      Night of 2027-01-07: 1 fresh, 1 stale.
      birch: its converter exited with code 4.
        It said: no export
        It has had no good run yet, so it has no items.
      """
    expect run_command("network") == CommandResult { exit_code: 1, stdout: "{stdout}\n" }
  })
}

test "an error in color is quoted without its codes" {
  with_gather(() => {
    configure(["ash", "birch", "cedar", "elm"])
    for (name, said, code) in [
      ("ash", "\u{1b}[31mcatalog is locked\n\u{1b}[0m", 1),
      ("birch", "\u{1b}[01;31m\u{1b}[Kerror:\u{1b}[m\u{1b}[K no export [0m\n", 2),
      ("cedar", "\u{1b}[0m\n", 3),
      ("elm", "disk full\n{"\u{1b}[0m".repeat(200)}", 4),
    ] {
      Exec.register(name, Script { steps: [:stderr(said)], code })
    }

    expect_stale_report(
      "network --night 2027-03-02",
      """
        Night of 2027-03-02: 0 fresh, 4 stale.
        ash: its converter exited with code 1.
          It said: catalog is locked
          It has had no good run yet, so it has no items.
        birch: its converter exited with code 2.
          It said: error: no export [0m
          It has had no good run yet, so it has no items.
        cedar: its converter exited with code 3.
          It has had no good run yet, so it has no items.
        elm: its converter exited with code 4.
          It said: disk full
          It has had no good run yet, so it has no items.
        """,
    )
  })
}

test "a run saves its night and its verdicts with the lists" {
  with_gather(() => {
    Exec.register("ash", Script { steps: [:stderr("a warning\n")] })
    Exec.register("birch", Script { steps: [:stderr("no export\n")], code: 4 })
    _ = run_command("network")
    expect read_file("network/out/last-good.json")
      == `{"lenders":{"ash":{"night":"2027-01-07","holdings":{}}},`
        + `"latest_run":{"night":"2027-01-07",`
        + `"verdicts":{"ash":"fresh","birch":{"stale":{"exit_code":4}}},`
        + `"last_errors":{"birch":"no export"}}}`
  })
}

test "a lost export doesn't wipe a good list, however many nights it recurs" {
  with_gather(() => {
    prints("ash", "dune\t2\nemma\t1\nivanhoe\t0\nkim\t0\nulysses\t0\n")
    _ = run_command("network")
    for (output, lines, night, age) in [
      ("dune\t9\nrebecca\t9\n", 2, "2027-01-08", "1 night"),
      ("dune\t9\nrebecca\t9\n", 2, "2027-01-09", "2 nights"),
      ("", 0, "2027-01-10", "3 nights"),
    ] {
      move_clock(24h)
      prints("ash", output)
      stdout = """
        Night of {night}: 1 fresh, 1 stale.
        ash: its converter's line count fell from 5 to {lines}.
          Kept its list of 2027-01-07, {age} old.
          If the drop is real, run again with --retry --accept and this lender's name.
        """
      expect run_command("network") == CommandResult { exit_code: 1, stdout: "{stdout}\n" }
      expect published().contains(`"dune": {"copies":3,"fresh_copies":1,"easy_to_borrow":false`)
      expect published().contains("emma") and not published().contains("rebecca")
    }
  })
}

test "a drop is accepted for the named lender, on that run alone" {
  with_gather(() => {
    for name in ["ash", "birch"] { prints(name, "dune\t1\nemma\t1\nkim\t1\n") }
    _ = run_command("network")
    for name in ["ash", "birch"] { prints(name, "dune\t2\n") }
    ended = run_command("network --accept ash")
    expect ended.stdout.contains("1 stale.\nbirch: its converter's line count fell from 3 to 1.")
    expect published().contains(`"dune": {"copies":3,"fresh_copies":2,`)

    prints("ash", "")
    ended_later = run_command("network --accept birch")
    expect ended_later.stdout.contains(
      "1 stale.\nash: its converter's line count fell from 1 to 0."
    )
  })
}

// Expects a run to exit with 1, and to print exactly these lines.
fn expect_stale_report(arguments: Str, report: Str) {
  expect run_command(arguments) == CommandResult { exit_code: 1, stdout: "{report}\n" }
}

test "an accepted list is the one to fall back on, and malformed output is never accepted" {
  with_gather(() => {
    prints("ash", "dune\t1\nemma\t1\nivanhoe\t1\nkim\t1\nulysses\t1\n")
    prints("birch", "dune\t1\nemma\t1\nkim\t1\nrebecca\t1\n")
    expect run_command("network --night 2027-02-27")
      == CommandResult { stdout: "Night of 2027-02-27: 2 fresh, 0 stale.\n" }

    for name in ["ash", "birch"] { prints(name, "dune\t1\nemma\t1\n") }
    expect_stale_report(
      "network --night 2027-03-01",
      """
        Night of 2027-03-01: 1 fresh, 1 stale.
        ash: its converter's line count fell from 5 to 2.
          Kept its list of 2027-02-27, 2 nights old.
          If the drop is real, run again with --retry --accept and this lender's name.
        """,
    )

    prints("birch", "")
    expect_stale_report(
      "network --night 2027-03-02 --accept ash",
      """
        Night of 2027-03-02: 1 fresh, 1 stale.
        birch: its converter's line count fell from 2 to 0.
          Kept its list of 2027-03-01, 1 night old.
          If the drop is real, run again with --retry --accept and this lender's name.
        """,
    )

    prints("ash", "dune,1\n")
    expect_stale_report(
      "network --night 2027-03-03 --accept ash --accept birch",
      """
        Night of 2027-03-03: 1 fresh, 1 stale.
        ash: its converter printed malformed output: line 1 isn't an item, a tab and a number of copies.
          Kept its list of 2027-03-02, 1 night old.
        """,
    )
  })
}

// Has a lender print this many good lines.
fn prints_lines(lender: Str, count: Int) {
  prints(lender, List.filled_by(count, i => "i{i}\t1\n").join(""))
}

// What the report says of a lender whose 10 lines of 2027-03-01 are kept.
fn fell_from_ten(lender: Str, lines: Int, age: Str) -> Text {
  """
    {lender}: its converter's line count fell from 10 to {lines}.
      Kept its list of 2027-03-01, {age} old.
      If the drop is real, run again with --retry --accept and this lender's name.
    """
}

test "accepting a drop doesn't let in a list under half of what was reported" {
  with_gather(() => {
    configure(["ash", "birch", "cedar"])
    for name in ["ash", "birch", "cedar"] { prints_lines(name, 10) }
    _ = run_command("network --night 2027-03-01")
    for (name, lines) in [("ash", 4), ("birch", 4), ("cedar", 3)] { prints_lines(name, lines) }
    expect_stale_report(
      "network --night 2027-03-02",
      """
        Night of 2027-03-02: 0 fresh, 3 stale.
        {fell_from_ten("ash", 4, "1 night")}
        {fell_from_ten("birch", 4, "1 night")}
        {fell_from_ten("cedar", 3, "1 night")}
        """,
    )

    accept_all = "--accept ash --accept birch --accept cedar"
    for (name, lines) in [("ash", 0), ("birch", 2), ("cedar", 1)] { prints_lines(name, lines) }
    expect_stale_report(
      "network --night 2027-03-02 --retry {accept_all}",
      """
        Night of 2027-03-02: 1 fresh, 2 stale.
        Ran only: ash, birch, cedar.
        {fell_from_ten("ash", 0, "1 night")}
        {fell_from_ten("cedar", 1, "1 night")}
        """,
    )

    // Ash's drop to 0 has now been reported, birch has none on record, and cedar's was to 1.
    for name in ["birch", "cedar"] { prints_lines(name, 0) }
    expect_stale_report(
      "network --night 2027-03-03 {accept_all}",
      "Night of 2027-03-03: 2 fresh, 1 stale.\n{fell_from_ten("cedar", 0, "2 nights")}",
    )
  })
}

test "a drop is judged against the saved list, whatever its night and its copies" {
  with_gather(() => {
    write_file(
      "network/lenders.json",
      `
        {
          "easy_to_borrow_copies": 2, "timeout_seconds": 5, "max_output_bytes": 10000,
          "lenders": {
            "ash": {"command": ["ash"]}, "birch": {"command": ["birch"]},
            "cedar": {"command": ["cedar"]}, "elm": {"command": ["elm"]}
          }
        }
        `,
    )
    write_file(
      "network/out/last-good.json",
      `
        {"lenders": {
          "ash": {"night": "2027-01-06", "holdings": {"dune": 3}},
          "birch": {"night": "2027-01-09", "holdings": {"dune": 2, "emma": 2, "kim": 2, "rebecca": 2}},
          "elm": {"night": "2027-01-12", "holdings": {"dune": 1, "emma": 1, "ivanhoe": 0, "kim": 0}}
        }}
        `,
    )
    Exec.register("ash", Script { steps: [:stderr("no export today\n")] })
    prints("birch", "dune\t0\nemma\t0\n")
    prints("cedar", "")
    prints("elm", "dune\t9\n")
    expect_stale_report(
      "network --night 2027-01-10",
      """
        Night of 2027-01-10: 2 fresh, 2 stale.
        ash: its converter's line count fell from 1 to 0.
          It said: no export today
          Kept its list of 2027-01-06, 4 nights old.
          If the drop is real, run again with --retry --accept and this lender's name.
        elm: its converter's line count fell from 4 to 1.
          Kept its list of 2027-01-12, which is after tonight. Check the clock.
          If the drop is real, run again with --retry --accept and this lender's name.
        """,
    )
  })
}

test "repairing one lender doesn't cost another whose export has gone" {
  with_gather(() => {
    prints("ash", "", code: 1)
    _ = run_command("network")
    prints("ash", "dune\t2\n")
    prints("birch", "", code: 4)
    expect run_command("network --only ash")
      == CommandResult { stdout: "Night of 2027-01-07: 2 fresh, 0 stale.\nRan only: ash.\n" }
    expect Exec.calls[2..] == [["ash"]]
    expect published().contains(`"dune": {"copies":3,"fresh_copies":3,"easy_to_borrow":true`)
  })
}

test "a retry runs the stale lenders, and an accepted one even if it's fresh" {
  with_gather(() => {
    prints("birch", "", code: 1)
    _ = run_command("network")
    prints("birch", "dune\t1\n")
    (options, chosen) = each(
      ("--retry", "birch"),
      ("--retry --only birch --accept birch", "birch"),
      ("--retry --only ash", "ash, birch"),
      ("--retry --accept ash", "ash, birch"),
    )
    expect run_command("network {options}")
      == CommandResult { stdout: "Night of 2027-01-07: 2 fresh, 0 stale.\nRan only: {chosen}.\n" }
    expect Exec.calls[2..].map(call => call[0]).join(", ") == chosen
  })
}

test "a retry with nobody to run still publishes, by the config as it is now" {
  with_gather(() => {
    _ = run_command("network")
    without_birch = two_lenders.replace(`, "birch": {"command": ["birch", "--all"]}`, "")
    write_file("network/lenders.json", without_birch.replace(": 3,", ": 2,"))
    expect run_command("network --retry")
      == CommandResult { stdout: "Night of 2027-01-07: 1 fresh, 0 stale.\nRan no converters.\n" }
    expect Exec.calls.size == 2
    expect_published([("ash", Modeled { is_fresh: true, copies: [2, 1, 0, 0], age: 0 })], 2)

    // Birch went with its list, so it comes back as a new lender.
    write_file("network/lenders.json", two_lenders)
    expect run_command("network --only ash").stdout.ends_with(
      "birch: its converter hasn't been run yet.\n  It has had no good run yet, so it has no items.\n"
    )
    expect run_command("network --retry").stdout.ends_with("0 stale.\nRan only: birch.\n")
  })
}

test "each chosen lender is run once, in the config's order" {
  with_gather(() => {
    _ = run_command("network")
    options = each("--only birch --only ash --only birch", "--only birch --accept ash")
    expect run_command("network {options}").stdout.ends_with("\nRan only: ash, birch.\n")
    expect Exec.calls[2..] == [["ash"], ["birch", "--all"]]
  })
}

test "a stale lender that isn't chosen is reported as before, whatever its new settings" {
  with_gather(() => {
    prints("birch", "dune\t1\nemma\t1\nkim\t1\n")
    _ = run_command("network")
    said = exec.ScriptStep.stderr("a \"quote\", a \\ and \u{1b}[2J\n")
    Exec.register(
      "birch",
      each(
        Script { steps: [said], code: 4 },
        Script { steps: [said, :sleep(1h)] },
        Script { steps: [said, :stdout("dune\t1\noops\n")] },
        Script { steps: [said, :stdout("dune\t1\n")] },
        Script { steps: [:stdout("x".repeat(1001))] },
        Script { runnable: false },
      ),
    )
    (summary, some(details)) = run_command("network").stdout.cut('\n') else panic("it has a line")
    file = published()

    prints("birch", "dune\t1\nemma\t1\nkim\t1\n")
    write_file("network/lenders.json", two_lenders.replace("60", "7").replace("--all", "--new"))
    for _ in 0..2 {
      expect run_command("network --only ash")
        == CommandResult { exit_code: 1, stdout: "{summary}\nRan only: ash.\n{details}" }
      expect published() == file
    }
  })
}

test "a chosen lender is no longer quoted for what it said in an earlier run" {
  with_gather(() => {
    Exec.register("birch", Script { steps: [:stderr("no export\n")], code: 4 })
    _ = run_command("network")
    prints("birch", "", code: 5)
    for name in ["birch", "ash"] {
      expect run_command("network --only {name}").stdout
        .ends_with("code 5.\n  It has had no good run yet, so it has no items.\n")
    }
  })
}

// Expects a run to stop with this message, having started nothing and changed neither file.
fn expect_refusal(arguments: Str, message: Str) {
  files: List<Text> = ["network/out/last-good.json", "network/out/availability.json"]
  before = files.map(file => read_file(file))
  starts = Exec.calls.size
  expect run_command(arguments) == CommandResult { exit_code: 2, stderr: "gather: {message}\n" }
  expect Exec.calls.size == starts and files.map(file => read_file(file)) == before
}

test "a rerun needs a run on record, which a file from before there were reruns isn't" {
  with_gather(() => {
    if each(false, true) {
      write_file(
        "network/out/last-good.json",
        `{"lenders": {"ash": {"night": "2027-01-07", "holdings": {"dune": 1}}}}`,
      )
    }

    expect_refusal(
      each("network --only ash", "network --retry"),
      "this folder has no run on record to rerun, so do a full run",
    )
  })
}

test "a rerun never starts a night, but can name the latest run's" {
  with_gather(() => {
    _ = run_command("network")
    (wait, option, tonight) = each(
      (13h, "", "2027-01-08"),
      (-12h, "", "2027-01-06"),
      (0s, " --night 2027-01-08", "2027-01-08"),
      (0s, " --night 2027-01-06", "2027-01-06"),
    )
    move_clock(wait)
    expect_refusal(
      each("network --only ash", "network --retry") + option,
      "tonight is {tonight}, but the latest run was for 2027-01-07. "
        + "Do a full run to start tonight, or name that run's night with --night 2027-01-07",
    )
    expect run_command("network --only ash --night 2027-01-07").exit_code == 0
  })
}

test "choosing a name that isn't in the config runs nothing" {
  with_gather(() => {
    _ = run_command("network")
    option = each("--only", "--accept")
    expect_refusal(
      "network {each("--only ash", "--retry")} {option} oak",
      "{option} names oak, which isn't a lender in lenders.json",
    )
  })
}

test "accepting a name that isn't in the config runs nothing" {
  with_gather(() => {
    ended = run_command(each("network --accept oak", "network --accept ash --accept oak"))
    expect ended.exit_code == 2 and ended.stdout.is_empty()
    expect ended.stderr == "gather: --accept names oak, which isn't a lender in lenders.json\n"
    expect Exec.calls.is_empty()
  })
}

// Writes a config in which each lender's program has the lender's name.
fn configure(lender_names: [Text], max_stale_nights: Str? = none) {
  expiry = max_stale_nights.map(value => "\"max_stale_nights\": {value}, ") else ""
  entries = lender_names.map(name => "\"{name}\": \{\"command\": [\"{name}\"]}")
  write_file(
    "network/lenders.json",
    `{"easy_to_borrow_copies": 2, "timeout_seconds": 5, "max_output_bytes": 10000, `
      + expiry
      + `"lenders": {`
      + entries.join(", ")
      + "}}",
  )
}

test "a morning's repair, from start to end" {
  with_gather(() => {
    configure(["ash", "birch", "cedar", "elm"])
    write_file(
      "network/out/last-good.json",
      `
        {"lenders": {
          "ash": {"night": "2027-02-27", "holdings": {"dune": 1, "emma": 1, "ivanhoe": 1, "kim": 1, "ulysses": 1}},
          "cedar": {"night": "2027-02-28", "holdings": {"emma": 2}}
        }}
        `,
    )
    prints("ash", "dune\t1\nemma\t1\n")
    prints("birch", "dune\t1\nkim\t2\n")
    Exec.register("cedar", Script { steps: [:stderr("catalog is locked\n")], code: 3 })
    prints("elm", "dune,1\n")
    ash_and_cedar = """
      ash: its converter's line count fell from 5 to 2.
        Kept its list of 2027-02-27, 2 nights old.
        If the drop is real, run again with --retry --accept and this lender's name.
      cedar: its converter exited with code 3.
        It said: catalog is locked
        Kept its list of 2027-02-28, 1 night old.
      """
    expect_stale_report(
      "network --night 2027-03-01",
      """
        Night of 2027-03-01: 1 fresh, 3 stale.
        {ash_and_cedar}
        elm: its converter printed malformed output: line 1 isn't an item, a tab and a number of copies.
          It has had no good run yet, so it has no items.
        """,
    )

    Exec.register("birch", Script { steps: [:stderr("export already taken\n")], code: 4 })
    prints("cedar", "emma\t1\n")
    prints("elm", "dune\t1\n")
    expect_stale_report(
      "network --night 2027-03-01 --only elm",
      "Night of 2027-03-01: 2 fresh, 2 stale.\nRan only: elm.\n{ash_and_cedar}",
    )

    refused = run_command("network --night 2027-03-02 --retry")
    expect refused.exit_code == 2 and refused.stdout.is_empty()
    expect refused.stderr.contains("2027-03-01")
    expect run_command("network --night 2027-03-01 --retry --accept ash")
      == CommandResult { stdout: "Night of 2027-03-01: 4 fresh, 0 stale.\nRan only: ash, cedar.\n" }

    configure(["ash", "birch", "cedar", "elm", "oak"])
    prints("elm", "")
    prints("oak", "kim\t1\n")
    birch = """
      birch: its converter exited with code 4.
        It said: export already taken
        Kept its list of 2027-03-01, 0 nights old.
      """
    expect_stale_report(
      "network --night 2027-03-01 --accept elm --only birch --only birch",
      """
        Night of 2027-03-01: 3 fresh, 2 stale.
        Ran only: birch, elm.
        {birch}
        oak: its converter hasn't been run yet.
          It has had no good run yet, so it has no items.
        """,
    )

    prints("birch", "dune\t1\nkim\t2\n")
    expect_stale_report(
      "network --night 2027-03-01 --only oak",
      "Night of 2027-03-01: 4 fresh, 1 stale.\nRan only: oak.\n{birch}",
    )

    configure(["ash", "cedar", "elm", "oak"])
    expect run_command("network --night 2027-03-01 --retry")
      == CommandResult { stdout: "Night of 2027-03-01: 4 fresh, 0 stale.\nRan no converters.\n" }
  })
}

test "lists expire one after another, until their lenders are repaired" {
  with_gather(() => {
    configure(["ash", "birch", "cedar", "elm"], "7")
    write_file(
      "network/out/last-good.json",
      `
        {"lenders": {
          "ash": {"night": "2027-02-22", "holdings": {"dune": 1, "emma": 1}},
          "birch": {"night": "2027-02-21", "holdings": {"dune": 4, "kim": 2}}
        }}
        `,
    )
    prints("ash", "", code: 3)
    Exec.register("birch", Script { steps: [:stderr("catalog is locked\n")], code: 4 })
    prints("cedar", "dune\t2\n")
    prints("elm", "", code: 5)
    expect_stale_report(
      "network --night 2027-03-01",
      """
        Night of 2027-03-01: 1 fresh, 3 stale.
        ash: its converter exited with code 3.
          Kept its list of 2027-02-22, 7 nights old.
        birch: its converter exited with code 4.
          It said: catalog is locked
          Its list of 2027-02-21, 8 nights old, has expired, so it has no items.
        elm: its converter exited with code 5.
          It has had no good run yet, so it has no items.
        """,
    )
    cedar = ("cedar", Modeled { is_fresh: true, copies: [2, 0, 0, 0], age: 0 })
    elm = ("elm", Modeled {})
    ash = ("ash", Modeled { copies: [1, 1, 0, 0], age: 7 })
    expect_published([ash, ("birch", Modeled { age: 8 }), cedar, elm], 2)

    birch_and_elm = """
      birch: its converter exited with code 4.
        It said: catalog is locked
        Its list of 2027-02-21, 9 nights old, has expired, so it has no items.
      elm: its converter exited with code 5.
        It has had no good run yet, so it has no items.
      """
    expect_stale_report(
      "network --night 2027-03-02",
      """
        Night of 2027-03-02: 1 fresh, 3 stale.
        ash: its converter exited with code 3.
          Its list of 2027-02-22, 8 nights old, has expired, so it has no items.
        {birch_and_elm}
        """,
    )
    expect_published([("ash", Modeled { age: 8 }), ("birch", Modeled { age: 9 }), cedar, elm], 2)

    prints("ash", "dune\t1\nemma\t2\n")
    expect_stale_report(
      "network --night 2027-03-02 --only ash",
      "Night of 2027-03-02: 2 fresh, 2 stale.\nRan only: ash.\n{birch_and_elm}",
    )

    prints("birch", "dune\t4\nkim\t1\nulysses\t1\n")
    prints("elm", "kim\t1\n")
    expect run_command("network --night 2027-03-03")
      == CommandResult { stdout: "Night of 2027-03-03: 4 fresh, 0 stale.\n" }
  })
}

test "with a max_stale_nights of 0, only a list of tonight or later is still shown" {
  with_gather(() => {
    configure(["ash", "birch", "elm"], "0")
    write_file(
      "network/out/last-good.json",
      `
        {"lenders": {
          "ash": {"night": "2027-03-01", "holdings": {"dune": 1}},
          "birch": {"night": "2027-02-28", "holdings": {"dune": 1}},
          "elm": {"night": "2027-03-09", "holdings": {"kim": 1}}
        }}
        `,
    )
    prints("ash", "", code: 3)
    prints("birch", "dune,1\n")
    prints("elm", "", code: 5)
    expect_stale_report(
      "network --night 2027-03-01",
      """
        Night of 2027-03-01: 0 fresh, 3 stale.
        ash: its converter exited with code 3.
          Kept its list of 2027-03-01, 0 nights old.
        birch: its converter printed malformed output: line 1 isn't an item, a tab and a number of copies.
          Its list of 2027-02-28, 1 night old, has expired, so it has no items.
        elm: its converter exited with code 5.
          Kept its list of 2027-03-09, which is after tonight. Check the clock.
        """,
    )
    expect published().contains(`"dune": {"copies":1,`)
      and published().contains(`"kim": {"copies":1,`)
  })
}

test "without max_stale_nights, nothing expires" {
  with_gather(() => {
    configure(["ash"], each(none, "null"))
    write_file(
      "network/out/last-good.json",
      `{"lenders": {"ash": {"night": "2025-02-28", "holdings": {"dune": 1}}}}`,
    )
    prints("ash", "", code: 3)
    expect_stale_report(
      "network --night 2027-03-01",
      """
        Night of 2027-03-01: 0 fresh, 1 stale.
        ash: its converter exited with code 3.
          Kept its list of 2025-02-28, 731 nights old.
        """,
    )
    expect_published([("ash", Modeled { copies: [1, 0, 0, 0], age: 731 })], 2)
  })
}

test "a rerun applies max_stale_nights as it is now, even to a lender that it doesn't choose" {
  with_gather(() => {
    _ = run_command("network")
    move_clock(72h)
    prints("ash", "", code: 3)
    _ = run_command("network")
    birch = Modeled { is_fresh: true, copies: [1, 0, 0, 0], age: 0 }
    for (max_stale_nights, copies, line) in [
      ("2", [0, 0, 0, 0], "Its list of 2027-01-07, 3 nights old, has expired, so it has no items."),
      ("3", [2, 1, 0, 0], "Kept its list of 2027-01-07, 3 nights old."),
    ] {
      configure(["ash", "birch"], max_stale_nights)
      expect run_command("network --only birch").stdout.ends_with("code 3.\n  {line}\n")
      expect_published([("ash", Modeled { copies, age: 3 }), ("birch", birch)], 2)
    }
  })
}

test "a lost export doesn't turn fresh by outlasting the list that holds it back" {
  with_gather(() => {
    configure(["ash"], "1")
    _ = run_command("network")
    prints("ash", "")
    for (night, age) in [("2027-01-09", 2), ("2027-01-10", 3)] {
      expect_stale_report(
        "network --night {night}",
        """
          Night of {night}: 0 fresh, 1 stale.
          ash: its converter's line count fell from 2 to 0.
            Its list of 2027-01-07, {age} nights old, has expired, so it has no items.
            If the drop is real, run again with --retry --accept and this lender's name.
          """,
      )
      expect_published([("ash", Modeled { age })], 2)
    }

    expect run_command("network --night 2027-01-10 --retry --accept ash").exit_code == 0
  })
}

test "a max_stale_nights that isn't a whole number, 0 or more, runs nothing" {
  with_gather(() => {
    configure(["ash"], each("-1", "1.5", "-0.5", `"7"`, "true"))
    ended = run_command("network --night 2027-03-01")
    expect ended.exit_code == 2 and ended.stdout.is_empty()
    expect ended.stderr.contains("max_stale_nights") and Exec.calls.is_empty()
  })
}

test "a report that nobody reads doesn't hold back the file" {
  with_gather(() => {
    process = start_command("network")
    process.close_output()
    expect process.wait_for_exit(1m) == 3 and published().contains("dune")
  })
}

test "lists that can't be published for a bad file are still saved, for a rerun to publish" {
  with_gather(() => {
    io.make_folders("network/out/availability.json")
    ended = run_command("network")
    expect ended.exit_code == 2 and ended.stderr.contains("availability.json")
    io.remove("network/out/availability.json")
    expect run_command("network --retry")
      == CommandResult { stdout: "Night of 2027-01-07: 2 fresh, 0 stale.\nRan no converters.\n" }
  })
}

test "a limit on processes doesn't make a healthy lender stale" {
  with_gather(() => {
    Exec.register("ash", Script { steps: [:sleep(1s)] })
    ended = simulate(replay: "error(Exec.spawn, 2, failed(busy))", () => run_command("network"))
    expect ended == CommandResult { stdout: "Night of 2027-01-07: 2 fresh, 0 stale.\n" }
  })
}

test "a second gather gives way to one that is running" {
  with_gather(() => {
    Exec.register("birch", Script { steps: [:sleep(30s)] })
    first = start_command("network")
    expect first.wait_for_exit(1s) is none
    second = run_command("network")
    expect second.exit_code == 2 and second.stderr.contains("another gather")
    expect first.wait_for_exit(1m) == 0 and Exec.calls.size == 2
  })
}

test "two gathers at once act as if one ran after the other" {
  with_gather(() => check_concurrent("network", "network", busy: ["another gather"]))
}

test "two reruns at once act as if one ran after the other" {
  with_gather(() => {
    _ = run_command("network")
    prints("ash", "dune\t5\n")
    prints("birch", "", code: 1)
    check_concurrent("network --only ash", each("network --only birch", "network"), busy: [
      "another gather",
    ])
  })
}

// check_all_or_nothing doesn't fit here, since a converter that is killed rightly gives a third
// state, in which its lender is stale.
test "whatever fails or is killed, the file is whole and no good list is lost" {
  with_gather(() => {
    _ = run_command("network")
    yesterdays_file = published()
    move_clock(24h)
    prints("ash", "emma\t7\ndune\t8\n")
    ended = simulate(() => run_command("network"))
    power_loss()
    if ended.exit_code is 0 | 1 { expect published() != yesterdays_file }

    is_fresh = published().contains(`"copies":8`)
    if published() != yesterdays_file {
      ash = if is_fresh {
        Modeled { is_fresh, copies: [8, 7, 0, 0], age: 0 }
      } else {
        Modeled { copies: [2, 1, 0, 0], age: 1 }
      }

      birch = if published().contains(`"birch": {"status":"fresh"`) {
        Modeled { is_fresh: true, copies: [1, 0, 0, 0], age: 0 }
      } else {
        Modeled { copies: [1, 0, 0, 0], age: 1 }
      }

      expect_published([("ash", ash), ("birch", birch)], 3)
    }

    // The new list may have been saved without being published, but not the other way round.
    move_clock(24h)
    prints("ash", "", code: 1)
    expect run_command("network").exit_code == 1
    ash = if is_fresh or published().contains(`"copies":8`) {
      Modeled { copies: [8, 7, 0, 0], age: 1 }
    } else {
      Modeled { copies: [2, 1, 0, 0], age: 2 }
    }

    birch = Modeled { is_fresh: true, copies: [1, 0, 0, 0], age: 0 }
    expect_published([("ash", ash), ("birch", birch)], 3)
  })
}

test "whatever fails or is killed, a rerun publishes one run's lists with that run's statuses" {
  with_gather(() => {
    // Cedar is stale throughout, and is there for the last rerun to choose.
    prints("cedar", "", code: 1)
    write_file(
      "network/lenders.json",
      two_lenders.replace(`"birch":`, `"cedar": {"command": ["cedar"]}, "birch":`),
    )
    _ = run_command("network")
    move_clock(24h)
    prints("ash", "", code: 4)
    _ = run_command("network")
    old_file = published()
    old_lists = read_file("network/out/last-good.json")

    // Ash and birch change places, in a rerun, a second full run or the next night's.
    prints("ash", "emma\t7\ndune\t8\n")
    prints("birch", "", code: 4)
    (options, night, nights_on) =
      each(("--retry --only birch", "2027-01-08", 0), ("", "2027-01-08", 0), ("", "2027-01-09", 1))
    ended = simulate(() => run_command("network --night {night} {options}"))
    power_loss()
    left = published()
    is_saved = read_file("network/out/last-good.json") != old_lists
    if ended.exit_code is 0 | 1 { expect left != old_file }
    if left != old_file { expect is_saved }

    rerun = run_command("network --only cedar --night {night}")
    expect rerun.exit_code == if is_saved or nights_on == 0 { 1 } else { 2 }
    if not is_saved {
      expect published() == old_file
      return
    }

    // The faults may have spoiled ash's converter too, but then it isn't for the earlier reason.
    expect not rerun.stdout.contains("ash: its converter exited with code 4")
    ash = if rerun.stdout.contains("\nash: ") {
      Modeled { copies: [2, 1, 0, 0], age: 1 + nights_on }
    } else {
      Modeled { is_fresh: true, copies: [8, 7, 0, 0], age: 0 }
    }

    birch = Modeled { copies: [1, 0, 0, 0], age: nights_on }
    expect_published([("ash", ash), ("cedar", Modeled {}), ("birch", birch)], 3)
    if left != old_file { expect published() == left }
  })
}

// This is more than a run makes.
const most_file_operations = 64

// Runs the next night, and calls `meddle` just before one of its file operations, trying each in
// turn. `meddle` is told whether the converters have started, which is also returned.
fn run_with_meddling(meddle: concurrent fn(Bool)) -> (CommandResult, Bool)? {
  operation = each(1..=most_file_operations)
  starts = Exec.calls.size
  (ended, was_late) = sim.pause_at_file_operation(
    operation,
    1m,
    () => run_command("network --night 2027-01-08"),
    _ => {
      has_started = Exec.calls.size > starts
      meddle(has_started)
      has_started
    },
  )

  if operation == most_file_operations { expect was_late is none }
  (ended, try was_late)
}

// What may become of out/ during a run, short of its getting other lists.
type Loss = removed | moved | made_anew | made_a_file | made_a_dangling_link

fn Loss.happen(self) {
  if self is :moved {
    io.rename("network/out", "network/old")
  } else {
    io.remove_tree("network/out")
  }

  match self {
    :removed | :moved => {}
    :made_anew => io.make_folders("network/out")
    :made_a_file => io.save("network/out", "scratch")
    :made_a_dangling_link => file_details.make_symlink("nowhere", "network/out")
  }
}

test "whenever out/ is lost once the converters have started, the run ends as it would have" {
  loss = each(Loss.all)
  with_gather(() => {
    _ = run_command("network")
    prints("ash", "emma\t7\ndune\t8\n")
    prints("birch", "", code: 3)
    (ended, _) = run_with_meddling(has_started => if has_started { loss.happen() }) else return

    birch =
      "birch: its converter exited with code 3.\n  Kept its list of 2027-01-07, 1 night old.\n"
    expect ended
      == CommandResult { exit_code: 1, stdout: "Night of 2027-01-08: 1 fresh, 1 stale.\n{birch}" }
    lists: List<(Text, Modeled)> = [
      ("ash", Modeled { is_fresh: true, copies: [8, 7, 0, 0], age: 0 }),
      ("birch", Modeled { copies: [1, 0, 0, 0], age: 1 }),
    ]
    expect_published(lists, 3)

    // Both lists were saved, too.
    expect run_command("network --night 2027-01-08 --only birch").exit_code == 1
    expect_published(lists, 3)
  })
}

test "whatever has become of out/, a second gather gives way to one that is running" {
  loss = each(Loss.all)
  with_gather(() => {
    Exec.register("birch", Script { steps: [:sleep(30s)] })
    first = start_command("network")
    expect first.wait_for_exit(1s) is none
    loss.happen()
    expect_refusal("network --night 2027-01-08", "another gather is using network/out")
    expect first.wait_for_exit(1m) == 0 and published().contains(`"night": "2027-01-07"`)
  })
}

test "a converter that only touches, spoils or removes the saved lists costs nobody theirs" {
  with_gather(() => {
    _ = run_command("network")
    path: Path = "network/out/last-good.json"
    Exec.register("birch", Script { steps: [:sleep(30s)], code: 3 })
    process = start_command("network")
    expect process.wait_for_exit(1s) is none
    if each(io.read_text(path), "junk", none) is some(text) {
      io.save(path, text)
    } else {
      io.remove(path)
    }

    expect process.wait_for_exit(1m) == 1
    expect run_command("network --only ash").stdout
      .ends_with("Kept its list of 2027-01-07, 0 nights old.\n")
  })
}

test "a run needs to write only in out/, and still keeps a second run out" {
  with_gather(() => {
    io.make_folders("network/out")
    file_details.chmod("network", 0o555)
    Exec.register("birch", Script { steps: [:sleep(30s)] })
    first = start_command("network")
    expect first.wait_for_exit(1s) is none
    expect_refusal("network", "another gather is using network/out")
    expect first.wait_for_exit(1m) == 0 and first.stderr().is_empty()
    expect io.list_names("network") == ["lenders.json", "out"]
  })
}

// How the folder "other", or its out/, may take the place of the network's.
table Swap      | path: Str {
  folder_moved  | "network"
  folder_linked | "network"
  out_moved     | "network/out"
  out_linked    | "network/out"
}

fn Swap.happen(self) {
  if self is :folder_moved | :folder_linked {
    io.rename("network", "old")
  } else {
    io.rename("network/out", "network/old")
  }

  match self {
    :folder_moved => io.rename("other", "network")
    :folder_linked => file_details.make_symlink("other", "network")
    :out_moved => io.rename("other/out", "network/out")
    :out_linked => file_details.make_symlink("../other/out", "network/out")
  }
}

fn Swap.refusal(self) -> Text {
  "gather: \"{@path}\" was replaced during the run, so nothing was written there\n"
}

fn both_files(folder: Path) -> List<Text> {
  io.list_names("{folder}/out").map(name => io.read_text("{folder}/out/{name}"))
}

test "whenever the folder or out/ is replaced, a run overwrites no list that it didn't read" {
  swap = each(Swap.all)
  with_gather(() => {
    _ = run_command("network")
    write_file("other/lenders.json", two_lenders.replace("ash", "zed"))
    prints("zed", "ulysses\t1\n")
    prints("birch", "kim\t9\n")
    _ = run_command("other")
    others = both_files("other")

    prints("birch", "", code: 3)
    (ended, was_late) = run_with_meddling(_ => swap.happen()) else return

    if was_late or ended.exit_code != 1 {
      expect ended == CommandResult { exit_code: 2, stderr: swap.refusal() }
      expect both_files("network") == others
    } else {
      // It came so early that the run began from the other's lists, and from its config if it
      // could.
      file = io.read_text("network/out/availability.json")
      expect file.contains(`"kim": {"copies":9,`)
      expect file.contains("ulysses") == (swap.path == "network")
    }
  })
}

test "a run doesn't take an out/ that another is about to write for the first time" {
  swap = each(Swap.folder_linked, Swap.out_linked)
  with_gather(() => {
    write_file("other/lenders.json", two_lenders.replace("ash", "zed"))
    Exec.register("ash", Script { steps: [:sleep(10s)] })
    Exec.register("zed", Script { steps: [:sleep(30s)] })
    first = start_command("network")
    second = start_command("other")
    expect first.wait_for_exit(1s) is none
    swap.happen()
    expect first.wait_for_exit(15s) == 2 and first.stderr() == swap.refusal()
    expect both_files("other").is_empty() and second.wait_for_exit(1m) == 0
  })
}

// The rest of this file compares the program with a model that is written from the spec.

type Few = Int where 0 <= it <= 3
type Fault = crashes | hangs | garbles | stops_mid_line | repeats | floods

// What a converter does on one night. It prints these copies of each title before any fault, and
// has no line for a title whose entry is none.
data Plan { copies: [Few?; 4], fault: Fault? }

// With 0 the gather runs again on the same night, and with -1 the clock was set back.
type NightsPassed = Int where -1 <= it <= 3
type Threshold = Int where 1 <= it <= 6
type MaxRunning = Int where 1 <= it <= 4

// The config is written anew each night. It begins with the lender at `first`, and leaves out the
// one at `absent`. `accepts` says whose drops the staff accept.
data Night {
  nights_passed: NightsPassed,
  threshold: Threshold,
  max_running: MaxRunning,
  max_stale_nights: Few?,
  first: Few,
  absent: Few?,
  plans: [Plan; 4],
  accepts: [Bool; 4],
}

type Week = List<Night> where it.size <= 7

const names: List<Text> = ["ash", "birch", `St "Elm" \ Annex`, "Érable"]
const titles: List<Text> = ["dune", "emma", `"Dune"`, `\u0064une\`]

// The positions in `names` of tonight's lenders, in the config's order.
fn Night.lenders(self) -> List<Int> {
  List.filled_by(names.size, i => (@first + i) % names.size).filter(i => @absent != i)
}

fn Night.config(self) -> Text {
  entries = @lenders().map(i => "{json.quote(names[i])}: \{\"command\": [\"convert-{i}\"]}")
  expiry = @max_stale_nights.map(most => "\"max_stale_nights\": {most},") else ""
  """
    \{
      "easy_to_borrow_copies": {@threshold}, "timeout_seconds": 60, "max_output_bytes": 1000,
      "max_running": {@max_running}, {expiry} "lenders": \{{entries.join(", ")}}
    }
    """
}

fn Night.command(self) -> Text {
  accepted = @lenders().filter(i => @accepts[i])
  "network" + accepted.map(i => " --accept '{names[i]}'").join("")
}

fn Plan.script(self) -> Script {
  var lines = ""
  for t, title in reverse titles {
    if @copies[t] is some(copies) { lines.add("{title}\t{copies}\n") }
  }

  fault = @fault else return Script { steps: [:stdout(lines)] }
  match fault {
    :crashes => Script { steps: [:stdout(lines), :stderr(lines)], code: 1 }
    :hangs => Script { steps: [:stdout(lines), :sleep(1h)] }
    :garbles => Script { steps: [:stdout(lines + "oops\n")] }
    :stops_mid_line => Script { steps: [:stdout(lines + "kim\t1")] }
    :repeats => Script { steps: [:stdout(lines + "kim\t1\nkim\t1\n")] }
    :floods => Script { steps: [:stdout(lines), :stdout("{"x".repeat(1000)}\t1\n")] }
  }
}

// A lender's last good list. `age` is none until it has one, and negative if it's from the future.
// `fell_to` has the lines that were reported, if the latest run left the lender held back.
data Modeled {
  is_fresh: Bool = false,
  copies: [Int; 4] = [0; 4],
  lines: Int = 0,
  age: Int? = none,
  fell_to: Int? = none,
}

fn Modeled.status(self) -> Str {
  if @is_fresh { "fresh" } else { "stale" }
}

fn Modeled.has_expired(self, night: Night) -> Bool {
  not @is_fresh and @age is some(age) and night.max_stale_nights is some(most) and age > most
}

// The list as the availability file shows it.
fn Modeled.shown(self, night: Night) -> Modeled {
  if @has_expired(night) { Modeled { age: @age } } else { self }
}

// What the report says of a stale lender's list.
fn Modeled.list_line(self, night: Night, tonight: Date) -> Text {
  age = @age else return "It has had no good run yet, so it has no items."
  date = tonight.plus_days(-age) else panic("that's a date")
  if age < 0 {
    return "Kept its list of {date}, which is after tonight. Check the clock."
  }

  unit = if age == 1 { "night" } else { "nights" }
  if not @has_expired(night) { return "Kept its list of {date}, {age} {unit} old." }
  "Its list of {date}, {age} {unit} old, has expired, so it has no items."
}

// `model` has each lender's name and list, in the config's order.
fn expect_published(model: [(Text, Modeled)], threshold: Int) {
  file = json.parse(published())
  tonight = Date.parse(file.at("night").text()) else panic("the night is a date")
  expect file.at("easy_to_borrow_copies").int() == threshold
  expect file.at("lenders").entries().count() == model.size
  for (name, lender) in model {
    entry = file.at("lenders").at(name)
    last_good_night = lender.age.map(age => "{tonight.plus_days(-age) else panic("that's a date")}")
    expect entry.at("status").text() == lender.status()
    expect entry.at("last_good_night").opt_text() == last_good_night
    expect entry.at("age_nights").opt_int()
      == if lender.age is some(age) and age < 0 { none } else { lender.age }
  }

  var items = 0
  for t, title in titles {
    offers = model
      .filter(((_, lender)) => lender.copies[t] > 0)
      .map(((name, lender)) => "{name} {lender.copies[t]} {lender.status()}")
    if offers.is_empty() { continue }
    items += 1
    item = file.at("items").at(title)
    fresh_copies = model.sum(((_, lender)) => if lender.is_fresh { lender.copies[t] } else { 0 })
    expect item.at("copies").int() == model.sum(((_, lender)) => lender.copies[t])
    expect item.at("fresh_copies").int() == fresh_copies
    expect item.at("easy_to_borrow").bool() == (fresh_copies >= threshold)
    expect offers == item.at("lenders")
      .items()
      .map(
        offer => "{offer.at("lender").text()} {offer.at("copies").int()} {offer.at("status").text()}"
      )
  }

  expect file.at("items").entries().count() == items
}

// The options that make a run a rerun. With `names_night`, it gives the latest run's by --night.
data Rerun { only: [Bool; 4], retry: Bool, names_night: Bool }

// `latest` is the latest run's night, and `nights_since` is how far the clock has gone past that.
// `entries` has what that run's report said of each lender, apart from the line on its list.
data Model {
  lists: [Modeled; 4] = [Modeled {}; 4],
  entries: List<Text> = List.filled(4, not_run_entry),
  latest: Date? = none,
  nights_since: Int = 0,
}

const not_run_entry = "its converter hasn't been run yet."

// Returns the rest of a lender's line in the report, and the indented lines below it.
fn entry_in(report: Str, name: Str) -> Text {
  (_, some(rest)) = report.cut_text("\n{name}: ") else return ""
  lines = rest.lines()
  lines[..1 + (lines[1..].find_where(line => not line.starts_with("  ")) else lines.size - 1)].join(
    "\n"
  )
}

// Runs the command, and expects it to do as the model does.
fn Model.run(edit self, night: Night, rerun: Rerun?) {
  move_clock(24h * night.nights_passed)
  @nights_since += night.nights_passed
  write_file("network/lenders.json", night.config())
  for i, plan in night.plans { Exec.register("convert-{i}", plan.script()) }

  var command = night.command(), chosen = night.lenders(), nights_on = @nights_since
  starts = Exec.calls.size
  if rerun is some(asked) {
    only = night.lenders().filter(i => asked.only[i])
    retry = asked.retry or only.is_empty()
    command += only.map(i => " --only '{names[i]}'").join("") + if retry { " --retry" } else { "" }
    chosen.retain(i => asked.only[i] or night.accepts[i] or (retry and not @lists[i].is_fresh))
    if asked.names_night and @latest is some(latest) {
      command += " --night {latest}"
      nights_on = 0
    }

    if @latest is none or nights_on != 0 {
      refused = run_command(command)
      expect refused.exit_code == 2 and refused.stderr.contains("full run")
      expect Exec.calls.size == starts
      return
    }
  }

  @nights_since -= nights_on
  var drops = List<Text>()
  for i, plan in night.plans {
    had = @lists[i]
    lines = plan.copies.count(copies => copies is not none)
    needs_half_of = if night.accepts[i] { had.fell_to else 0 } else { had.lines }
    is_held_back = plan.fault is none and lines < needs_half_of - lines
    if is_held_back and chosen.has(i) {
      drops.push("\n{names[i]}: its converter's line count fell from {had.lines} to {lines}.\n")
    }

    @lists[i] = if night.absent == i {
      Modeled {}
    } else if not chosen.has(i) {
      had
    } else if plan.fault is none and not is_held_back {
      var copies = [0; 4]
      for t, printed in plan.copies { copies[t] = printed else 0 }
      Modeled { is_fresh: true, copies, lines, age: 0 }
    } else {
      fell_to: Int? = if is_held_back { lines } else { none }
      Modeled { ..had, is_fresh: false, age: had.age.map(age => age + nights_on), fell_to }
    }
  }

  model = night.lenders().map(i => (names[i], @lists[i].shown(night)))
  fresh = model.count(((_, lender)) => lender.is_fresh)
  ended = run_command(command)
  expect Exec.calls[starts..].map(call => call[0]) == chosen.map(i => "convert-{i}")
  expect ended.exit_code == if fresh == model.size { 0 } else { 1 }
  expect_published(model, night.threshold)
  tonight = Date.parse(json.parse(published()).at("night").text()) else panic("the night is a date")
  @latest = tonight

  second_line = if rerun is none {
    ""
  } else if chosen.is_empty() {
    "Ran no converters.\n"
  } else {
    "Ran only: {chosen.map(i => names[i]).join(", ")}.\n"
  }

  expect ended.stdout.contains(": {fresh} fresh, {model.size - fresh} stale.\n{second_line}")
  expect ended.stdout.contains("\nRan ") == (rerun is not none)
  expect drops.all(drop => ended.stdout.contains(drop))
  left_held_back =
    night.lenders().count(i => not chosen.has(i) and @entries[i].contains("If the drop is real"))
  expect ended.stdout.count("If the drop is real") == drops.size + left_held_back
  for i in night.lenders() {
    entry = entry_in(ended.stdout, names[i])
    expect entry.is_empty() == @lists[i].is_fresh

    // The line on its list follows tonight's config, even if the lender wasn't chosen.
    list_line = "\n  {@lists[i].list_line(night, tonight)}"
    expect entry.count(list_line) == if @lists[i].is_fresh { 0 } else { 1 }
    rest = entry.replace(list_line, "")
    if chosen.has(i) { @entries[i] = rest } else { expect rest == @entries[i] }
  }

  if night.absent is some(i) { @entries[i] = not_run_entry }
}

test "any week of nights matches the model" (week: Week) {
  with_gather(() => {
    var model = Model {}
    for night in week { model.run(night, none) }
  })
}

// Drawn weeks seldom have a drop that is followed by a worse one, so this tries them all.
test "any two drops in a row match the model" {
  (first, second) = (each(0..=2), each(0..=2))
  (is_first_accepted, nights_passed, is_rerun) = (each(false, true), each(0, 1), each(false, true))
  with_gather(() => {
    var model = Model {}
    model.run(night_of_lines(4, false, 0), none)
    model.run(night_of_lines(first, is_first_accepted, 1), none)
    rerun = Rerun { only: [false; 4], retry: true, names_night: true }
    model.run(night_of_lines(second, true, nights_passed), if is_rerun { rerun } else { none })
  })
}

// A night on which every converter prints this many lines.
fn night_of_lines(lines: Int, is_accepted: Bool, nights_passed: NightsPassed) -> Night {
  var copies: [Few?; 4] = [none; 4]
  for t in 0..lines { copies[t] = 1 }
  Night {
    nights_passed,
    threshold: 1,
    max_running: 4,
    max_stale_nights: none,
    first: 0,
    absent: none,
    plans: [Plan { copies, fault: none }; 4],
    accepts: [is_accepted; 4],
  }
}

type Reruns = List<(Night, Rerun)> where it.size <= 4

test "any reruns before and after two nights match the model" (
  early: (Night, Rerun)?,
  nights: [(Night, Reruns); 2],
) {
  with_gather(() => {
    var model = Model {}
    if early is some((night, rerun)) { model.run(night, rerun) }
    for (first, later) in nights {
      model.run(first, none)
      for (night, rerun) in later { model.run(night, rerun) }
    }
  })
}
