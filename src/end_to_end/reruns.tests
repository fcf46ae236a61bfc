// Reruns, by --only and --retry.
import exec { Script }
import server/scenarios { CommandResult, move_clock, run_command, write_file }
import ./helpers {
  configure, expect_published, expect_refusal, expect_refusal_about, expect_stale_report, fresh,
  prints, published, with_gather,
}

with scenarios

test "a morning's repair, from start to end" {
  with_gather(() => {
    configure(["ash", "birch", "cedar", "elm"])
    write_file(
      "network/out/last-good.json",
      `
        {"lenders": {
          "ash": {"night": "2027-02-27", "holdings": {"dune": 1, "emma": 1, "ivanhoe": 1, "kim": 1, "ulysses": 1}},
          "cedar": {"night": "2027-02-28", "holdings": {"emma": 2}}
        }}
        `,
    )
    prints("ash", "dune\t1\nemma\t1\n")
    prints("birch", "dune\t1\nkim\t2\n")
    Exec.register("cedar", Script { steps: [:stderr("catalog is locked\n")], code: 3 })
    prints("elm", "dune,1\n")
    ash_and_cedar = """
      ash: its converter's line count fell from 5 to 2.
        Kept its list of 2027-02-27, 2 nights old.
        If the drop is real, run again with --retry --accept and this lender's name.
      cedar: its converter exited with code 3.
        It said: catalog is locked
        Kept its list of 2027-02-28, 1 night old.
      """
    expect_stale_report(
      "network --night 2027-03-01",
      """
        Night of 2027-03-01: 1 fresh, 3 stale.
        {ash_and_cedar}
        elm: its converter printed malformed output: line 1 isn't an item, a tab and a number of copies.
          It has had no good run yet, so it has no items.
        """,
    )

    Exec.register("birch", Script { steps: [:stderr("export already taken\n")], code: 4 })
    prints("cedar", "emma\t1\n")
    prints("elm", "dune\t1\n")
    expect_stale_report(
      "network --night 2027-03-01 --only elm",
      "Night of 2027-03-01: 2 fresh, 2 stale.\nRan only: elm.\n{ash_and_cedar}",
    )

    expect_refusal_about("network --night 2027-03-02 --retry", "2027-03-01")
    expect run_command("network --night 2027-03-01 --retry --accept ash")
      == CommandResult { stdout: "Night of 2027-03-01: 4 fresh, 0 stale.\nRan only: ash, cedar.\n" }

    configure(["ash", "birch", "cedar", "elm", "oak"])
    prints("elm", "")
    prints("oak", "kim\t1\n")
    birch = """
      birch: its converter exited with code 4.
        It said: export already taken
        Kept its list of 2027-03-01, 0 nights old.
      """
    expect_stale_report(
      "network --night 2027-03-01 --accept elm --only birch --only birch",
      """
        Night of 2027-03-01: 3 fresh, 2 stale.
        Ran only: birch, elm.
        {birch}
        oak: its converter hasn't been run yet.
          It has had no good run yet, so it has no items.
        """,
    )

    prints("birch", "dune\t1\nkim\t2\n")
    expect_stale_report(
      "network --night 2027-03-01 --only oak",
      "Night of 2027-03-01: 4 fresh, 1 stale.\nRan only: oak.\n{birch}",
    )

    configure(["ash", "cedar", "elm", "oak"])
    expect run_command("network --night 2027-03-01 --retry")
      == CommandResult { stdout: "Night of 2027-03-01: 4 fresh, 0 stale.\nRan no converters.\n" }
  })
}

test "repairing one lender doesn't cost another whose export has gone" {
  with_gather(() => {
    prints("ash", "", code: 1)
    _ = run_command("network")
    prints("ash", "dune\t2\n")
    prints("birch", "", code: 4)
    expect run_command("network --only ash")
      == CommandResult { stdout: "Night of 2027-01-07: 2 fresh, 0 stale.\nRan only: ash.\n" }
    expect Exec.calls[2..] == [["ash", "ash.mrc"]]
    expect published().contains(`"dune": {"copies":3,"fresh_copies":3,"easy_to_borrow":true`)
  })
}

test "a retry runs the stale lenders, and an accepted one even if it's fresh" {
  with_gather(() => {
    prints("birch", "", code: 1)
    _ = run_command("network")
    prints("birch", "dune\t1\n")
    (options, chosen) = each(
      ("--retry", "birch"),
      ("--retry --only birch --accept birch", "birch"),
      ("--retry --only ash", "ash, birch"),
      ("--retry --accept ash", "ash, birch"),
    )
    expect run_command("network {options}")
      == CommandResult { stdout: "Night of 2027-01-07: 2 fresh, 0 stale.\nRan only: {chosen}.\n" }
    expect Exec.calls[2..].map(call => call[0]).join(", ") == chosen
  })
}

test "a retry with nobody to run still publishes, by the config as it is now" {
  with_gather(() => {
    _ = run_command("network")
    configure(["ash"], threshold: 2)
    expect run_command("network --retry")
      == CommandResult { stdout: "Night of 2027-01-07: 1 fresh, 0 stale.\nRan no converters.\n" }
    expect Exec.calls.size == 2
    expect_published([fresh("ash", [("dune", 2), ("emma", 1)])], threshold: 2)

    // Birch went with its list, so it comes back as a new lender.
    configure(["ash", "birch"])
    expect run_command("network --only ash").stdout.ends_with(
      "birch: its converter hasn't been run yet.\n  It has had no good run yet, so it has no items.\n"
    )
    expect run_command("network --retry").stdout.ends_with("0 stale.\nRan only: birch.\n")
  })
}

test "each chosen lender is run once, in the config's order" {
  with_gather(() => {
    _ = run_command("network")
    options = each("--only birch --only ash --only birch", "--only birch --accept ash")
    expect run_command("network {options}").stdout.ends_with("\nRan only: ash, birch.\n")
    expect Exec.calls[2..] == [["ash", "ash.mrc"], ["birch", "birch.mrc"]]
  })
}

test "a stale lender that isn't chosen is reported as before, whatever its new settings" {
  with_gather(() => {
    prints("birch", "dune\t1\nemma\t1\nkim\t1\n")
    _ = run_command("network")
    said = exec.ScriptStep.stderr("a \"quote\", a \\ and \u{1b}[2J\n")
    Exec.register(
      "birch",
      each(
        Script { steps: [said], code: 4 },
        Script { steps: [said, :sleep(1h)] },
        Script { steps: [said, :stdout("dune\t1\noops\n")] },
        Script { steps: [said, :stdout("dune\t1\n")] },
        Script { steps: [:stdout("x".repeat(1001))] },
        Script { runnable: false },
      ),
    )
    (summary, some(details)) = run_command("network").stdout.cut('\n') else panic("it has a line")
    file = published()

    prints("birch", "dune\t1\nemma\t1\nkim\t1\n")
    configure(["ash", "birch"], timeout_seconds: 7, command: name => [name, "--new"])
    for _ in 0..2 {
      expect run_command("network --only ash")
        == CommandResult { exit_code: 1, stdout: "{summary}\nRan only: ash.\n{details}" }
      expect published() == file
    }
  })
}

test "a chosen lender is no longer quoted for what it said in an earlier run" {
  with_gather(() => {
    Exec.register("birch", Script { steps: [:stderr("no export\n")], code: 4 })
    _ = run_command("network")
    prints("birch", "", code: 5)
    for name in ["birch", "ash"] {
      expect run_command("network --only {name}").stdout
        .ends_with("code 5.\n  It has had no good run yet, so it has no items.\n")
    }
  })
}

test "a rerun needs a run on record, which a file from before there were reruns isn't" {
  with_gather(() => {
    if each(false, true) {
      write_file(
        "network/out/last-good.json",
        `{"lenders": {"ash": {"night": "2027-01-07", "holdings": {"dune": 1}}}}`,
      )
    }

    expect_refusal(
      each("network --only ash", "network --retry"),
      "this folder has no run on record to rerun, so do a full run",
    )
  })
}

test "a rerun never starts a night, but can name the latest run's" {
  with_gather(() => {
    _ = run_command("network")
    (wait, option, tonight) = each(
      (13h, "", "2027-01-08"),
      (-12h, "", "2027-01-06"),
      (0s, " --night 2027-01-08", "2027-01-08"),
      (0s, " --night 2027-01-06", "2027-01-06"),
    )
    move_clock(wait)
    expect_refusal(
      each("network --only ash", "network --retry") + option,
      "tonight is {tonight}, but the latest run was for 2027-01-07. "
        + "Do a full run to start tonight, or name that run's night with --night 2027-01-07",
    )
    expect run_command("network --only ash --night 2027-01-07").exit_code == 0
  })
}

test "choosing or accepting a name that isn't in the config runs nothing" {
  with_gather(() => {
    if each(false, true) { _ = run_command("network") }
    option = each("--only", "--accept")
    expect_refusal(
      "network {each("", "--accept ash", "--only ash", "--retry")} {option} oak",
      "{option} names oak, which isn't a lender in lenders.json",
    )
  })
}
