// An ordinary night, from the config to the report. The other tests of the whole command are in
// end_to_end/, by topic.
import exec { Script }
import server/scenarios { CommandResult, read_file, run_command, start_command, write_file }
import ./end_to_end/helpers {
  configure, expect_refusal_about, expect_stale_report, prints, published, with_gather,
}

with scenarios

test "fresh lists are merged into one sorted file" {
  with_gather(() => {
    expect run_command("network")
      == CommandResult { stdout: "Night of 2027-01-07: 2 fresh, 0 stale.\n" }
    expect Exec.calls == [["ash", "ash.mrc"], ["birch", "birch.mrc"]]
    expect published().trim_end() == `
      {
      "night": "2027-01-07",
      "easy_to_borrow_copies": 3,
      "lenders": {
        "ash": {"status":"fresh","last_good_night":"2027-01-07","age_nights":0},
        "birch": {"status":"fresh","last_good_night":"2027-01-07","age_nights":0}
      },
      "items": {
        "dune": {"copies":3,"fresh_copies":3,"easy_to_borrow":true,"lenders":[{"lender":"ash","copies":2,"status":"fresh"},{"lender":"birch","copies":1,"status":"fresh"}]},
        "emma": {"copies":1,"fresh_copies":1,"easy_to_borrow":false,"lenders":[{"lender":"ash","copies":1,"status":"fresh"}]}
      }
      }
      `
  })
}

test "a run saves its night and its verdicts with the lists" {
  with_gather(() => {
    Exec.register("ash", Script { steps: [:stderr("a warning\n")] })
    Exec.register("birch", Script { steps: [:stderr("no export\n")], code: 4 })
    _ = run_command("network")
    expect read_file("network/out/last-good.json")
      == `{"lenders":{"ash":{"night":"2027-01-07","holdings":{}}},`
        + `"latest_run":{"night":"2027-01-07",`
        + `"verdicts":{"ash":"fresh","birch":{"stale":{"exit_code":4}}},`
        + `"last_errors":{"birch":"no export"}}}`
  })
}

test "the report says what went wrong" {
  with_gather(() => {
    Exec.register("birch", Script { steps: [:stderr("no export\n")], code: 4 })
    stdout = """
      Night of 2027-01-07: 1 fresh, 1 stale.
      birch: its converter exited with code 4.
        It said: no export
        It has had no good run yet, so it has no items.
      """
    expect run_command("network") == CommandResult { exit_code: 1, stdout: "{stdout}\n" }
  })
}

test "the report says what is wrong with a malformed line" {
  with_gather(() => {
    configure(["ash", "birch", "cedar", "elm", "fir", "oak"])
    prints("ash", "dune\t007\r\nDune\t4294967295\nkim\t0\r\n")
    prints("birch", "dune\t1\nemma\t1\ndune\t1\n")
    prints("cedar", "dune\t1\nemma\t12")
    prints("elm", "dune\t4294967296\n")
    prints("fir", "dune\t1\n\nemma\t1\n")
    prints("oak", "dune\t1\njane eyre\t1\n")
    expect_stale_report(
      "network --night 2027-03-02",
      """
        Night of 2027-03-02: 1 fresh, 5 stale.
        birch: its converter printed malformed output: line 3 repeats an item.
          It has had no good run yet, so it has no items.
        cedar: its converter printed malformed output: line 2 has no line ending, so it may have been cut short.
          It has had no good run yet, so it has no items.
        elm: its converter printed malformed output: line 1 has copies that aren't a whole number from 0 to 4294967295.
          It has had no good run yet, so it has no items.
        fir: its converter printed malformed output: line 2 isn't an item, a tab and a number of copies.
          It has had no good run yet, so it has no items.
        oak: its converter printed malformed output: line 2 has an item id that is empty, or isn't visible ASCII.
          It has had no good run yet, so it has no items.
        """,
    )
  })
}

test "an error in color is quoted without its codes" {
  with_gather(() => {
    configure(["ash", "birch", "cedar", "elm"])
    for (name, said, code) in [
      ("ash", "\u{1b}[31mcatalog is locked\n\u{1b}[0m", 1),
      ("birch", "\u{1b}[01;31m\u{1b}[Kerror:\u{1b}[m\u{1b}[K no export [0m\n", 2),
      ("cedar", "\u{1b}[0m\n", 3),
      ("elm", "disk full\n{"\u{1b}[0m".repeat(200)}", 4),
    ] {
      Exec.register(name, Script { steps: [:stderr(said)], code })
    }

    expect_stale_report(
      "network --night 2027-03-02",
      """
        Night of 2027-03-02: 0 fresh, 4 stale.
        ash: its converter exited with code 1.
          It said: catalog is locked
          It has had no good run yet, so it has no items.
        birch: its converter exited with code 2.
          It said: error: no export [0m
          It has had no good run yet, so it has no items.
        cedar: its converter exited with code 3.
          It has had no good run yet, so it has no items.
        elm: its converter exited with code 4.
          It said: disk full
          It has had no good run yet, so it has no items.
        """,
    )
  })
}

test "a report that nobody reads doesn't hold back the file" {
  with_gather(() => {
    process = start_command("network")
    process.close_output()
    expect process.wait_for_exit(1m) == 3 and published().contains("dune")
  })
}

test "a limit on processes doesn't make a healthy lender stale" {
  with_gather(() => {
    Exec.register("ash", Script { steps: [:sleep(1s)] })
    ended = simulate(replay: "error(Exec.spawn, 2, failed(busy))", () => run_command("network"))
    expect ended == CommandResult { stdout: "Night of 2027-01-07: 2 fresh, 0 stale.\n" }
  })
}

test "a bad config or command line runs nothing" {
  with_gather(() => {
    configure(["ash", "ash"], folder: "twice")
    configure([], folder: "empty")
    config = read_file("network/lenders.json") else panic("there's a config")
    write_file("typo/lenders.json", config.replace("timeout_seconds", "timeout_second"))
    (folder, words) = each(
      ("twice", "appears twice"),
      ("empty", "at least one lender"),
      ("typo", "timeout_second"),
      ("missing", "lenders.json"),
      ("", "FOLDER"),
    )
    expect_refusal_about(folder, words)
  })
}

test "damaged last good lists stop the run, and are left as they are" {
  with_gather(() => {
    _ = run_command("network")
    write_file(
      "network/out/last-good.json",
      each("\{", `{"lenders": {"ash": {"night": "2027-03-01", "holdings": {"du`),
    )
    expect_refusal_about("network", `last-good.json" is damaged`)
  })
}
