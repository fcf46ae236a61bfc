// These tests run the real main on a simulated machine, with scripted converters.
import exec { Script }
import server/scenarios {
  CommandResult, move_clock, read_file, run_command, start_command, write_file,
}

with scenarios

const two_lenders = `
  {
    "easy_to_borrow_copies": 3, "timeout_seconds": 60, "max_output_bytes": 1000,
    "lenders": {"ash": {"command": ["ash"]}, "birch": {"command": ["birch", "--all"]}}
  }
  `

// Runs a scene that begins at 23:00 UTC on 7 January 2027.
fn with_gather(scene: fn()) {
  scenarios.run(main, autostart: false, files: [("network/lenders.json", two_lenders)], () => {
    move_clock(Moment.from_seconds(1_799_362_800) - Clock.now())
    prints("ash", "emma\t1\ndune\t2\n")
    prints("birch", "dune\t1\n")
    scene()
  })
}

fn prints(lender: Str, output: Str, code: Int = 0) {
  Exec.register(lender, Script { steps: [:stdout(output)], code })
}

fn published() -> Text {
  read_file("network/out/availability.json") else panic("nothing was published")
}

test "fresh lists are merged into one sorted file" {
  with_gather(() => {
    expect run_command("network")
      == CommandResult { stdout: "Night of 2027-01-07: 2 fresh, 0 stale.\n" }
    expect Exec.calls == [["ash"], ["birch", "--all"]]
    expect published().trim_end() == `
      {
      "night": "2027-01-07",
      "easy_to_borrow_copies": 3,
      "lenders": {
        "ash": {"status":"fresh","last_good_night":"2027-01-07","age_nights":0},
        "birch": {"status":"fresh","last_good_night":"2027-01-07","age_nights":0}
      },
      "items": {
        "dune": {"copies":3,"fresh_copies":3,"easy_to_borrow":true,"lenders":[{"lender":"ash","copies":2,"status":"fresh"},{"lender":"birch","copies":1,"status":"fresh"}]},
        "emma": {"copies":1,"fresh_copies":1,"easy_to_borrow":false,"lenders":[{"lender":"ash","copies":1,"status":"fresh"}]}
      }
      }
      `
  })
}

test "a failing lender's list ages, even over nights with no run" {
  with_gather(() => {
    _ = run_command("network")
    prints("birch", "dune\t9\n", code: 1)
    for (wait, age) in [(2h, 0), (22h, 1), (72h, 4)] {
      move_clock(wait)
      expect run_command("network").exit_code == 1
      expect published().contains(
        `"birch": {"status":"stale","last_good_night":"2027-01-07","age_nights":` + "{age}}"
      )
      expect published().contains(`"dune": {"copies":3,"fresh_copies":2,"easy_to_borrow":false`)
    }
  })
}

test "damaged last good lists stop the run, and are left as they are" {
  with_gather(() => {
    _ = run_command("network")
    before = published()
    write_file("network/out/last-good.json", "\{")
    ended = run_command("network")
    expect ended.exit_code == 2 and ended.stderr.contains(`last-good.json" is damaged`)
    expect read_file("network/out/last-good.json") == "\{" and published() == before
  })
}

test "a bad config or command line runs nothing" {
  with_gather(() => {
    write_file("twice/lenders.json", two_lenders.replace(`"birch":`, `"ash":`))
    write_file("typo/lenders.json", two_lenders.replace("timeout_seconds", "timeout_second"))
    ended = run_command(each("twice", "typo", "missing", ""))
    expect ended.exit_code == 2 and not ended.stderr.is_empty()
    expect Exec.calls.is_empty()
  })
}

test "the report says what went wrong" {
  with_gather(() => {
    Exec.register("birch", Script { steps: [:stderr("no export\n")], code: 4 })
    stdout = """
      Night of 2027-01-07: 1 fresh, 1 stale.
      birch: its converter exited with code 4.
        It said: no export
        It has had no good run yet, so it has no items.
      """
    expect run_command("network") == CommandResult { exit_code: 1, stdout: "{stdout}\n" }
  })
}

test "a report that nobody reads doesn't hold back the file" {
  with_gather(() => {
    process = start_command("network")
    process.close_output()
    expect process.wait_for_exit(1m) == 3 and published().contains("dune")
  })
}
