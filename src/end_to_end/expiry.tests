// Lists that are older than max_stale_nights.
import exec { Script }
import server/scenarios { CommandResult, move_clock, run_command, write_file }
import ./helpers {
  configure, expect_published, expect_refusal_about, expect_stale_report, fresh, prints, published,
  stale, with_gather,
}

with scenarios

test "lists expire one after another, until their lenders are repaired" {
  with_gather(() => {
    configure(["ash", "birch", "cedar", "elm"], threshold: 2, max_stale_nights: "7")
    write_file(
      "network/out/last-good.json",
      `
        {"lenders": {
          "ash": {"night": "2027-02-22", "holdings": {"dune": 1, "emma": 1}},
          "birch": {"night": "2027-02-21", "holdings": {"dune": 4, "kim": 2}}
        }}
        `,
    )
    prints("ash", "", code: 3)
    Exec.register("birch", Script { steps: [:stderr("catalog is locked\n")], code: 4 })
    prints("cedar", "dune\t2\n")
    prints("elm", "", code: 5)
    expect_stale_report(
      "network --night 2027-03-01",
      """
        Night of 2027-03-01: 1 fresh, 3 stale.
        ash: its converter exited with code 3.
          Kept its list of 2027-02-22, 7 nights old.
        birch: its converter exited with code 4.
          It said: catalog is locked
          Its list of 2027-02-21, 8 nights old, has expired, so it has no items.
        elm: its converter exited with code 5.
          It has had no good run yet, so it has no items.
        """,
    )
    cedar = fresh("cedar", [("dune", 2)])
    elm = stale("elm", [], age: none)
    ash = stale("ash", [("dune", 1), ("emma", 1)], age: 7)
    expect_published([ash, stale("birch", [], age: 8), cedar, elm], threshold: 2)

    birch_and_elm = """
      birch: its converter exited with code 4.
        It said: catalog is locked
        Its list of 2027-02-21, 9 nights old, has expired, so it has no items.
      elm: its converter exited with code 5.
        It has had no good run yet, so it has no items.
      """
    expect_stale_report(
      "network --night 2027-03-02",
      """
        Night of 2027-03-02: 1 fresh, 3 stale.
        ash: its converter exited with code 3.
          Its list of 2027-02-22, 8 nights old, has expired, so it has no items.
        {birch_and_elm}
        """,
    )
    expect_published(
      [stale("ash", [], age: 8), stale("birch", [], age: 9), cedar, elm],
      threshold: 2,
    )

    prints("ash", "dune\t1\nemma\t2\n")
    expect_stale_report(
      "network --night 2027-03-02 --only ash",
      "Night of 2027-03-02: 2 fresh, 2 stale.\nRan only: ash.\n{birch_and_elm}",
    )

    prints("birch", "dune\t4\nkim\t1\nulysses\t1\n")
    prints("elm", "kim\t1\n")
    expect run_command("network --night 2027-03-03")
      == CommandResult { stdout: "Night of 2027-03-03: 4 fresh, 0 stale.\n" }
  })
}

test "with a max_stale_nights of 0, only a list of tonight or later is still shown" {
  with_gather(() => {
    configure(["ash", "birch", "elm"], threshold: 2, max_stale_nights: "0")
    write_file(
      "network/out/last-good.json",
      `
        {"lenders": {
          "ash": {"night": "2027-03-01", "holdings": {"dune": 1}},
          "birch": {"night": "2027-02-28", "holdings": {"dune": 1}},
          "elm": {"night": "2027-03-09", "holdings": {"kim": 1}}
        }}
        `,
    )
    prints("ash", "", code: 3)
    prints("birch", "dune,1\n")
    prints("elm", "", code: 5)
    expect_stale_report(
      "network --night 2027-03-01",
      """
        Night of 2027-03-01: 0 fresh, 3 stale.
        ash: its converter exited with code 3.
          Kept its list of 2027-03-01, 0 nights old.
        birch: its converter printed malformed output: line 1 isn't an item, a tab and a number of copies.
          Its list of 2027-02-28, 1 night old, has expired, so it has no items.
        elm: its converter exited with code 5.
          Kept its list of 2027-03-09, which is after tonight. Check the clock.
        """,
    )
    expect published().contains(`"dune": {"copies":1,`)
      and published().contains(`"kim": {"copies":1,`)
  })
}

test "without max_stale_nights, nothing expires" {
  with_gather(() => {
    configure(["ash"], threshold: 2, max_stale_nights: each(none, "null"))
    write_file(
      "network/out/last-good.json",
      `{"lenders": {"ash": {"night": "2025-02-28", "holdings": {"dune": 1}}}}`,
    )
    prints("ash", "", code: 3)
    expect_stale_report(
      "network --night 2027-03-01",
      """
        Night of 2027-03-01: 0 fresh, 1 stale.
        ash: its converter exited with code 3.
          Kept its list of 2025-02-28, 731 nights old.
        """,
    )
    expect_published([stale("ash", [("dune", 1)], age: 731)], threshold: 2)
  })
}

test "a rerun applies max_stale_nights as it is now, even to a lender that it doesn't choose" {
  with_gather(() => {
    _ = run_command("network")
    move_clock(72h)
    prints("ash", "", code: 3)
    _ = run_command("network")
    birch = fresh("birch", [("dune", 1)])
    for (max_stale_nights, copies, line) in [
      (
        "2",
        List<(Text, Int)>(),
        "Its list of 2027-01-07, 3 nights old, has expired, so it has no items.",
      ),
      ("3", [("dune", 2), ("emma", 1)], "Kept its list of 2027-01-07, 3 nights old."),
    ] {
      configure(["ash", "birch"], threshold: 2, max_stale_nights: max_stale_nights)
      expect run_command("network --only birch").stdout.ends_with("code 3.\n  {line}\n")
      expect_published([stale("ash", copies, age: 3), birch], threshold: 2)
    }
  })
}

test "a lost export doesn't turn fresh by outlasting the list that holds it back" {
  with_gather(() => {
    configure(["ash"], threshold: 2, max_stale_nights: "1")
    _ = run_command("network")
    prints("ash", "")
    for (night, age) in [("2027-01-09", 2), ("2027-01-10", 3)] {
      expect_stale_report(
        "network --night {night}",
        """
          Night of {night}: 0 fresh, 1 stale.
          ash: its converter's line count fell from 2 to 0.
            Its list of 2027-01-07, {age} nights old, has expired, so it has no items.
            If the drop is real, run again with --retry --accept and this lender's name.
          """,
      )
      expect_published([stale("ash", [], age: age)], threshold: 2)
    }

    expect run_command("network --night 2027-01-10 --retry --accept ash").exit_code == 0
  })
}

test "a max_stale_nights that isn't a whole number, 0 or more, runs nothing" {
  with_gather(() => {
    configure(["ash"], max_stale_nights: each("-1", "1.5", "-0.5", `"7"`, "true"))
    expect_refusal_about("network --night 2027-03-01", "max_stale_nights")
  })
}
