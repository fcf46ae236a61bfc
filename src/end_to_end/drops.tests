// Lists that lose over half of their lines, and --accept.
import exec { Script }
import server/scenarios { CommandResult, move_clock, run_command, write_file }
import ./helpers { configure, expect_stale_report, prints, published, with_gather }

with scenarios

// Has a lender print this many good lines.
fn prints_lines(lender: Str, count: Int) {
  prints(lender, List.filled_by(count, i => "i{i}\t1\n").join(""))
}

// What the report says of a lender whose 10 lines of 2027-03-01 are kept.
fn fell_from_ten(lender: Str, lines: Int, age: Str) -> Text {
  """
    {lender}: its converter's line count fell from 10 to {lines}.
      Kept its list of 2027-03-01, {age} old.
      If the drop is real, run again with --retry --accept and this lender's name.
    """
}

test "a lost export doesn't wipe a good list, however many nights it recurs" {
  with_gather(() => {
    prints("ash", "dune\t2\nemma\t1\nivanhoe\t0\nkim\t0\nulysses\t0\n")
    _ = run_command("network")
    for (output, lines, night, age) in [
      ("dune\t9\nrebecca\t9\n", 2, "2027-01-08", "1 night"),
      ("dune\t9\nrebecca\t9\n", 2, "2027-01-09", "2 nights"),
      ("", 0, "2027-01-10", "3 nights"),
    ] {
      move_clock(24h)
      prints("ash", output)
      stdout = """
        Night of {night}: 1 fresh, 1 stale.
        ash: its converter's line count fell from 5 to {lines}.
          Kept its list of 2027-01-07, {age} old.
          If the drop is real, run again with --retry --accept and this lender's name.
        """
      expect run_command("network") == CommandResult { exit_code: 1, stdout: "{stdout}\n" }
      expect published().contains(`"dune": {"copies":3,"fresh_copies":1,"easy_to_borrow":false`)
      expect published().contains("emma") and not published().contains("rebecca")
    }
  })
}

test "a drop is accepted for the named lender, on that run alone" {
  with_gather(() => {
    for name in ["ash", "birch"] { prints(name, "dune\t1\nemma\t1\nkim\t1\n") }
    _ = run_command("network")
    for name in ["ash", "birch"] { prints(name, "dune\t2\n") }
    ended = run_command("network --accept ash")
    expect ended.stdout.contains("1 stale.\nbirch: its converter's line count fell from 3 to 1.")
    expect published().contains(`"dune": {"copies":3,"fresh_copies":2,`)

    prints("ash", "")
    ended_later = run_command("network --accept birch")
    expect ended_later.stdout.contains(
      "1 stale.\nash: its converter's line count fell from 1 to 0."
    )
  })
}

test "an accepted list is the one to fall back on, and malformed output is never accepted" {
  with_gather(() => {
    prints("ash", "dune\t1\nemma\t1\nivanhoe\t1\nkim\t1\nulysses\t1\n")
    prints("birch", "dune\t1\nemma\t1\nkim\t1\nrebecca\t1\n")
    expect run_command("network --night 2027-02-27")
      == CommandResult { stdout: "Night of 2027-02-27: 2 fresh, 0 stale.\n" }

    for name in ["ash", "birch"] { prints(name, "dune\t1\nemma\t1\n") }
    expect_stale_report(
      "network --night 2027-03-01",
      """
        Night of 2027-03-01: 1 fresh, 1 stale.
        ash: its converter's line count fell from 5 to 2.
          Kept its list of 2027-02-27, 2 nights old.
          If the drop is real, run again with --retry --accept and this lender's name.
        """,
    )

    prints("birch", "")
    expect_stale_report(
      "network --night 2027-03-02 --accept ash",
      """
        Night of 2027-03-02: 1 fresh, 1 stale.
        birch: its converter's line count fell from 2 to 0.
          Kept its list of 2027-03-01, 1 night old.
          If the drop is real, run again with --retry --accept and this lender's name.
        """,
    )

    prints("ash", "dune,1\n")
    expect_stale_report(
      "network --night 2027-03-03 --accept ash --accept birch",
      """
        Night of 2027-03-03: 1 fresh, 1 stale.
        ash: its converter printed malformed output: line 1 isn't an item, a tab and a number of copies.
          Kept its list of 2027-03-02, 1 night old.
        """,
    )
  })
}

test "accepting a drop doesn't let in a list under half of what was reported" {
  with_gather(() => {
    configure(["ash", "birch", "cedar"])
    for name in ["ash", "birch", "cedar"] { prints_lines(name, 10) }
    _ = run_command("network --night 2027-03-01")
    for (name, lines) in [("ash", 4), ("birch", 4), ("cedar", 3)] { prints_lines(name, lines) }
    expect_stale_report(
      "network --night 2027-03-02",
      """
        Night of 2027-03-02: 0 fresh, 3 stale.
        {fell_from_ten("ash", 4, "1 night")}
        {fell_from_ten("birch", 4, "1 night")}
        {fell_from_ten("cedar", 3, "1 night")}
        """,
    )

    accept_all = "--accept ash --accept birch --accept cedar"
    for (name, lines) in [("ash", 0), ("birch", 2), ("cedar", 1)] { prints_lines(name, lines) }
    expect_stale_report(
      "network --night 2027-03-02 --retry {accept_all}",
      """
        Night of 2027-03-02: 1 fresh, 2 stale.
        Ran only: ash, birch, cedar.
        {fell_from_ten("ash", 0, "1 night")}
        {fell_from_ten("cedar", 1, "1 night")}
        """,
    )

    // Ash's drop to 0 has now been reported, birch has none on record, and cedar's was to 1.
    for name in ["birch", "cedar"] { prints_lines(name, 0) }
    expect_stale_report(
      "network --night 2027-03-03 {accept_all}",
      "Night of 2027-03-03: 2 fresh, 1 stale.\n{fell_from_ten("cedar", 0, "2 nights")}",
    )
  })
}

test "a drop is judged against the saved list, whatever its night and its copies" {
  with_gather(() => {
    configure(["ash", "birch", "cedar", "elm"])
    write_file(
      "network/out/last-good.json",
      `
        {"lenders": {
          "ash": {"night": "2027-01-06", "holdings": {"dune": 3}},
          "birch": {"night": "2027-01-09", "holdings": {"dune": 2, "emma": 2, "kim": 2, "rebecca": 2}},
          "elm": {"night": "2027-01-12", "holdings": {"dune": 1, "emma": 1, "ivanhoe": 0, "kim": 0}}
        }}
        `,
    )
    Exec.register("ash", Script { steps: [:stderr("no export today\n")] })
    prints("birch", "dune\t0\nemma\t0\n")
    prints("cedar", "")
    prints("elm", "dune\t9\n")
    expect_stale_report(
      "network --night 2027-01-10",
      """
        Night of 2027-01-10: 2 fresh, 2 stale.
        ash: its converter's line count fell from 1 to 0.
          It said: no export today
          Kept its list of 2027-01-06, 4 nights old.
          If the drop is real, run again with --retry --accept and this lender's name.
        elm: its converter's line count fell from 4 to 1.
          Kept its list of 2027-01-12, which is after tonight. Check the clock.
          If the drop is real, run again with --retry --accept and this lender's name.
        """,
    )
  })
}
