import ./dates { january }
import ./feed { Holdings }

fn list_of(day: Int) -> GoodList { GoodList { night: january(day), holdings: Holdings() } }

test "only stale lenders are named, each with its cause and its list" {
  standings = Standings.of_pairs([
    ("ash", :fresh(Holdings())),
    ("birch", :stale(:timed_out(90s), list_of(6))),
    ("cedar", :stale(:malformed(Malformed { line_number: 4, flaw: :repeated }), list_of(2))),
    ("elm", :stale(:exit_code(3), none)),
    ("fir", :stale(:killed(9), list_of(8))),
  ])
  quotes = Map<Text, Text>.of_pairs([("ash", "a warning"), ("birch", ""), ("elm", "no export")])
  expect write(standings, quotes, january(7), none).trim_end() == """
    Night of 2027-01-07: 1 fresh, 4 stale.
    birch: its converter timed out after 90s.
      Kept its list of 2027-01-06, 1 night old.
    cedar: its converter printed malformed output: line 4 repeats an item.
      Kept its list of 2027-01-02, 5 nights old.
    elm: its converter exited with code 3.
      It said: no export
      It has had no good run yet, so it has no items.
    fir: its converter was killed by signal 9.
      Kept its list of 2027-01-08, which is after tonight. Check the clock.
    """
}

test "a converter can't send controls to the reader's terminal" {
  standings = Standings.of_pairs([("ash", :stale(:exit_code(1), none))])
  report = write(standings, Map.of_pairs([("ash", "a\u{1b}[2J\rb")]), january(7), none)
  expect report.contains("It said: a\u{fffd}[2J\u{fffd}b\n")
}
