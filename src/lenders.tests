import ./dates { january }

fn one_book(copies: feed.Copies) -> Holdings { Holdings.of_pairs([("book", copies)]) }

fn monday_list() -> GoodList { GoodList { night: january(4), holdings: one_book(1) } }

fn after_monday() -> LastGood { LastGood.of_pairs([("ash", monday_list())]) }

fn settle_one(name: Text, outcome: Outcome) -> Standings {
  settle(
    [name],
    Map.of_pairs([(name, outcome)]),
    Saved { lenders: after_monday() },
    Set(),
    january(5),
  )
}

test "good output replaces the last good list" {
  standings = settle_one("ash", :printed(copy "book\t2\n".bytes))
  expect standings["ash"] == :fresh(one_book(2))
  expect remember(standings, january(5))["ash"]
    == GoodList { night: january(5), holdings: one_book(2) }
}

test "any failure keeps the last good list and its night" (problem: Problem) {
  standings = settle_one("ash", :failed(problem))
  expect standings["ash"] == :stale(problem, monday_list())
  expect remember(standings, january(5)) == after_monday()
}

test "the good lines before a malformed one are discarded" {
  standings = settle_one("ash", :printed(copy "book\t2\noops\n".bytes))
  expect standings["ash"]
    == :stale(:malformed(feed.Malformed { line_number: 2, flaw: :no_tab }), monday_list())
}

// Output with this many lines, none of which has a copy.
fn empty_shelves(lines: Int) -> List<u8> {
  List.filled_by(lines, i => "book-{i}\t0\n").join("").into_bytes()
}

test "a list is held back only if it has fewer than half as many lines" {
  (had_lines, fewest) = each((0, 0), (1, 1), (2, 1), (3, 2), (4, 2), (5, 3))
  lines = each(0..=6)
  had = GoodList { night: january(4), holdings: feed.parse(empty_shelves(had_lines)) }
  outcomes = Map<Text, Outcome>.of_pairs([("ash", :printed(empty_shelves(lines)))])
  earlier = Saved { lenders: LastGood.of_pairs([("ash", had)]) }
  standing = settle(["ash"], outcomes, earlier, Set(), january(5))["ash"]
  if lines < fewest {
    expect standing == :stale(:collapsed(had_lines, lines), had)
  } else {
    expect standing == :fresh(feed.parse(empty_shelves(lines)))
  }
}

test "a new lender that fails has no list, and one that has left is forgotten" {
  standings = settle_one("birch", :failed(:exit_code(1)))
  expect standings == Standings.of_pairs([("birch", :stale(:exit_code(1), none))])
  expect remember(standings, january(5)).is_empty()
}

// Ash's standing in a rerun on Monday that doesn't choose it.
fn left_alone(verdict: Verdict?, list: GoodList?) -> Standing {
  var run = RunRecord { night: january(4), verdicts: Map(), quotes: Map() }, lists = LastGood()
  if verdict is some(had) { run.verdicts["ash"] = had }
  if list is some(had) { lists["ash"] = had }
  settle(["ash"], Map(), Saved { lenders: lists, latest_run: run }, Set(), january(4))["ash"]
}

test "a lender that isn't run keeps its verdict, even if its list is tonight's" (problem: Problem) {
  expect left_alone(:fresh, monday_list()) == :fresh(one_book(1))
  expect left_alone(:stale(problem), monday_list()) == :stale(problem, monday_list())
  expect left_alone(:stale(problem), none) == :stale(problem, none)
}

test "a lender that isn't run is fresh only with both a fresh verdict and tonight's list" {
  sunday_list = GoodList { ..monday_list(), night: january(3) }
  expect left_alone(none, none) == :stale(:not_run, none)
  expect left_alone(none, monday_list()) == :stale(:not_run, monday_list())
  expect left_alone(:fresh, none) == :stale(:not_run, none)
  expect left_alone(:fresh, sunday_list) == :stale(:not_run, sunday_list)
}
