fn january(day: Int) -> Date { Date.of(2027, 1, day) else panic("that's a date") }

fn one_book(copies: feed.Copies) -> Holdings { Holdings.of_pairs([("book", copies)]) }

fn monday_list() -> GoodList { GoodList { night: january(4), holdings: one_book(1) } }

fn after_monday() -> LastGood { LastGood.of_pairs([("ash", monday_list())]) }

fn settle_one(name: Text, outcome: Outcome) -> Standings {
  settle(Map.of_pairs([(name, outcome)]), after_monday())
}

test "good output replaces the last good list" {
  standings = settle_one("ash", :printed(copy "book\t2\n".bytes))
  expect standings["ash"] == :fresh(one_book(2))
  expect remember(standings, january(5))["ash"]
    == GoodList { night: january(5), holdings: one_book(2) }
}

test "any failure keeps the last good list and its night" (problem: Problem) {
  standings = settle_one("ash", :failed(problem))
  expect standings["ash"] == :stale(problem, monday_list())
  expect remember(standings, january(5)) == after_monday()
}

test "the good lines before a malformed one are discarded" {
  standings = settle_one("ash", :printed(copy "book\t2\noops\n".bytes))
  expect standings["ash"]
    == :stale(:malformed(feed.Malformed { line_number: 2, flaw: :no_tab }), monday_list())
}

test "a new lender that fails has no list, and one that has left is forgotten" {
  standings = settle_one("birch", :failed(:exit_code(1)))
  expect standings == Standings.of_pairs([("birch", :stale(:exit_code(1), none))])
  expect remember(standings, january(5)).is_empty()
}
