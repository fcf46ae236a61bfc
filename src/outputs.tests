import system { FakeDisk }
import time { Date }
import ./availability { Item, Lender, Offer }
import ./dates { january }
import ./feed { Holdings }
import ./lenders { GoodList }

with Fs, Disk, FileInfo, FileControl = FakeDisk.new()

// The availability file as its readers declare it.
data Published is Json {
  night: Date,
  easy_to_borrow_copies: Int,
  lenders: Map<Text, Lender>,
  items: Map<Text, Item>,
}

fn workspace_here() -> Workspace { Workspace(".", io.stat(".")) }

fn expect_to_read_back(merged: Availability) {
  io.save_with("availability.json", add => add_availability(merged, add))
  text = io.read_text("availability.json")
  expect json.decode_strict<Published>(text) == Published {
    night: merged.night,
    easy_to_borrow_copies: merged.easy_to_borrow_copies,
    lenders: merged.lenders,
    items: merged.items,
  }

  // Each lender and each item has a line, and there are eight others.
  expect text.lines().size == merged.lenders.size + merged.items.size + 8
}

// One lender with one item, both of this name.
fn naming(name: Text) -> Availability {
  lender = Lender { status: :fresh, last_good_night: january(7), age_nights: 0 }
  item = Item {
    copies: 1,
    fresh_copies: 1,
    lenders: [Offer { lender: name, copies: 1, status: :fresh }],
  }

  Availability {
    night: january(7),
    easy_to_borrow_copies: 3,
    lenders: Map.of_pairs([(name, lender)]),
    items: Map.of_pairs([(name, item)]),
  }
}

test "any availability reads back as it was published" (merged: Availability) {
  expect_to_read_back(merged)
}

test "quotes and backslashes in names and ids read back from both files" {
  name: Text = each(`"`, `\`, `a\"b`, `ends\`, `\u0041`, `\n`, `a":{},"b`, "Bibliothèque 図書館")
  expect_to_read_back(naming(name))

  holdings = Holdings.of_pairs([(name, 1)])
  lists = LastGood.of_pairs([(name, GoodList { night: january(7), holdings })])
  save_last_good(workspace_here(), Saved { lenders: lists })
  expect load_last_good(workspace_here()) == Saved { lenders: lists }
}

test "any run reads back as it was saved" (saved: Saved) {
  save_last_good(workspace_here(), saved)
  expect load_last_good(workspace_here()) == saved
}

test "a file from before there were reruns has its lists, and no latest run" {
  io.make_folders("out")
  io.save("out/last-good.json", `{"lenders":{"ash":{"night":"2027-01-07","holdings":{"dune":2}}}}`)
  saved = load_last_good(workspace_here())
  expect saved.lenders["ash"].holdings["dune"] == 2 and saved.latest_run is none
}

test "a file that is JSON but has no lists is damaged, and isn't taken as empty" {
  io.make_folders("out")
  io.save(
    "out/last-good.json",
    each("", `{}`, `{"lenders":null}`, `{"lenders":{"ash":{"night":"2027-01-07"}}}`),
  )
  expect load_last_good(workspace_here()) fails error.Error { .. }
}
