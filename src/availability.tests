import ./dates { january }
import ./lenders { GoodList }

fn books(copies: Copies) -> Holdings { Holdings.of_pairs([("book", copies)]) }

fn stale_since(day: Int, holdings: Holdings) -> Standing {
  :stale(:exit_code(1), GoodList { night: january(day), holdings })
}

// Merges on 7 January, with a threshold of 3.
fn merge_two(ash: Standing, birch: Standing, max_age: MaxAge? = none) -> Availability {
  merge(Standings.of_pairs([("ash", ash), ("birch", birch)]), Terms {
    tonight: january(7),
    threshold: 3,
    max_age,
  })
}

test "fresh copies add up to the threshold" {
  expect merge_two(:fresh(books(1)), :fresh(books(2))).items["book"].easy_to_borrow
  expect not merge_two(:fresh(books(1)), :fresh(books(1))).items["book"].easy_to_borrow
}

test "stale copies are shown but not counted, however new they are" {
  expect merge_two(:fresh(books(2)), stale_since(each(1, 7, 8), books(50))).items["book"] == Item {
    copies: 52,
    fresh_copies: 2,
    easy_to_borrow: false,
    lenders: [
      Offer { lender: "ash", copies: 2, status: :fresh },
      Offer { lender: "birch", copies: 50, status: :stale },
    ],
  }
}

test "an expired list's copies are left out, but its lender keeps its night and its age" {
  birch = stale_since(4, Holdings.of_pairs([("book", 50), ("rare", 1)]))
  expired = merge_two(:fresh(books(3)), birch, 2)
  expect expired.items == merge_two(:fresh(books(3)), :stale(:exit_code(1), none)).items
  expect expired.lenders["birch"]
    == Lender { status: :stale, last_good_night: january(4), age_nights: 3 }
  expect merge_two(:fresh(books(3)), birch, 3) == merge_two(:fresh(books(3)), birch)
}

test "a lender with no copies of an item isn't listed for it" {
  expect merge_two(:fresh(books(0)), stale_since(6, books(0))).items.is_empty()
  expect merge_two(:fresh(books(0)), :fresh(books(1))).items["book"].lenders.size == 1
}

test "the largest counts add up" {
  most = Copies.max_value()
  expect merge_two(:fresh(books(most)), :fresh(books(most))).items["book"].copies == 8_589_934_590
}

test "each lender has a status, and an age if that can be known" {
  (standing, expected) = each(
    (
      Standing.fresh(books(1)),
      Lender { status: :fresh, last_good_night: january(7), age_nights: 0 },
    ),
    (
      stale_since(4, books(1)),
      Lender { status: :stale, last_good_night: january(4), age_nights: 3 },
    ),
    (
      stale_since(8, books(1)),
      Lender { status: :stale, last_good_night: january(8), age_nights: none },
    ),
    (
      Standing.stale(:exit_code(1), none),
      Lender { status: :stale, last_good_night: none, age_nights: none },
    ),
  )
  expect merge_two(standing, standing).lenders
    == Map.of_pairs([("ash", expected), ("birch", expected)])
}
