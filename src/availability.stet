// Merges the lenders' lists into what the availability file says.
import time { Date }
import ./feed { Copies, Holdings }
import ./lenders { Standing, Standings }
import ./nights

// At least 1, or an item with only stale copies would be easy to borrow.
pub type Threshold = Int where it >= 1

pub type Status = fresh | stale

pub data Lender { status: Status, last_good_night: Date?, age_nights: Int? }

// One lender's copies of an item.
pub data Offer { lender: Text, copies: Copies, status: Status }

pub data Item {
  copies: Int = 0,
  fresh_copies: Int = 0,
  easy_to_borrow: Bool = false,
  lenders: List<Offer> = [],
}

pub type Items = Map<Text, Item>

pub data Availability {
  night: Date,
  easy_to_borrow_copies: Threshold,
  lenders: Map<Text, Lender>,
  items: Items,
}

pub fn describe(standing: Standing, tonight: Date) -> Lender {
  claim (result.status is :fresh) == (standing is :fresh(_))
  claim if standing is :stale(_, some(kept)) and kept.night.day_number() <= tonight.day_number() {
    result.last_good_night == kept.night
      and result.age_nights is some(age)
      and age == tonight.day_number() - kept.night.day_number()
  }

  match standing {
    :fresh(_) => Lender { status: :fresh, last_good_night: tonight, age_nights: 0 }
    :stale(_, some(kept)) => Lender {
      status: :stale,
      last_good_night: kept.night,
      age_nights: nights.age(kept.night, tonight),
    }
    :stale(_, none) => Lender { status: :stale, last_good_night: none, age_nights: none }
  }
}

fn Item.add(edit self, take offer: Offer, threshold: Threshold) {
  @copies += offer.copies
  if offer.status is :fresh { @fresh_copies += offer.copies }
  @easy_to_borrow = @fresh_copies >= threshold
  @lenders.push(offer)
}

fn add_list(
  edit items: Items,
  lender: Str,
  holdings: Holdings,
  status: Status,
  threshold: Threshold,
) {
  for id, copies in holdings {
    if copies == 0 { continue }
    items.get_or_insert(id, Item {}).add(Offer { lender, copies, status }, threshold)
  }
}

fn merge_items(standings: Standings, threshold: Threshold) -> Items {
  var items = Items()
  for name, standing in standings {
    match standing {
      :fresh(holdings) => add_list(edit items, name, holdings, :fresh, threshold)
      :stale(_, some(kept)) => add_list(edit items, name, kept.holdings, :stale, threshold)
      :stale(_, none) => {}
    }
  }

  items
}

pub fn merge(standings: Standings, tonight: Date, threshold: Threshold) -> Availability {
  var described = Map<Text, Lender>()
  for name, standing in standings { described[name] = describe(standing, tonight) }

  Availability {
    night: tonight,
    easy_to_borrow_copies: threshold,
    lenders: described,
    items: merge_items(standings, threshold),
  }
}
