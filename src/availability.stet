// Merges the lenders' lists into what the availability file says.
import json { Json }
import time { Date }
import ./feed { Copies, Holdings }
import ./lenders { Standing, Standings }
import ./nights { MaxAge }

// At least 1, or an item with only stale copies would be easy to borrow.
pub type Threshold = Int where it >= 1

// What the lists are merged by.
pub data Terms { tonight: Date, threshold: Threshold, max_age: MaxAge? }

pub type Status = fresh | stale

pub data Lender { status: Status, last_good_night: Date?, age_nights: Int? }

// One lender's copies of an item.
pub data Offer { lender: Text, copies: Copies, status: Status }

pub data Item {
  copies: Int = 0,
  fresh_copies: Int = 0,
  easy_to_borrow: Bool = false,
  lenders: List<Offer> = [],
}

pub Lender is Json { writes_null = true }
pub Item is Json

pub type Items = Map<Text, Item>

pub data Availability {
  night: Date,
  easy_to_borrow_copies: Threshold,
  lenders: Map<Text, Lender>,
  items: Items,
}

// The entry gives the night of the last good run, if there was one, and the nights since then.
pub spec fn is_dated(lender: Lender, last_good: Date?, tonight: Date) -> Bool {
  lender.last_good_night == last_good
    and if last_good is some(night) and night.day_number() <= tonight.day_number() {
      lender.age_nights is some(age) and age == tonight.day_number() - night.day_number()
    } else {
      lender.age_nights is none
    }
}

spec fn is_described(lender: Lender, standing: Standing, tonight: Date) -> Bool {
  match standing {
    :fresh(_) => lender.status is :fresh and is_dated(lender, tonight, tonight)
    :stale(_, kept) => lender.status is :stale and is_dated(lender, kept?.night, tonight)
  }
}

fn describe(standing: Standing, tonight: Date) -> Lender {
  claim is_described(result, standing, tonight)

  match standing {
    :fresh(_) => Lender { status: :fresh, last_good_night: tonight, age_nights: 0 }
    :stale(_, some(kept)) => Lender {
      status: :stale,
      last_good_night: kept.night,
      age_nights: nights.age(kept.night, tonight),
    }
    :stale(_, none) => Lender { status: :stale, last_good_night: none, age_nights: none }
  }
}

pub spec fn item_or_empty(items: Items, id: Text) -> Item { items.get(id) else Item {} }

spec fn copies_in(holdings: Holdings, id: Text) -> Copies { holdings.get(id) else 0 }

pub spec fn tonights_copies(standing: Standing, id: Text) -> Copies {
  if standing is :fresh(holdings) { copies_in(holdings, id) } else { 0 }
}

pub spec fn shown_copies(standing: Standing, id: Text, terms: Terms) -> Copies {
  if standing is :stale(_, some(kept)) {
    if nights.has_expired(kept.night, terms.tonight, terms.max_age) {
      0
    } else {
      copies_in(kept.holdings, id)
    }
  } else {
    tonights_copies(standing, id)
  }
}

pub spec fn offers(all: [MapEntry<Text, Standing>], id: Text, terms: Terms) -> [Offer] {
  all.flat_map(lender => {
    copies = shown_copies(lender.value, id, terms)
    status: Status = if lender.value is :fresh(_) { :fresh } else { :stale }
    if copies == 0 { [] } else { [Offer { lender: lender.key, copies, status }] }
  })
}

// What the file has to say about one item, given these lenders.
pub spec fn is_merged(item: Item, id: Text, all: [MapEntry<Text, Standing>], terms: Terms) -> Bool {
  item.copies == all.sum(lender => shown_copies(lender.value, id, terms))
    and item.fresh_copies == all.sum(lender => tonights_copies(lender.value, id))
    and item.easy_to_borrow == (item.fresh_copies >= terms.threshold)
    and item.lenders == offers(all, id, terms)
}

fn Item.add(edit self, take offer: Offer, threshold: Threshold) {
  @copies += offer.copies
  if offer.status is :fresh { @fresh_copies += offer.copies }
  @easy_to_borrow = @fresh_copies >= threshold
  @lenders.push(offer)
}

spec fn is_added(
  was: Item,
  now: Item,
  lender: Text,
  copies: Copies,
  status: Status,
  threshold: Threshold,
) -> Bool {
  if copies == 0 { return now == was }
  now.copies == was.copies + copies
    and now.fresh_copies == was.fresh_copies + (if status is :fresh { copies } else { 0 })
    and now.easy_to_borrow == (now.fresh_copies >= threshold)
    and now.lenders == was.lenders + [Offer { lender, copies, status }]
}

fn add_list(
  edit items: Items,
  lender: Text,
  holdings: Holdings,
  status: Status,
  threshold: Threshold,
) {
  claim every id: Text {
    is_added(
      item_or_empty(old items, id),
      item_or_empty(items, id),
      lender,
      copies_in(holdings, id),
      status,
      threshold,
    )
  }

  claim every id, _ in items { (old items).has(id) or copies_in(holdings, id) > 0 }

  for id, copies in holdings {
    if copies == 0 { continue }
    items.get_or_insert(id, Item {}).add(Offer { lender, copies, status }, threshold)
  }
}

fn merge_items(standings: Standings, terms: Terms) -> Items {
  claim every id: Text {
    is_merged(item_or_empty(result, id), id, standings.entry_list(), terms)
  }

  claim every _, item in result { item.copies > 0 }

  var items = Items()
  for name, standing in standings {
    match standing {
      :fresh(holdings) => add_list(edit items, name, holdings, :fresh, terms.threshold)
      :stale(_, some(kept)) if not nights.has_expired(kept.night, terms.tonight, terms.max_age) =>
        add_list(edit items, name, kept.holdings, :stale, terms.threshold)
      :stale(_, _) => {}
    }
  }

  items
}

pub spec fn is_merge_of(file: Availability, standings: Standings, terms: Terms) -> Bool {
  file.night == terms.tonight
    and file.easy_to_borrow_copies == terms.threshold
    and (every name: Text { file.lenders.has(name) == standings.has(name) })
    and (every name, standing in standings {
      is_described(file.lenders[name], standing, terms.tonight)
    })
    and (every id: Text {
      is_merged(item_or_empty(file.items, id), id, standings.entry_list(), terms)
    })
    and every _, item in file.items { item.copies > 0 }
}

pub fn merge(standings: Standings, terms: Terms) -> Availability {
  claim is_merge_of(result, standings, terms)

  // Nobody is told that an item is easy to borrow unless a lender confirmed a copy tonight.
  claim every id, item in result.items {
    if item.easy_to_borrow {
      any _, standing in standings { tonights_copies(standing, id) > 0 }
    }
  }

  var described = Map<Text, Lender>()
  for name, standing in standings { described[name] = describe(standing, terms.tonight) }

  Availability {
    night: terms.tonight,
    easy_to_borrow_copies: terms.threshold,
    lenders: described,
    items: merge_items(standings, terms),
  }
}
