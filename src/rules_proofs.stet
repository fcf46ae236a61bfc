// Why settling each lender and then merging publishes what the rules ask for.
part of rules

spec fn Night.gives(self, name: Text, standing: Standing) -> Bool {
  lender = lenders.Background {
    last_good: @last_good.get(name),
    previous: @latest_run?.verdicts.get(name),
    is_accepted: @accepted.has(name),
  }

  if @outcomes.get(name) is some(outcome) {
    lenders.follows_from(standing, outcome, lender)
  } else {
    @latest_run?.night == @date and lenders.is_carried_over(standing, lender, @date)
  }
}

spec fn Night.terms(self) -> Terms {
  Terms {
    tonight: @date,
    threshold: @setup.easy_to_borrow_copies,
    max_age: @setup.max_stale_nights,
  }
}

proof fn status_follows_rules(night: Night, name: Text, standing: Standing) {
  require night.gives(name, standing)
  claim (standing is :fresh(_)) == night.is_fresh(name)
}

proof fn copies_follow_rules(night: Night, name: Text, standing: Standing, id: Text) {
  require night.gives(name, standing)
  claim availability.tonights_copies(standing, id) == night.fresh_copies(name, id)
  claim availability.shown_copies(standing, id, night.terms()) == night.copies(name, id)

  // The merge reads a fresh lender's parsed list, while the rules read its converter's bytes.
  if standing is :fresh(holdings) and night.good_output(name) is some(output) {
    feed.list_has_copies_printed(holdings, output, id)
  }
}

proof fn offers_follow_rules(night: Night, all: [MapEntry<Text, Standing>], id: Text) {
  require every entry in all { night.gives(entry.key, entry.value) }
  claim night.shows_offers(
    id,
    all.map(entry => entry.key),
    availability.offers(all, id, night.terms()),
  )

  if all.last() is some(entry) {
    offers_follow_rules(night, all[..all.size - 1], id)
    copies_follow_rules(night, entry.key, entry.value, id)
  }
}

proof fn item_follows_rules(night: Night, standings: Standings, id: Text, item: Item) {
  require standings.keys() == night.setup.lenders.keys()
  require every name, standing in standings { night.gives(name, standing) }
  require availability.is_merged(item, id, standings.entry_list(), night.terms())
  claim night.shows(id, item)
  claim (item.copies > 0) == any name, _ in night.setup.lenders { night.copies(name, id) > 0 }

  offers_follow_rules(night, standings.entry_list(), id)
  prove every name, standing in standings {
    availability.tonights_copies(standing, id) == night.fresh_copies(name, id)
      and availability.shown_copies(standing, id, night.terms()) == night.copies(name, id)
  } by {
    copies_follow_rules(night, name, standing, id)
  }
}

pub proof fn merge_follows_rules(night: Night, standings: Standings, file: Availability) {
  require standings.keys() == night.setup.lenders.keys()
  require every name, standing in standings { night.gives(name, standing) }
  require availability.is_merge_of(file, standings, night.terms())
  claim night.publishes(file)

  prove every name, lender in file.lenders {
    lender.status == night.status(name)
      and availability.is_dated(lender, night.last_good_night(name), night.date)
  } by {
    status_follows_rules(night, name, standings[name])
  }

  prove every id: Text {
    night.shows(id, availability.item_or_empty(file.items, id))
      and (availability.item_or_empty(file.items, id).copies > 0)
        == any name, _ in night.setup.lenders { night.copies(name, id) > 0 }
  } by {
    item_follows_rules(night, standings, id, availability.item_or_empty(file.items, id))
  }
}

pub proof fn rules_hide_collapsed_lists(night: Night, file: Availability) {
  require night.publishes(file)
  claim night.shows_no_collapsed_list(file)

  prove every id, item in file.items {
    every offer in item.lenders { night.copies(offer.lender, id) > 0 }
  } by {
    offers_have_copies(night, id, night.setup.lenders.keys(), item.lenders)
  }
}

proof fn offers_have_copies(night: Night, id: Text, names: [Text], offers: [Offer]) {
  require night.shows_offers(id, names, offers)
  claim every offer in offers { night.copies(offer.lender, id) > 0 }
}

pub proof fn rules_hide_expired_lists(night: Night, file: Availability) {
  require night.publishes(file)
  claim night.shows_no_expired_list(file)

  prove every id, item in file.items {
    item.copies == item.lenders.sum(offer => offer.copies) and every offer in item.lenders {
      night.setup.lenders.has(offer.lender) and night.copies(offer.lender, id) > 0
    }
  } by {
    offers_have_copies(night, id, night.setup.lenders.keys(), item.lenders)
    offers_add_up(night, id, night.setup.lenders.keys(), item.lenders)
  }
}

proof fn offers_add_up(night: Night, id: Text, names: [Text], offers: [Offer]) {
  require night.shows_offers(id, names, offers)
  claim offers.sum(offer => offer.copies) == names.sum(name => night.copies(name, id))
}

// An item that is left out follows the rules too, as one with no copies.
proof fn every_id_is_shown(night: Night, file: Availability, id: Text) {
  require night.publishes(file)
  claim night.shows(id, availability.item_or_empty(file.items, id))
}

proof fn offer_is_listed(night: Night, id: Text, names: [Text], offers: [Offer], offer: Offer) {
  require night.shows_offers(id, names, offers)
  claim offers.has(offer)
    == (names.has(offer.lender)
      and offer.copies > 0
      and offer.copies == night.copies(offer.lender, id)
      and offer.status == night.status(offer.lender))
}
