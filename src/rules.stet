// What a whole night has to save and publish. These rules are stated from the night's inputs alone,
// so they don't depend on how the steps between are divided. Nothing here runs.
part rules_proofs

import time { Date }
import ./availability { Availability, Item, Offer, Status, Terms }
import ./config { Config }
import ./feed
import ./lenders { LastGood, Outcome, RunRecord, Saved, Standing, Standings }
import ./nights { MaxAge }

// `outcomes` has only the lenders that were chosen. `last_good` and `latest_run` are as the run
// found them.
pub spec data Night {
  setup: Config,
  outcomes: Map<Text, Outcome>,
  last_good: LastGood,
  latest_run: RunRecord?,
  accepted: Set<Text>,
  date: Date,
}

// The lines that the latest run said a lender had fallen to, or 0 if it wasn't held back.
spec fn Night.reported_lines(self, name: Text) -> Int {
  if @latest_run?.verdicts.get(name) is some(:stale(:collapsed(_, lines))) { lines } else { 0 }
}

spec fn Night.lines_needed(self, name: Text) -> Int {
  had = @last_good.get(name) else return 0
  half = had.holdings.size.ceil_div(2)
  if @accepted.has(name) { min(half, @reported_lines(name).ceil_div(2)) } else { half }
}

// What the lender's converter printed, if it succeeded and that is well formed and long enough.
spec fn Night.good_output(self, name: Text) -> [u8]? {
  if @outcomes.get(name) is some(:printed(output))
      and feed.is_well_formed(output)
      and feed.line_count(output) >= @lines_needed(name) {
    output
  } else {
    none
  }
}

// The latest run left the lender fresh, with a list of that run's night.
pub spec fn was_left_fresh(last_good: LastGood, latest_run: RunRecord?, name: Text) -> Bool {
  latest_run is some(run)
    and run.verdicts.get(name) is some(:fresh)
    and last_good.get(name)?.night == run.night
}

// The lender wasn't chosen, and an earlier run tonight left it fresh.
spec fn Night.stays_fresh(self, name: Text) -> Bool {
  not @outcomes.has(name)
    and @latest_run?.night == @date
    and was_left_fresh(@last_good, @latest_run, name)
}

pub spec fn Night.is_fresh(self, name: Text) -> Bool {
  @good_output(name) is not none or @stays_fresh(name)
}

spec fn Night.saves_lists(self, saved: LastGood) -> Bool {
  every name: Text {
    if not @setup.lenders.has(name) {
      not saved.has(name)
    } else if @good_output(name) is some(output) {
      saved.get(name) is some(list)
        and list.night == @date
        and feed.is_whole_list(list.holdings, output)
    } else {
      identical(saved.get(name), @last_good.get(name))
    }
  }
}

spec fn Night.records(self, run: RunRecord) -> Bool {
  run.night == @date
    and (every name: Text { run.verdicts.has(name) == @setup.lenders.has(name) })
    and every name, verdict in run.verdicts {
      (verdict is :fresh) == @is_fresh(name)
        and if not @outcomes.has(name)
            and @latest_run?.verdicts.get(name) is some(:stale(problem)) {
              verdict == :stale(problem)
            }
    }
}

pub spec fn Night.saves(self, saved: Saved) -> Bool {
  @saves_lists(saved.lenders) and saved.latest_run is some(run) and @records(run)
}

spec fn Night.status(self, name: Text) -> Status {
  if @is_fresh(name) { :fresh } else { :stale }
}

spec fn Night.last_good_night(self, name: Text) -> Date? {
  if @is_fresh(name) { @date } else { @last_good.get(name)?.night }
}

spec fn Night.kept_copies(self, name: Text, id: Text) -> Int {
  kept = @last_good.get(name) else return 0
  kept.holdings.get(id) else 0
}

spec fn Night.fresh_copies(self, name: Text, id: Text) -> Int {
  if @stays_fresh(name) { return @kept_copies(name, id) }
  if @good_output(name) is some(output) { feed.copies_printed(output, id) } else { 0 }
}

// The last good list that the run found is from more than `max_stale_nights` nights ago.
spec fn Night.is_too_old(self, name: Text) -> Bool {
  @setup.max_stale_nights is some(most)
    and @last_good.get(name) is some(list)
    and list.night.day_number() + most < @date.day_number()
}

spec fn Night.stale_copies(self, name: Text, id: Text) -> Int {
  if @is_fresh(name) or @is_too_old(name) { 0 } else { @kept_copies(name, id) }
}

spec fn Night.copies(self, name: Text, id: Text) -> Int {
  @fresh_copies(name, id) + @stale_copies(name, id)
}

// The offers are from those of these lenders that have a copy, once each and in order.
spec fn Night.shows_offers(self, id: Text, names: [Text], offers: [Offer]) -> Bool {
  offers.map(offer => offer.lender) == names.filter(name => @copies(name, id) > 0)
    and every offer in offers {
      offer.copies == @copies(offer.lender, id) and offer.status == @status(offer.lender)
    }
}

spec fn Night.shows(self, id: Text, item: Item) -> Bool {
  names = @setup.lenders.keys()
  item.copies == names.sum(name => @copies(name, id))
    and item.fresh_copies == names.sum(name => @fresh_copies(name, id))
    and item.easy_to_borrow == (item.fresh_copies >= @setup.easy_to_borrow_copies)
    and @shows_offers(id, names, item.lenders)
}

pub spec fn Night.publishes(self, file: Availability) -> Bool {
  file.night == @date
    and file.easy_to_borrow_copies == @setup.easy_to_borrow_copies
    and (every name: Text { file.lenders.has(name) == @setup.lenders.has(name) })
    and (every name, lender in file.lenders {
      lender.status == @status(name)
        and availability.is_dated(lender, @last_good_night(name), @date)
    })
    and (every id: Text {
      file.items.has(id) == any name, _ in @setup.lenders { @copies(name, id) > 0 }
    })
    and every id, item in file.items { @shows(id, item) }
}

// If a lender printed fewer than half as many lines as its last good list has, and staff didn't
// accept that, whatever is shown of it is stale, and comes from that list.
pub spec fn Night.shows_no_collapsed_list(self, file: Availability) -> Bool {
  every id, item in file.items {
    every offer in item.lenders {
      if not @accepted.has(offer.lender)
          and @outcomes.get(offer.lender) is some(:printed(output))
          and @last_good.get(offer.lender) is some(had)
          and 2 * output.count(byte => byte == '\n') < had.holdings.size {
        offer.status is :stale and had.holdings.get(id) == offer.copies
      }
    }
  }
}

// An item counts only the copies that it lists, and by the file's own dates, each of those is from
// a list that is at most `max_stale_nights` old.
pub spec fn Night.shows_no_expired_list(self, file: Availability) -> Bool {
  most = @setup.max_stale_nights else return true
  every _, item in file.items {
    item.copies == item.lenders.sum(offer => offer.copies) and every offer in item.lenders {
      file.lenders.get(offer.lender)?.last_good_night is some(listed)
        and file.night.day_number() - listed.day_number() <= most
    }
  }
}

spec fn Night.with_max_age(self, max_age: MaxAge?) -> Night {
  Night { ..self, setup: Config { ..@setup, max_stale_nights: max_age } }
}

// Compares a night with what it would have been if no list had expired.
pub proof fn expiry_leaves_others_alone(
  night: Night,
  file: Availability,
  unexpired: Availability,
  saved: Saved,
  id: Text,
  offer: Offer,
) {
  require night.publishes(file), night.with_max_age(none).publishes(unexpired)

  spec item = availability.item_or_empty(file.items, id)
  spec whole_item = availability.item_or_empty(unexpired.items, id)

  // Every lender has the same status, night and age, and the same is saved.
  claim file.lenders == unexpired.lenders
  claim night.saves(saved) == night.with_max_age(none).saves(saved)

  // A lender that hasn't itself expired offers the same, and no item gets harder to borrow.
  claim if night.is_fresh(offer.lender) or not night.is_too_old(offer.lender) {
    item.lenders.has(offer) == whole_item.lenders.has(offer)
  }

  claim item.fresh_copies == whole_item.fresh_copies
  claim item.easy_to_borrow == whole_item.easy_to_borrow

  spec other = night.with_max_age(none)
  spec names = night.setup.lenders.keys()
  every_id_is_shown(night, file, id)
  every_id_is_shown(other, unexpired, id)
  offer_is_listed(night, id, names, item.lenders, offer)
  offer_is_listed(other, id, names, whole_item.lenders, offer)
  prove every name in names { night.fresh_copies(name, id) == other.fresh_copies(name, id) }
}

// All that is saved or published of a lender follows from its good output and what was saved of it.
pub proof fn accepting_excuses_only_a_drop(night: Night, accepted: Set<Text>, name: Text) {
  spec other = Night { ..night, accepted }

  // It doesn't matter to a lender which of the others are accepted.
  claim if accepted.has(name) == night.accepted.has(name) {
    other.good_output(name) == night.good_output(name)
      and other.is_fresh(name) == night.is_fresh(name)
  }

  // An accepted lender is fresh exactly when its converter succeeded with well-formed output, of at
  // least half the lines of any reported drop, or else of its list. That leaves out only one that
  // stays fresh without being run, which `gather` rules out.
  spec had_lines = night.last_good.get(name)?.holdings.size else 0
  claim if accepted.has(name) and not night.stays_fresh(name) {
    other.is_fresh(name)
      == (night.outcomes.get(name) is some(:printed(output))
        and feed.is_well_formed(output)
        and 2 * feed.line_count(output) >= min(night.reported_lines(name), had_lines))
  }
}

// A rerun that starts from what a run saved, and doesn't choose a lender, shows that lender just as
// the run did, or would have with the rerun's `max_stale_nights`. That run may be a rerun too, so
// this holds however many there are.
pub proof fn rerun_leaves_others_alone(
  first: Night,
  saved: Saved,
  rerun: Night,
  name: Text,
  id: Text,
) {
  require first.saves(saved), first.setup.lenders.has(name)
  require rerun.last_good == saved.lenders, rerun.latest_run == saved.latest_run
  require rerun.date == first.date, not rerun.outcomes.has(name)
  claim rerun.status(name) == first.status(name)
  claim rerun.last_good_night(name) == first.last_good_night(name)
  claim rerun.copies(name, id) == first.with_max_age(rerun.setup.max_stale_nights).copies(name, id)
  claim rerun.fresh_copies(name, id) == first.fresh_copies(name, id)

  if first.good_output(name) is some(output) {
    feed.list_has_copies_printed(saved.lenders[name].holdings, output, id)
  }
}
