// What a whole night has to save and publish. These rules are stated from the night's inputs alone,
// so they don't depend on how the steps between are divided. Nothing here runs.
import time { Date }
import ./availability { Availability, Item, Offer, Status }
import ./config { Config }
import ./feed { Copies }
import ./lenders { LastGood, Outcome, Standing, Standings }

pub spec data Night { setup: Config, outcomes: Map<Text, Outcome>, last_good: LastGood, date: Date }

// What the lender's converter printed, if it succeeded and all of that is well formed.
spec fn Night.good_output(self, name: Text) -> [u8]? {
  if @outcomes.get(name) is some(:printed(output)) and feed.is_well_formed(output) {
    output
  } else {
    none
  }
}

pub spec fn Night.is_fresh(self, name: Text) -> Bool { @good_output(name) is not none }

pub spec fn Night.saves(self, saved: LastGood) -> Bool {
  every name: Text {
    if not @setup.lenders.has(name) {
      not saved.has(name)
    } else if @good_output(name) is some(output) {
      saved.get(name) is some(list)
        and list.night == @date
        and feed.is_whole_list(list.holdings, output)
    } else {
      identical(saved.get(name), @last_good.get(name))
    }
  }
}
