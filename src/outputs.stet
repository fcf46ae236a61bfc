// The two files in the output folder: availability.json for the network, and last-good.json for the
// next run.
import error
import io
import json { Json }
import ./availability { Availability }
import ./lenders { LastGood, Saved }

// A damaged file stops the run, since carrying on would save over every last good list.
pub fn load_last_good(folder: Path) -> Saved {
  // Only a missing file means that there are no lists.
  claim if succeeds {
    io.read returned _ or io.read failed io.Error { reason: :missing, .. }
  }

  // Whatever save_last_good wrote is read back the same.
  claim every io.read(_, _) returned contents {
    every saved: Saved {
      if json.spells(contents, saved) { succeeds and result == saved }
    }
  }

  path: Path = "{folder}/last-good.json"
  contents = io.read(path) catch io.Error { reason: :missing, .. } {
    return Saved { lenders: LastGood() }
  }

  json.decode_saved<Saved>(contents) catch e {
    fail error.other("{path.display()} is damaged, so restore it or remove it: {e}")
  }
}

pub fn save_last_good(folder: Path, take saved: Saved) {
  claim if succeeds { io.save returned _ }
  claim before io.save(_, contents, durable) { durable and json.spells(contents, saved) }

  io.save("{folder}/last-good.json", json.encode(saved))
}

// Each lender and each item has a line to itself, so that grep and diff work on the file.
pub fn publish(folder: Path, merged: Availability) {
  claim never uses files except [io.save_with]
  claim if succeeds { io.save_with returned _ }

  io.save_with("{folder}/availability.json", add => {
    add("\{\n\"night\": \"{merged.night}\",\n")
    add("\"easy_to_borrow_copies\": {merged.easy_to_borrow_copies},\n\"lenders\": ")
    add_sorted_object(merged.lenders, add)
    add(",\n\"items\": ")
    add_sorted_object(merged.items, add)
    add("\n}\n")
  })
}

fn add_sorted_object<T: Json>(members: Map<Text, T>, add: fn([u8]) fails io.Error) {
  var names = members.keys()
  names.sort()
  add("\{")
  for index, name in names {
    add(if index == 0 { "\n" } else { ",\n" })
    add("  {json.quote(name)}: {json.encode(members[name])}")
  }

  add("\n}")
}
