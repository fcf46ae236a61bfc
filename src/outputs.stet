// The two files in the output folder: availability.json for the network, and last-good.json for the
// next run.
import error
import file_changes
import io
import json { Json }
import ./availability { Availability }
import ./holds { Hold }
import ./lenders { LastGood, Saved }

// A damaged file stops the run, since carrying on would save over every last good list.
pub fn load_last_good(folder: Path) -> Saved {
  // Only a missing file means that there are no lists.
  claim if succeeds {
    io.read returned _ or io.read failed io.Error { reason: :missing, .. }
  }

  // Whatever save_last_good wrote is read back the same.
  claim every io.read(_, _) returned contents {
    every saved: Saved {
      if json.spells(contents, saved) { succeeds and result == saved }
    }
  }

  path: Path = "{folder}/last-good.json"
  contents = io.read(path) catch io.Error { reason: :missing, .. } {
    return Saved { lenders: LastGood() }
  }

  json.decode_saved<Saved>(contents) catch e {
    fail error.other("{path.display()} is damaged, so restore it or remove it: {e}")
  }
}

// Puts back `earlier`, which the run loaded, if a converter has removed or spoiled last-good.json.
// Fails if the file now has other lists.
pub fn restore_last_good(edit hold: Hold, earlier: Saved) {
  claim before save_last_good(_, saved) { identical(saved, earlier) }

  if not hold.see_lists() { return }
  if has_other_lists(hold.lists_path(), earlier) { fail holds.replaced(hold.lists_path()) }
  save_last_good(hold, earlier)
  _ = hold.see_lists()
}

fn has_other_lists(path: Path, earlier: Saved) -> Bool {
  contents = io.read(path) catch io.Error { reason: :missing, .. } { return false }
  found = json.decode_saved<Saved>(contents) catch _ { return false }
  found != earlier
}

pub fn save_last_good(hold: Hold, saved: Saved) {
  claim if succeeds { file_changes.save_by_writer returned _ }
  claim before file_changes.save_by_writer(_, durable) { durable }

  file_changes.save_by_writer(hold.lists_path(), file => {
    claim before file_changes.Writer.add(_, contents) { json.spells(contents, saved) }
    claim if succeeds { file_changes.Writer.add.calls.size == 1 }
    claim if succeeds { Hold.check returned _ }

    file.add(json.encode(saved))
    hold.check()
  })
}

// `fill` adds to a hidden draft, which becomes availability.json only if `fill` succeeds.
pub fn publish<E>(hold: Hold, fill: fn(fn([u8]) fails io.Error) fails E | io.Error) {
  claim never uses files except [io.save_with, fill]
  claim if succeeds { io.save_with returned _ }

  io.save_with("{hold.out_path()}/availability.json", fill)
}

// Each lender and each item has a line to itself, so that grep and diff work on the file.
pub fn add_availability(merged: Availability, add: fn([u8]) fails io.Error) {
  add("\{\n\"night\": \"{merged.night}\",\n")
  add("\"easy_to_borrow_copies\": {merged.easy_to_borrow_copies},\n\"lenders\": ")
  add_sorted_object(merged.lenders, add)
  add(",\n\"items\": ")
  add_sorted_object(merged.items, add)
  add("\n}\n")
}

fn add_sorted_object<T: Json>(members: Map<Text, T>, add: fn([u8]) fails io.Error) {
  var names = members.keys()
  names.sort()
  add("\{")
  for index, name in names {
    add(if index == 0 { "\n" } else { ",\n" })
    add("  {json.quote(name)}: {json.encode(members[name])}")
  }

  add("\n}")
}
