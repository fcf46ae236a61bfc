// The two files in the output folder: availability.json for the network, and last-good.json for the
// next run.
import error
import file_changes
import io
import json { Json }
import ./availability { Availability }
import ./holds { Hold }
import ./lenders { LastGood, Saved }

// A damaged file stops the run, since carrying on would save over every last good list.
pub fn load_last_good(folder: Path) -> Saved {
  // Only a missing file means that there are no lists.
  claim if succeeds {
    io.read returned _ or io.read failed io.Error { reason: :missing, .. }
  }

  // Whatever save_last_good wrote is read back the same.
  claim every io.read(_, _) returned contents {
    every saved: Saved {
      if json.spells(contents, saved) { succeeds and result == saved }
    }
  }

  path: Path = "{folder}/last-good.json"
  contents = io.read(path) catch io.Error { reason: :missing, .. } {
    return Saved { lenders: LastGood() }
  }

  json.decode_saved<Saved>(contents) catch e {
    fail error.other("{path.display()} is damaged, so restore it or remove it: {e}")
  }
}

// Fails if last-good.json now has other lists than `earlier`, which the run loaded from it. It
// doesn't matter if a converter has only touched, spoiled or removed the file.
pub fn recheck_last_good(edit hold: Hold, earlier: Saved) {
  if not hold.see_lists() { return }

  contents = io.read(hold.lists_path()) catch io.Error { reason: :missing, .. } { return }
  found = json.decode_saved<Saved>(contents) catch _ { return }
  if found != earlier { fail holds.replaced(hold.lists_path()) }
}

pub fn save_last_good(hold: Hold, take saved: Saved) {
  claim if succeeds { file_changes.save_by_writer returned _ }
  claim before file_changes.save_by_writer(_, durable) { durable }

  file_changes.save_by_writer(hold.lists_path(), file => {
    claim before file_changes.Writer.add(_, contents) { json.spells(contents, saved) }
    claim if succeeds { file_changes.Writer.add.calls.size == 1 }
    claim if succeeds {
      Hold.check_folders returned _ and Hold.check_lists returned _
    }

    file.add(json.encode(saved))
    hold.check_folders()
    hold.check_lists()
  })
}

// Each lender and each item has a line to itself, so that grep and diff work on the file.
pub fn publish(hold: Hold, merged: Availability) {
  claim never uses files except [files.read, io.save_with]
  claim if succeeds { io.save_with returned _ }

  io.save_with("{hold.out_path()}/availability.json", add => {
    claim if succeeds { Hold.check_folders returned _ }

    hold.check_folders()
    add("\{\n\"night\": \"{merged.night}\",\n")
    add("\"easy_to_borrow_copies\": {merged.easy_to_borrow_copies},\n\"lenders\": ")
    add_sorted_object(merged.lenders, add)
    add(",\n\"items\": ")
    add_sorted_object(merged.items, add)
    add("\n}\n")
  })
}

fn add_sorted_object<T: Json>(members: Map<Text, T>, add: fn([u8]) fails io.Error) {
  var names = members.keys()
  names.sort()
  add("\{")
  for index, name in names {
    add(if index == 0 { "\n" } else { ",\n" })
    add("  {json.quote(name)}: {json.encode(members[name])}")
  }

  add("\n}")
}
