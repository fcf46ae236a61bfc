// The two files in the output folder: availability.json for the network, and last-good.json for the
// next run.
import error
import file_changes
import io
import json { Json }
import ./availability { Availability, Terms }
import ./lenders { LastGood, RunRecord, Saved, Standings }
import ./workspaces { Workspace }

// Writes both files. If the availability file can't be written, it still tries to save the lists.
pub fn write_night(workspace: Workspace, standings: Standings, run: RunRecord, terms: Terms) {
  claim never uses files except [save_and_publish, save_last_good]
  claim before save_last_good(_, saved) {
    lenders.is_remembered(saved.lenders, standings, run.night) and identical(saved.latest_run, run)
  }

  // No list is saved until the merge and the file's text are known to fit in memory, since one that
  // didn't would stop every later night.
  claim before save_last_good(_, _) {
    availability.merge returned _ and add_availability returned _
  }

  save_and_publish(workspace, standings, run, terms) catch io.Error(cause) {
    // The run fails either way, and it's the first failure that staff have to mend.
    save_for_rerun(workspace, standings, run, terms) catch _ {}
    fail cause
  }
}

// Drafts the availability file under a hidden name, saves the lists, and then gives the draft its
// name. So no list is shown and then lost in a crash.
fn save_and_publish(workspace: Workspace, standings: Standings, run: RunRecord, terms: Terms) {
  claim never uses files except [files.read, io.save_with, save_last_good]

  // io.save_with publishes as it ends, unless its closure has failed. It never returns unless the
  // lists have been saved, and they are only saved before it ends.
  claim io.save_with never returned _ or save_last_good returned _
  claim before save_last_good(_, _) { io.save_with never returned _ and io.save_with never failed }
  claim if succeeds { add_availability.calls.size == 1 and io.save_with returned _ }

  io.save_with(workspace.availability_path(), add => {
    workspace.check_not_replaced()
    merge_into(add, standings, terms)
    save_last_good(workspace, to_save(standings, run))
  })
}

// Saves the lists of a night that couldn't be published, so that a rerun can publish them. The text
// is made only to show that it fits in memory.
fn save_for_rerun(workspace: Workspace, standings: Standings, run: RunRecord, terms: Terms) {
  merge_into(discard, standings, terms)
  save_last_good(workspace, to_save(standings, run))
}

fn to_save(standings: Standings, run: RunRecord) -> Saved {
  Saved { lenders: lenders.remember(standings, run.night), latest_run: run }
}

fn discard(_text: [u8]) {}

// The merged items are freed when this returns, which makes room for the lists' save.
fn merge_into(add: fn([u8]) fails io.Error, standings: Standings, terms: Terms) {
  add_availability(availability.merge(standings, terms), add)
}

// A damaged file stops the run, since carrying on would save over every last good list.
pub fn load_last_good(workspace: Workspace) -> Saved {
  // Only a missing file means that there are no lists.
  claim if succeeds {
    io.read returned _ or io.read failed io.Error { reason: :missing, .. }
  }

  // Whatever save_last_good wrote is read back the same.
  claim every io.read(_, _) returned contents {
    every saved: Saved {
      if json.spells(contents, saved) { succeeds and result == saved }
    }
  }

  path = workspace.lists_path()
  contents = io.read(path) catch io.Error { reason: :missing, .. } {
    return Saved { lenders: LastGood() }
  }

  json.decode_saved<Saved>(contents) catch e {
    fail error.other("{path.display()} is damaged, so restore it or remove it: {e}")
  }
}

// Puts back `earlier`, which the run loaded, if a converter has removed or spoiled last-good.json.
// Fails if the file now has other lists.
pub fn restore_last_good(edit workspace: Workspace, earlier: Saved) {
  claim before save_last_good(_, saved) { identical(saved, earlier) }

  if not workspace.have_lists_changed() { return }

  // The file is marked before it's read, so that the save notices any change that comes later.
  workspace.mark_lists_seen()
  path = workspace.lists_path()
  if has_other_lists(path, earlier) { fail workspaces.replaced(path) }
  save_last_good(workspace, earlier)
  workspace.mark_lists_seen()
}

fn has_other_lists(path: Path, earlier: Saved) -> Bool {
  contents = io.read(path) catch io.Error { reason: :missing, .. } { return false }
  found = json.decode_saved<Saved>(contents) catch _ { return false }
  found != earlier
}

fn save_last_good(workspace: Workspace, saved: Saved) {
  claim if succeeds { file_changes.save_by_writer returned _ }
  claim before file_changes.save_by_writer(_, durable) { durable }

  file_changes.save_by_writer(workspace.lists_path(), file => {
    claim before file_changes.Writer.add(_, contents) { json.spells(contents, saved) }
    claim if succeeds { file_changes.Writer.add.calls.size == 1 }
    claim if succeeds { Workspace.check_not_replaced returned _ }

    file.add(json.encode(saved))
    workspace.check_not_replaced()
  })
}

// Each lender and each item has a line to itself, so that grep and diff work on the file.
fn add_availability(merged: Availability, add: fn([u8]) fails io.Error) {
  add("\{\n\"night\": \"{merged.night}\",\n")
  add("\"easy_to_borrow_copies\": {merged.easy_to_borrow_copies},\n\"lenders\": ")
  add_sorted_object(merged.lenders, add)
  add(",\n\"items\": ")
  add_sorted_object(merged.items, add)
  add("\n}\n")
}

fn add_sorted_object<T: Json>(members: Map<Text, T>, add: fn([u8]) fails io.Error) {
  var names = members.keys()
  names.sort()
  add("\{")
  for index, name in names {
    add(if index == 0 { "\n" } else { ",\n" })
    add("  {json.quote(name)}: {json.encode(members[name])}")
  }

  add("\n}")
}
