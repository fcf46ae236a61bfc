// gather FOLDER [--only NAME]... [--retry] [--accept NAME]... [--night YYYY-MM-DD]
//
// Runs the converters in FOLDER/lenders.json, and merges their lists into
// FOLDER/out/availability.json.
import cli
import exec
import io
import settings
import system
import time { Date }
import zone
import ./availability { Availability, Terms }
import ./config { Config }
import ./converters { Results }
import ./lenders { Saved }
import ./nights
import ./outputs
import ./report
import ./reruns { Request }
import ./rules
import ./workspaces { Workspace }

// Runs each lender's converter, and merges their lists into one availability file.
data Options {
  folder: cli.File,    // has lenders.json, and gets the results in out/
  only: List<Text>,    // rerun this lender, and leave those that aren't chosen as they are
  retry: Bool,         // rerun every lender that isn't fresh
  accept: List<Text>,  // use this lender's list even if it has lost over half of its lines
  night: Date?,        // take this date as tonight, whatever the clock says
}

Options is cli.Cli {
  folder as "FOLDER",
  only as "--only NAME",
  accept as "--accept NAME",
  night as "--night YYYY-MM-DD"
}

// Only `conclude` writes anything new to the two files, so no other code can get around its rules.
claim never uses files except [
  files.read,
  exec.start,
  Workspace.new,
  Workspace.regain_out,
  outputs.save_last_good,
  outputs.write_night,
]

claim never uses outputs.save_last_good except [outputs.write_night, outputs.restore_last_good]
claim never uses outputs.restore_last_good except [gather]
claim never uses outputs.write_night except [conclude]
claim never uses conclude except [gather]

// Nothing starts a program but the run of the chosen converters.
claim never uses programs except [converters.run_all]
claim never uses converters.run_all except [gather]

const all_fresh: u8 = 0
const some_stale: u8 = 1
const not_finished: u8 = 2
const report_lost: u8 = 3

fn gather(folder: Path, request: Request, named_night: Date?) -> u8 {
  // The lock is taken before the lists are read, and they are read before any converter starts.
  claim before outputs.load_last_good(_) { Workspace.new returned _ }
  claim before converters.run_all(_, _, _) { outputs.load_last_good returned _ }

  // No converter starts if staff have given a name that isn't a lender's.
  claim before converters.run_all(setup, _, _) {
    (every name in request.accept { setup.lenders.has(name) })
      and every name in request.only { setup.lenders.has(name) }
  }

  // A rerun starts nothing and writes nothing unless the latest run was tonight.
  spec asks_for_rerun = request.retry or request.only.size > 0
  claim before converters.run_all(_, _, _) {
    if asks_for_rerun {
      last outputs.load_last_good returned loaded
        and loaded.latest_run is some(run)
        and if named_night is some(named) {
          run.night == named
        } else {
          last nights.night_at returned clocked and run.night == clocked
        }
    }
  }

  // A full run is for everyone, and a rerun for just those that are named or retried.
  claim before converters.run_all(setup, chosen, _) {
    last outputs.load_last_good returned loaded and every name: Text {
      chosen.has(name)
        == (setup.lenders.has(name)
          and (not asks_for_rerun
            or request.only.has(name)
            or request.accept.has(name)
            or (request.retry
              and not rules.was_left_fresh(loaded.lenders, loaded.latest_run, name))))
    }
  }

  // Nothing is put back but what was loaded, and only by a run that got as far as its converters.
  claim before outputs.restore_last_good(_, lists) {
    converters.run_all returned _
      and last outputs.load_last_good returned loaded
      and identical(loaded, lists)
  }

  // The night is concluded from just what was asked for, read and run.
  claim before conclude(_, setup, results, earlier, accepted, tonight, _) {
    (last settings.json_file<Config> returned read_setup and identical(read_setup, setup))
      and (last converters.run_all(given, _, _) returned ended
        and identical(given, setup)
        and identical(ended, results))
      and (last outputs.load_last_good returned loaded and identical(loaded, earlier))
      and (every name: Text { accepted.has(name) == request.accept.has(name) })
      and if named_night is some(named) {
        tonight == named
      } else {
        last nights.night_at returned tonight
      }
  }

  claim if succeeds { last conclude returned result }

  // This comes before the config is read. Otherwise a folder that was replaced between the two
  // would pass for the original, and be written by the other's config.
  original_folder = io.stat(folder)
  setup = settings.json_file<Config>("{folder}/lenders.json")
  request.check_names(setup)

  var workspace = Workspace(folder, original_folder)
  tonight = named_night else nights.night_at(zone.local(system.time_zone()).to_local(Clock.now()))
  earlier = outputs.load_last_good(workspace)
  if request.is_rerun() { reruns.check_night(earlier.latest_run, tonight) }

  results = converters.run_all(setup, request.choose(setup, earlier, tonight), folder)

  // If a converter has removed the lists, they mustn't stay only in memory, which may now run out.
  workspace.retry_if_out_is_lost((edit current) => outputs.restore_last_good(edit current, earlier))
  conclude(
    edit workspace,
    setup,
    results,
    earlier,
    Set.of(request.accept),
    tonight,
    request.is_rerun(),
  )
}

// Saves, publishes and reports the night, and returns the exit code.
fn conclude(
  edit workspace: Workspace,
  setup: Config,
  take results: Results,
  take earlier: Saved,
  accepted: Set<Text>,
  tonight: Date,
  is_rerun: Bool,
) -> u8 {
  // A lender is left out only if there has been a run tonight.
  proved require every name, _ in setup.lenders {
    results.outcomes.has(name) or earlier.latest_run?.night == tonight
  }

  spec night = rules.Night {
    setup,
    outcomes: (old results).outcomes,
    last_good: (old earlier).lenders,
    latest_run: (old earlier).latest_run,
    accepted,
    date: tonight,
  }

  claim before outputs.save_last_good(_, saved) { night.saves(saved) }
  claim before outputs.add_availability(file, _) { night.publishes(file) }

  // Whatever its converter does, a lender that has a list is never left without one.
  claim before outputs.save_last_good(_, saved) {
    every name, _ in setup.lenders {
      if night.last_good.has(name) { saved.lenders.has(name) }
    }
  }

  // Unless staff accept it, no list loses over half of its lines, and none that would is shown.
  claim before outputs.save_last_good(_, saved) {
    every name, list in saved.lenders {
      if not accepted.has(name) and night.last_good.get(name) is some(had) {
        2 * list.holdings.size >= had.holdings.size
      }
    }
  }

  claim before outputs.add_availability(file, _) { night.shows_no_collapsed_list(file) }

  // Whatever staff accept, no list shrinks to under half the size that they were last told of.
  claim before outputs.save_last_good(_, saved) {
    every name, list in saved.lenders {
      if night.latest_run?.verdicts.get(name) is some(:stale(:collapsed(_, reported)))
          and night.last_good.get(name) is some(had)
          and list.holdings.size < had.holdings.size.ceil_div(2) {
        2 * list.holdings.size >= reported
      }
    }
  }

  // No borrower is offered a copy from a list that is older than max_stale_nights.
  claim before outputs.add_availability(file, _) { night.shows_no_expired_list(file) }

  // The exit codes are README.md's.
  claim if succeeds { outputs.save_and_publish returned _ }
  claim if succeeds {
    result
      == if io.write_stdout failed _ {
        3
      } else if every name, _ in setup.lenders { night.is_fresh(name) } {
        0
      } else {
        1
      }
  }

  standings = lenders.settle(setup.lenders.keys(), results.outcomes, earlier, accepted, tonight)
  run = lenders.record(standings, results.last_errors, earlier.latest_run, tonight)
  ran_only: List<Text>? = if is_rerun { results.outcomes.keys() } else { none }

  // These are as large as the lists themselves, so they are freed before anything more is built.
  // test/memory.sh checks that.
  _ = take earlier
  _ = take results.outcomes

  terms = Terms { tonight, threshold: setup.easy_to_borrow_copies, max_age: setup.max_stale_nights }
  prove every file: Availability {
    if availability.is_merge_of(file, standings, terms) {
      night.publishes(file)
        and night.shows_no_collapsed_list(file)
        and night.shows_no_expired_list(file)
    }
  } by {
    rules.merge_follows_rules(night, standings, file)
    rules.rules_hide_collapsed_lists(night, file)
    rules.rules_hide_expired_lists(night, file)
  }

  workspace.retry_if_out_is_lost(
    (edit current) => outputs.write_night(current, standings, run, terms)
  )

  text = report.write(standings, run.quotes, tonight, setup.max_stale_nights, ran_only)
  io.write_stdout(text) catch e {
    return io.report(report_lost, "gather: the file was published, but the report was lost: {e}")
  }

  if standings.all((_, standing) => standing is :fresh(_)) { all_fresh } else { some_stale }
}

fn main() -> u8 {
  // A run that didn't finish never exits as one that did.
  claim if gather failed _ { result == 2 }
  claim every gather(_, _, _) returned code { result == code }

  options = cli.read<Options>("gather", reject_repeats: true) catch e { return cli.report(e) }
  request = Request { only: options.only, retry: options.retry, accept: options.accept }
  gather(options.folder.path(), request, options.night) catch e {
    io.report(not_finished, "gather: {e}")
  }
}
