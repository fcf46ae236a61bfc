// Decides which lenders a run is for, and whether a rerun may go ahead.
import error
import time { Date }
import ./config { Config }
import ./lenders { RunRecord, Saved }

// What staff asked for, by the options of the same names.
pub data Request { only: List<Text>, retry: Bool, accept: List<Text> }

pub fn Request.is_rerun(self) -> Bool { @retry or not @only.is_empty() }

fn check_option(option: LogLine, names: [Text], setup: Config) {
  if names.first_where(name => not setup.lenders.has(name)) is some(unknown) {
    fail error.other("{option} names {unknown}, which isn't a lender in lenders.json")
  }
}

pub fn Request.check_names(self, setup: Config) {
  check_option("--accept", @accept, setup)
  check_option("--only", @only, setup)
}

// A rerun never starts a night, since the lenders that it leaves alone would have no run in it.
pub fn check_night(latest_run: RunRecord?, tonight: Date) {
  claim succeeds == (latest_run?.night == tonight)

  run = latest_run
    else fail error.other("this folder has no run on record to rerun, so do a full run")

  if run.night != tonight {
    fail error.other(
      "tonight is {tonight}, but the latest run was for {run.night}. Do a full run to start tonight, or name that run's night with --night {run.night}"
    )
  }
}

fn Request.chooses(self, name: Text, earlier: Saved, tonight: Date) -> Bool {
  is_named = @only.has(name) or @accept.has(name)
  is_retried = @retry and earlier.verdict(name, tonight) is :stale(_)
  not @is_rerun() or is_named or is_retried
}

// Returns the lenders whose converters are to be run.
pub fn Request.choose(self, setup: Config, earlier: Saved, tonight: Date) -> Set<Text> {
  claim every name: Text {
    result.has(name) == (setup.lenders.has(name) and @chooses(name, earlier, tonight))
  }

  var chosen = Set<Text>()
  for name, _ in setup.lenders {
    if @chooses(name, earlier, tonight) { chosen.add(name) }
  }

  chosen
}
