// Decides which list stands for each lender tonight.
import json { Json }
import time { Date }
import ./feed { Holdings }

// Why a lender has no fresh list. This is saved, so that a rerun can report it again.
pub type Problem =
  | not_started(reason: Text)
  | exit_code(Int)
  | killed(signal: Int)
  | timed_out(limit: time.Seconds)
  | too_much_output
  | needs_terminal
  | left_running
  | malformed(feed.Malformed)
  | collapsed(had_lines: Int, lines: Int)

// How a converter ended. Only one that succeeded has any output.
pub type Outcome = printed(List<u8>) | failed(Problem)

pub data GoodList { night: Date, holdings: Holdings }

// The last good list of each lender that has had one, by its name.
pub type LastGood = Map<Text, GoodList>

// What a lender's own latest run left it as.
pub type Verdict = fresh | stale(Problem)

// How a run left the lenders. `last_errors` has what each stale one last wrote to standard error.
pub data Run { night: Date, verdicts: Map<Text, Verdict>, last_errors: Map<Text, Text> }

// What one run leaves for the next. It's all in one file, so that no crash can pair one run's lists
// with another's verdicts. A file from before there were reruns has no `latest_run`.
pub data Saved { lenders: LastGood, latest_run: Run? = none }
pub Saved is Json { is_saved = true }

pub type Standing = fresh(Holdings) | stale(Problem, GoodList?)

// Every lender's one standing, by its name.
pub type Standings = Map<Text, Standing>

// A lender's place in tonight's file. Dropping one would lose the lender and its last good list, so
// it has to be committed or fall back.
unique type Slot { last_good: GoodList? } must finish

fn Slot.commit(take self, take holdings: Holdings) -> Standing {
  Slot { .. } = take self
  :fresh(holdings)
}

fn Slot.fall_back(take self, take problem: Problem) -> Standing {
  Slot { last_good } = take self
  :stale(problem, last_good)
}

fn Slot.fill(take self, outcome: Outcome, is_accepted: Bool) -> Standing {
  match outcome {
    :failed(problem) => @fall_back(problem)
    :printed(output) => {
      holdings = feed.parse(output) catch e { return @fall_back(:malformed(e)) }

      // A converter that has lost its export may still exit with 0.
      if not is_accepted and @last_good is some(kept) and 2 * holdings.size < kept.holdings.size {
        return @fall_back(:collapsed(kept.holdings.size, holdings.size))
      }

      @commit(holdings)
    }
  }
}

spec fn is_held_back(output: [u8], last_good: GoodList?, is_accepted: Bool) -> Bool {
  not is_accepted and last_good is some(had) and 2 * feed.line_count(output) < had.holdings.size
}

spec fn is_cause(
  problem: Problem,
  outcome: Outcome,
  last_good: GoodList?,
  is_accepted: Bool,
) -> Bool {
  match outcome {
    :failed(failure) => problem == failure
    :printed(output) if not feed.is_well_formed(output) => problem is :malformed(_)
    :printed(output) => is_held_back(output, last_good, is_accepted)
      and problem is :collapsed(had_lines, lines)
      and last_good?.holdings.size == had_lines
      and lines == feed.line_count(output)
  }
}

pub spec fn follows_from(
  standing: Standing,
  outcome: Outcome,
  last_good: GoodList?,
  is_accepted: Bool,
) -> Bool {
  match standing {
    :fresh(holdings) => outcome is :printed(output)
      and feed.is_whole_list(holdings, output)
      and not is_held_back(output, last_good, is_accepted)
    :stale(problem, kept) =>
      is_cause(problem, outcome, last_good, is_accepted) and identical(kept, last_good)
  }
}

// `accepted` names the lenders whose lists may drop by any number of lines.
pub fn settle(outcomes: Map<Text, Outcome>, last_good: LastGood, accepted: Set<Text>) -> Standings {
  claim result.keys() == outcomes.keys()

  // A lender has all of its own converter's output if that's good, or else its own last good list.
  claim every name, standing in result {
    follows_from(standing, outcomes[name], last_good.get(name), accepted.has(name))
  }

  var standings = Standings()
  for name, outcome in outcomes {
    slot = Slot { last_good: last_good.get(name) }
    standings[name] = slot.fill(outcome, accepted.has(name))
  }

  standings
}

// Returns the lists that the next run may fall back on.
pub fn remember(standings: Standings, tonight: Date) -> LastGood {
  // A lender that has left is forgotten.
  claim every name, _ in result { standings.has(name) }

  // Only a good run changes a lender's list or its night.
  claim every name, standing in standings {
    match standing {
      :fresh(holdings) => identical(result.get(name), GoodList { night: tonight, holdings })
      :stale(_, kept) => identical(result.get(name), kept)
    }
  }

  var last_good = LastGood()
  for name, standing in standings {
    match standing {
      :fresh(holdings) => last_good[name] = GoodList { night: tonight, holdings }
      :stale(_, some(kept)) => last_good[name] = kept
      :stale(_, none) => {}
    }
  }

  last_good
}

fn Standing.verdict(self) -> Verdict {
  match self {
    :fresh(_) => :fresh
    :stale(problem, _) => :stale(problem)
  }
}

// Returns what a rerun has to know of this run, besides its lists.
pub fn record(standings: Standings, last_errors: Map<Text, Text>, tonight: Date) -> Run {
  var run = Run { night: tonight, verdicts: Map(), last_errors: Map() }
  for name, standing in standings {
    run.verdicts[name] = standing.verdict()
    if standing is :stale(_, _) and last_errors.get(name) is some(line) {
      run.last_errors[name] = line
    }
  }

  run
}
