// Decides which list stands for each lender tonight.
import json { Json }
import time { Date }
import ./feed { Holdings }

// Why a lender has no fresh list. This is saved, so that a rerun can report it again.
pub type Problem =
  | not_started(reason: Text)
  | exit_code(Int)
  | killed(signal: Int)
  | timed_out(limit: time.Seconds)
  | too_much_output
  | needs_terminal
  | left_running
  | malformed(feed.Malformed)
  | collapsed(had_lines: Int, lines: Int)
  | not_run

// How a converter ended. Only one that succeeded has any output.
pub type Outcome = printed(List<u8>) | failed(Problem)

pub data GoodList { night: Date, holdings: Holdings }

// The last good list of each lender that has had one, by its name.
pub type LastGood = Map<Text, GoodList>

// What a lender's own latest run left it as.
pub type Verdict = fresh | stale(Problem)

// How a run left all of the lenders, whether or not it ran them. `quotes` has what each stale one
// last wrote to standard error, for the report.
pub data RunRecord { night: Date, verdicts: Map<Text, Verdict>, quotes: Map<Text, Text> }
pub RunRecord is Json { quotes as "last_errors" }

// What one run leaves for the next. It's all in one file, so that no crash can pair one run's lists
// with another's verdicts. A file from before there were reruns has no `latest_run`.
pub data Saved { lenders: LastGood, latest_run: RunRecord? = none }
pub Saved is Json { is_saved = true }

// Returns what the runs so far have made of a lender tonight. It's fresh only with tonight's list.
pub fn Saved.verdict(self, name: Text, tonight: Date) -> Verdict {
  match @latest_run?.verdicts.get(name) {
    some(:stale(problem)) => :stale(problem)
    some(:fresh) if @lenders.get(name)?.night == tonight => :fresh
    some(:fresh) | none => :stale(:not_run)
  }
}

pub type Standing = fresh(Holdings) | stale(Problem, GoodList?)

// Every lender's one standing, by its name.
pub type Standings = Map<Text, Standing>

// A lender's place in tonight's file. Dropping one would lose the lender and its last good list, so
// it has to be finished. A lender that was run commits its new list or falls back on its last good
// one, and any other is carried over.
unique type Slot { last_good: GoodList? } must finish

fn Slot.commit(take self, take holdings: Holdings) -> Standing {
  Slot { .. } = take self
  :fresh(holdings)
}

fn Slot.fall_back(take self, take problem: Problem) -> Standing {
  Slot { last_good } = take self
  :stale(problem, last_good)
}

// Accepting a drop that was reported covers just that drop. With none on record, it covers any.
fn Verdict.lets_accept(self, lines: Size) -> Bool {
  :stale(:collapsed(_, reported)) = self else return true
  2 * lines >= reported
}

fn Slot.fill(take self, outcome: Outcome, is_accepted: Bool, previous: Verdict) -> Standing {
  match outcome {
    :failed(problem) => @fall_back(problem)
    :printed(output) => {
      holdings = feed.parse(output) catch e { return @fall_back(:malformed(e)) }

      // A converter that has lost its export may still exit with 0.
      is_excused = is_accepted and previous.lets_accept(holdings.size)
      if not is_excused and @last_good is some(kept) and 2 * holdings.size < kept.holdings.size {
        return @fall_back(:collapsed(kept.holdings.size, holdings.size))
      }

      @commit(holdings)
    }
  }
}

// Leaves a lender that wasn't run as it was.
fn Slot.carry_over(take self, verdict: Verdict) -> Standing {
  match verdict {
    :stale(problem) => @fall_back(problem)
    :fresh => {
      Slot { last_good } = take self
      list = take last_good else panic("a fresh lender has a list")
      :fresh(list.holdings)
    }
  }
}

// What a lender's standing depends on, besides its converter. `previous` is how the latest run left
// it.
pub spec data Background { last_good: GoodList?, previous: Verdict?, is_accepted: Bool }

spec fn is_held_back(output: [u8], lender: Background) -> Bool {
  doubled = 2 * feed.line_count(output)
  lender.last_good is some(had)
    and doubled < had.holdings.size
    and if lender.is_accepted {
      lender.previous is some(:stale(:collapsed(_, reported))) and doubled < reported
    }
}

spec fn is_cause(problem: Problem, outcome: Outcome, lender: Background) -> Bool {
  match outcome {
    :failed(failure) => problem == failure
    :printed(output) if not feed.is_well_formed(output) => problem is :malformed(_)
    :printed(output) => is_held_back(output, lender)
      and problem is :collapsed(had_lines, lines)
      and lender.last_good?.holdings.size == had_lines
      and lines == feed.line_count(output)
  }
}

pub spec fn follows_from(standing: Standing, outcome: Outcome, lender: Background) -> Bool {
  match standing {
    :fresh(holdings) => outcome is :printed(output)
      and feed.is_whole_list(holdings, output)
      and not is_held_back(output, lender)
    :stale(problem, kept) =>
      is_cause(problem, outcome, lender) and identical(kept, lender.last_good)
  }
}

pub spec fn is_carried_over(standing: Standing, lender: Background, tonight: Date) -> Bool {
  if lender.previous is some(:fresh) and lender.last_good is some(list) and list.night == tonight {
    standing is :fresh(holdings) and identical(holdings, list.holdings)
  } else {
    standing is :stale(problem, kept)
      and identical(kept, lender.last_good)
      and problem == if lender.previous is some(:stale(earlier)) { earlier } else { :not_run }
  }
}

// `names` has all of the lenders, and `outcomes` those that were run. `accepted` has the ones whose
// drops staff have accepted.
pub fn settle(
  names: [Text],
  outcomes: Map<Text, Outcome>,
  earlier: Saved,
  accepted: Set<Text>,
  tonight: Date,
) -> Standings {
  proved require names.all_distinct(name => name)
  claim result.keys() == names

  // A lender has all of its own converter's output if that's good, or else its own last good list.
  // One that wasn't run is as it was.
  claim every name, standing in result {
    lender = Background {
      last_good: earlier.lenders.get(name),
      previous: earlier.latest_run?.verdicts.get(name),
      is_accepted: accepted.has(name),
    }

    if outcomes.get(name) is some(outcome) {
      follows_from(standing, outcome, lender)
    } else {
      is_carried_over(standing, lender, tonight)
    }
  }

  var standings = Standings()
  for name in names {
    slot = Slot { last_good: earlier.lenders.get(name) }
    standings[name] = if outcomes.get(name) is some(outcome) {
      slot.fill(outcome, accepted.has(name), earlier.verdict(name, tonight))
    } else {
      slot.carry_over(earlier.verdict(name, tonight))
    }
  }

  standings
}

// A lender that has left is forgotten, and only a good run changes a lender's list or its night.
pub spec fn is_remembered(lists: LastGood, standings: Standings, tonight: Date) -> Bool {
  (every name, _ in lists { standings.has(name) }) and every name, standing in standings {
    match standing {
      :fresh(holdings) => identical(lists.get(name), GoodList { night: tonight, holdings })
      :stale(_, kept) => identical(lists.get(name), kept)
    }
  }
}

// Returns the lists that the next run may fall back on.
pub fn remember(standings: Standings, tonight: Date) -> LastGood {
  claim is_remembered(result, standings, tonight)

  var last_good = LastGood()
  for name, standing in standings {
    match standing {
      :fresh(holdings) => last_good[name] = GoodList { night: tonight, holdings }
      :stale(_, some(kept)) => last_good[name] = kept
      :stale(_, none) => {}
    }
  }

  last_good
}

fn Standing.verdict(self) -> Verdict {
  match self {
    :fresh(_) => :fresh
    :stale(problem, _) => :stale(problem)
  }
}

// Returns what a rerun has to know of this run, besides its lists. `last_errors` has a line, which
// may be empty, for each lender that was run. The others keep their quotes from `previous`.
pub fn record(
  standings: Standings,
  last_errors: Map<Text, Text>,
  previous: RunRecord?,
  tonight: Date,
) -> RunRecord {
  claim result.night == tonight and result.verdicts.keys() == standings.keys()
  claim every name, standing in standings {
    match standing {
      :fresh(_) => result.verdicts[name] is :fresh
      :stale(problem, _) => result.verdicts[name] == :stale(problem)
    }
  }

  var run = RunRecord { night: tonight, verdicts: Map(), quotes: Map() }
  for name, standing in standings {
    run.verdicts[name] = standing.verdict()
    last_error = last_errors.get(name) else previous?.quotes.get(name)
    if standing is :stale(_, _) and last_error is some(line) { run.quotes[name] = line }
  }

  run
}
