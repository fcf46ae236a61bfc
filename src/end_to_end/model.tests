// Compares the program with a model that is written from the spec, and shares no code with it.
import exec { Script }
import json
import time { Date }
import server/scenarios { move_clock, run_command, write_file }
import ./helpers { Listing, expect_published, fresh, published_night, stale, with_gather }

with scenarios

type Few = Int where 0 <= it <= 3
type Fault = crashes | hangs | garbles | stops_mid_line | repeats | floods

// What a converter does on one night. It prints these copies of each title before any fault, and
// has no line for a title whose entry is none.
data Plan { copies: [Few?; 4], fault: Fault? }

// With 0 the gather runs again on the same night, and with -1 the clock was set back.
type NightsPassed = Int where -1 <= it <= 3
type Threshold = Int where 1 <= it <= 6
type MaxRunning = Int where 1 <= it <= 4

// The config is written anew each night. It begins with the lender at `first`, and leaves out the
// one at `absent`. `accepts` says whose drops the staff accept.
data Night {
  nights_passed: NightsPassed,
  threshold: Threshold,
  max_running: MaxRunning,
  max_stale_nights: Few?,
  first: Few,
  absent: Few?,
  plans: [Plan; 4],
  accepts: [Bool; 4],
}

type Week = List<Night> where it.size <= 7

const names: List<Text> = ["ash", "birch", `St "Elm" \ Annex`, "Érable"]
const titles: List<Text> = ["dune", "emma", `"Dune"`, `\u0064une\`]

// The positions in `names` of tonight's lenders, in the config's order.
fn Night.lenders(self) -> List<Int> {
  List.filled_by(names.size, i => (@first + i) % names.size).filter(i => @absent != i)
}

fn Night.config(self) -> Text {
  entries = @lenders().map(i => "{json.quote(names[i])}: \{\"command\": [\"convert-{i}\"]}")
  expiry = @max_stale_nights.map(most => "\"max_stale_nights\": {most},") else ""
  """
    \{
      "easy_to_borrow_copies": {@threshold}, "timeout_seconds": 60, "max_output_bytes": 1000,
      "max_running": {@max_running}, {expiry} "lenders": \{{entries.join(", ")}}
    }
    """
}

fn Night.command(self) -> Text {
  accepted = @lenders().filter(i => @accepts[i])
  "network" + accepted.map(i => " --accept '{names[i]}'").join("")
}

// The title and the copies on each line that it prints before any fault.
fn Plan.lines(self) -> List<(Text, Int)> {
  var lines = List<(Text, Int)>()
  for t, title in reverse titles {
    if @copies[t] is some(copies) { lines.push((title, copies)) }
  }

  lines
}

fn Plan.script(self) -> Script {
  lines = @lines().map(((title, copies)) => "{title}\t{copies}\n").join("")
  fault = @fault else return Script { steps: [:stdout(lines)] }
  match fault {
    :crashes => Script { steps: [:stdout(lines), :stderr(lines)], code: 1 }
    :hangs => Script { steps: [:stdout(lines), :sleep(1h)] }
    :garbles => Script { steps: [:stdout(lines + "oops\n")] }
    :stops_mid_line => Script { steps: [:stdout(lines + "kim\t1")] }
    :repeats => Script { steps: [:stdout(lines + "kim\t1\nkim\t1\n")] }
    :floods => Script { steps: [:stdout(lines), :stdout("{"x".repeat(1000)}\t1\n")] }
  }
}

// What the model knows of a lender. `lines` is its last good list. `age` is none until it has one,
// and negative if it's from the future. `fell_to` has the number of lines that was reported, if the
// latest run left the lender held back.
data Lender {
  is_fresh: Bool = false,
  lines: List<(Text, Int)> = [],
  age: Int? = none,
  fell_to: Int? = none,
}

fn Lender.has_expired(self, night: Night) -> Bool {
  not @is_fresh and @age is some(age) and night.max_stale_nights is some(most) and age > most
}

fn Lender.listing(self, name: Text, night: Night) -> Listing {
  if @is_fresh { return fresh(name, @lines) }
  stale(name, if @has_expired(night) { [] } else { @lines }, @age)
}

// What the report says of a stale lender's list.
fn Lender.list_line(self, night: Night, tonight: Date) -> Text {
  age = @age else return "It has had no good run yet, so it has no items."
  date = tonight.plus_days(-age) else panic("that's a date")
  if age < 0 {
    return "Kept its list of {date}, which is after tonight. Check the clock."
  }

  unit = if age == 1 { "night" } else { "nights" }
  if not @has_expired(night) { return "Kept its list of {date}, {age} {unit} old." }
  "Its list of {date}, {age} {unit} old, has expired, so it has no items."
}

// The options that make a run a rerun. With `names_night`, it gives the latest run's by --night.
data Rerun { only: [Bool; 4], retry: Bool, names_night: Bool }

// `latest` is the latest run's night, and `nights_since` is how far the clock has gone past that.
// `entries` has what that run's report said of each lender, apart from the line on its list.
data Model {
  lenders: List<Lender> = List.filled(4, Lender {}),
  entries: List<Text> = List.filled(4, not_run_entry),
  latest: Date? = none,
  nights_since: Int = 0,
}

const not_run_entry = "its converter hasn't been run yet."

// Returns the rest of a lender's line in the report, and the indented lines below it.
fn entry_in(report: Str, name: Str) -> Text {
  (_, some(rest)) = report.cut_text("\n{name}: ") else return ""
  lines = rest.lines()
  lines[..1 + (lines[1..].find_where(line => not line.starts_with("  ")) else lines.size - 1)].join(
    "\n"
  )
}

// Runs the command, and expects it to do as the model does.
fn Model.run(edit self, night: Night, rerun: Rerun?) {
  move_clock(24h * night.nights_passed)
  @nights_since += night.nights_passed
  write_file("network/lenders.json", night.config())
  for i, plan in night.plans { Exec.register("convert-{i}", plan.script()) }

  var command = night.command(), chosen = night.lenders(), nights_on = @nights_since
  starts = Exec.calls.size
  if rerun is some(asked) {
    only = night.lenders().filter(i => asked.only[i])
    retry = asked.retry or only.is_empty()
    command += only.map(i => " --only '{names[i]}'").join("") + if retry { " --retry" } else { "" }
    chosen.retain(i => asked.only[i] or night.accepts[i] or (retry and not @lenders[i].is_fresh))
    if asked.names_night and @latest is some(latest) {
      command += " --night {latest}"
      nights_on = 0
    }

    if @latest is none or nights_on != 0 {
      refused = run_command(command)
      expect refused.exit_code == 2 and refused.stderr.contains("full run")
      expect Exec.calls.size == starts
      return
    }
  }

  @nights_since -= nights_on
  var drops = List<Text>()
  for i, plan in night.plans {
    had = @lenders[i]
    lines = plan.lines().size
    needs_half_of = if night.accepts[i] { had.fell_to else 0 } else { had.lines.size }
    is_held_back = plan.fault is none and lines < needs_half_of - lines
    if is_held_back and chosen.has(i) {
      drops.push(
        "\n{names[i]}: its converter's line count fell from {had.lines.size} to {lines}.\n"
      )
    }

    @lenders[i] = if night.absent == i {
      Lender {}
    } else if not chosen.has(i) {
      had
    } else if plan.fault is none and not is_held_back {
      Lender { is_fresh: true, lines: plan.lines(), age: 0 }
    } else {
      fell_to: Int? = if is_held_back { lines } else { none }
      Lender { ..had, is_fresh: false, age: had.age.map(age => age + nights_on), fell_to }
    }
  }

  model = night.lenders().map(i => @lenders[i].listing(names[i], night))
  fresh_count = model.count(lender => lender.is_fresh)
  ended = run_command(command)
  expect Exec.calls[starts..].map(call => call[0]) == chosen.map(i => "convert-{i}")
  expect ended.exit_code == if fresh_count == model.size { 0 } else { 1 }
  expect_published(model, night.threshold)
  tonight = published_night()
  @latest = tonight

  second_line = if rerun is none {
    ""
  } else if chosen.is_empty() {
    "Ran no converters.\n"
  } else {
    "Ran only: {chosen.map(i => names[i]).join(", ")}.\n"
  }

  expect ended.stdout.contains(
    ": {fresh_count} fresh, {model.size - fresh_count} stale.\n{second_line}"
  )
  expect ended.stdout.contains("\nRan ") == (rerun is not none)
  expect drops.all(drop => ended.stdout.contains(drop))
  left_held_back =
    night.lenders().count(i => not chosen.has(i) and @entries[i].contains("If the drop is real"))
  expect ended.stdout.count("If the drop is real") == drops.size + left_held_back
  for i in night.lenders() {
    entry = entry_in(ended.stdout, names[i])
    expect entry.is_empty() == @lenders[i].is_fresh

    // The line on its list follows tonight's config, even if the lender wasn't chosen.
    list_line = "\n  {@lenders[i].list_line(night, tonight)}"
    expect entry.count(list_line) == if @lenders[i].is_fresh { 0 } else { 1 }
    rest = entry.replace(list_line, "")
    if chosen.has(i) { @entries[i] = rest } else { expect rest == @entries[i] }
  }

  if night.absent is some(i) { @entries[i] = not_run_entry }
}

// A night on which every converter prints this many lines.
fn night_of_lines(lines: Int, is_accepted: Bool, nights_passed: NightsPassed) -> Night {
  var copies: [Few?; 4] = [none; 4]
  for t in 0..lines { copies[t] = 1 }
  Night {
    nights_passed,
    threshold: 1,
    max_running: 4,
    max_stale_nights: none,
    first: 0,
    absent: none,
    plans: [Plan { copies, fault: none }; 4],
    accepts: [is_accepted; 4],
  }
}

test "any week of nights matches the model" (week: Week) {
  with_gather(() => {
    var model = Model {}
    for night in week { model.run(night, none) }
  })
}

// Drawn weeks seldom have a drop that is followed by a worse one, so this tries them all.
test "any two drops in a row match the model" {
  (first, second) = (each(0..=2), each(0..=2))
  (is_first_accepted, nights_passed, is_rerun) = (each(false, true), each(0, 1), each(false, true))
  with_gather(() => {
    var model = Model {}
    model.run(night_of_lines(4, false, 0), none)
    model.run(night_of_lines(first, is_first_accepted, 1), none)
    rerun = Rerun { only: [false; 4], retry: true, names_night: true }
    model.run(night_of_lines(second, true, nights_passed), if is_rerun { rerun } else { none })
  })
}

type Reruns = List<(Night, Rerun)> where it.size <= 4

test "any reruns before and after two nights match the model" (
  early: (Night, Rerun)?,
  nights: [(Night, Reruns); 2],
) {
  with_gather(() => {
    var model = Model {}
    if early is some((night, rerun)) { model.run(night, rerun) }
    for (first, later) in nights {
      model.run(first, none)
      for (night, rerun) in later { model.run(night, rerun) }
    }
  })
}
