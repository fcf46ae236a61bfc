// Compares the program with a model that is written from the spec, and shares no code with it.
import exec { Script }
import time { Date }
import server/scenarios { move_clock, run_command }
import ./helpers {
  Listing, configure, expect_published, expect_refusal_about, fresh, published_night, stale,
  with_gather,
}

with scenarios

type Few = Int where 0 <= it <= 3
type Fault = crashes | hangs | garbles | stops_mid_line | repeats | floods

// What a converter does on one night. It prints these copies of each title before any fault, and
// has no line for a title whose entry is none.
data Plan { copies: [Few?; 4], fault: Fault? }

// With 0 the gather runs again on the same night, and with -1 the clock was set back.
type NightsPassed = Int where -1 <= it <= 3
type Threshold = Int where 1 <= it <= 6
type MaxRunning = Int where 1 <= it <= 4

// The config is written anew each night. It begins with the lender at `first`, and leaves out the
// one at `absent`. `accepts` says whose drops the staff accept.
data Night {
  nights_passed: NightsPassed,
  threshold: Threshold,
  max_running: MaxRunning,
  max_stale_nights: Few?,
  first: Few,
  absent: Few?,
  plans: [Plan; 4],
  accepts: [Bool; 4],
}

type Week = List<Night> where it.size <= 7

const names: List<Text> = ["ash", "birch", `St "Elm" \ Annex`, "Érable"]
const titles: List<Text> = ["dune", "emma", `"Dune"`, `\u0064une\`]

// The positions in `names` of tonight's lenders, in the config's order.
fn Night.lenders(self) -> List<Int> {
  List.filled_by(names.size, i => (@first + i) % names.size).filter(i => @absent != i)
}

fn program_of(name: Str) -> Text { "convert-{names.find(name) else panic("that's a lender")}" }

fn Night.set_up(self) {
  move_clock(24h * @nights_passed)
  configure(
    @lenders().map(i => names[i]),
    threshold: @threshold,
    max_running: @max_running,
    max_stale_nights: @max_stale_nights.map(most => "{most}"),
    command: name => [program_of(name)],
  )
  for i, plan in @plans { Exec.register(program_of(names[i]), plan.script()) }
}

fn Night.command(self) -> Text {
  accepted = @lenders().filter(i => @accepts[i])
  "network" + accepted.map(i => " --accept '{names[i]}'").join("")
}

// The title and the copies on each line that it prints before any fault.
fn Plan.lines(self) -> List<(Text, Int)> {
  var lines = List<(Text, Int)>()
  for t, title in reverse titles {
    if @copies[t] is some(copies) { lines.push((title, copies)) }
  }

  lines
}

fn Plan.script(self) -> Script {
  lines = @lines().map(((title, copies)) => "{title}\t{copies}\n").join("")
  fault = @fault else return Script { steps: [:stdout(lines)] }
  match fault {
    :crashes => Script { steps: [:stdout(lines), :stderr(lines)], code: 1 }
    :hangs => Script { steps: [:stdout(lines), :sleep(1h)] }
    :garbles => Script { steps: [:stdout(lines + "oops\n")] }
    :stops_mid_line => Script { steps: [:stdout(lines + "kim\t1")] }
    :repeats => Script { steps: [:stdout(lines + "kim\t1\nkim\t1\n")] }
    :floods => Script { steps: [:stdout(lines), :stdout("{"x".repeat(1000)}\t1\n")] }
  }
}

// What the model knows of a lender. `lines` is its last good list. `age` is none until it has one,
// and negative if it's from the future. `fell_to` has the number of lines that was reported, if the
// latest run left the lender held back.
data Lender {
  is_fresh: Bool = false,
  lines: List<(Text, Int)> = [],
  age: Int? = none,
  fell_to: Int? = none,
}

// The lender after its converter has run, `nights_on` nights after the latest run.
fn Lender.after(self, plan: Plan, is_accepted: Bool, nights_on: Int) -> Lender {
  lines = plan.lines()
  needs_half_of = if is_accepted { @fell_to else 0 } else { @lines.size }
  is_held_back = plan.fault is none and lines.size < needs_half_of - lines.size
  if plan.fault is none and not is_held_back { return Lender { is_fresh: true, lines, age: 0 } }

  fell_to: Int? = if is_held_back { lines.size } else { none }
  Lender { ..self, is_fresh: false, age: @age.map(age => age + nights_on), fell_to }
}

fn Lender.has_expired(self, night: Night) -> Bool {
  not @is_fresh and @age is some(age) and night.max_stale_nights is some(most) and age > most
}

fn Lender.listing(self, name: Text, night: Night) -> Listing {
  if @is_fresh { return fresh(name, @lines) }
  stale(name, if @has_expired(night) { [] } else { @lines }, @age)
}

// What the report says of a stale lender's list.
fn Lender.list_line(self, night: Night, tonight: Date) -> Text {
  age = @age else return "It has had no good run yet, so it has no items."
  date = tonight.plus_days(-age) else panic("that's a date")
  if age < 0 {
    return "Kept its list of {date}, which is after tonight. Check the clock."
  }

  unit = if age == 1 { "night" } else { "nights" }
  if not @has_expired(night) { return "Kept its list of {date}, {age} {unit} old." }
  "Its list of {date}, {age} {unit} old, has expired, so it has no items."
}

// The options that make a run a rerun. With `names_night`, it gives the latest run's by --night.
data Rerun { only: [Bool; 4], retry: Bool, names_night: Bool }

fn Rerun.named(self, night: Night) -> List<Int> { night.lenders().filter(i => @only[i]) }

// If it names nobody, it takes --retry to make it a rerun.
fn Rerun.retries(self, night: Night) -> Bool { @retry or @named(night).is_empty() }

fn Rerun.options(self, night: Night, latest: Date?) -> Text {
  var options = @named(night).map(i => " --only '{names[i]}'").join("")
  if @retries(night) { options += " --retry" }
  if @names_night and latest is some(date) { options += " --night {date}" }
  options
}

// `latest` is the latest run's night, and `nights_since` is how far the clock has gone past that.
// `entries` has what that run's report said of each lender, apart from the line on its list.
data Model {
  lenders: List<Lender> = List.filled(4, Lender {}),
  entries: List<Text> = List.filled(4, not_run_entry),
  latest: Date? = none,
  nights_since: Int = 0,
}

const not_run_entry = "its converter hasn't been run yet."

// Moves the model's lenders on by one run, and returns those that it chooses. Returns none if the
// run has to be refused.
fn Model.predict(edit self, night: Night, rerun: Rerun?) -> List<Int>? {
  @nights_since += night.nights_passed
  var chosen = night.lenders(), nights_on = @nights_since
  if rerun is some(asked) {
    if asked.names_night { nights_on = 0 }
    if @latest is none or nights_on != 0 { return none }
    retries = asked.retries(night)
    chosen.retain(i => asked.only[i] or night.accepts[i] or (retries and not @lenders[i].is_fresh))
  }

  @nights_since -= nights_on
  for i in chosen {
    @lenders[i] = @lenders[i].after(night.plans[i], night.accepts[i], nights_on)
  }

  if night.absent is some(i) { @lenders[i] = Lender {} }
  chosen
}

// Expects the report's count of the lenders, and a rerun's line on those that it ran.
fn Model.expect_summary(self, report: Str, night: Night, ran_only: List<Int>?) {
  second_line = match ran_only {
    none => ""
    some(chosen) if chosen.is_empty() => "Ran no converters.\n"
    some(chosen) => "Ran only: {chosen.map(i => names[i]).join(", ")}.\n"
  }

  stale_count = night.lenders().count(i => not @lenders[i].is_fresh)
  fresh_count = night.lenders().size - stale_count
  expect report.contains(": {fresh_count} fresh, {stale_count} stale.\n{second_line}")
  expect report.contains("\nRan ") == (ran_only is not none)
}

fn Model.expect_drops(self, report: Str, night: Night) {
  var drops = 0
  for i in night.lenders() {
    lines = @lenders[i].fell_to else continue
    had = @lenders[i].lines.size
    expect report.contains("\n{names[i]}: its converter's line count fell from {had} to {lines}.\n")
    drops += 1
  }

  expect report.count("If the drop is real") == drops
}

// Returns the rest of a lender's line in the report, and the indented lines below it.
fn entry_in(report: Str, name: Str) -> Text {
  (_, some(rest)) = report.cut_text("\n{name}: ") else return ""
  lines = rest.lines()
  indented = lines[1..].find_where(line => not line.starts_with("  ")) else lines.size - 1
  lines[..1 + indented].join("\n")
}

// Expects an entry for each stale lender, which is as before unless the lender was chosen. Keeps
// the new ones for the next run.
fn Model.expect_entries(edit self, report: Str, night: Night, chosen: [Int]) {
  tonight = published_night()
  for i in night.lenders() {
    entry = entry_in(report, names[i])
    expect entry.is_empty() == @lenders[i].is_fresh

    // The line on its list follows tonight's config, even if the lender wasn't chosen.
    list_line = "\n  {@lenders[i].list_line(night, tonight)}"
    expect entry.count(list_line) == if @lenders[i].is_fresh { 0 } else { 1 }
    rest = entry.replace(list_line, "")
    if chosen.has(i) { @entries[i] = rest } else { expect rest == @entries[i] }
  }

  if night.absent is some(i) { @entries[i] = not_run_entry }
}

// Runs the command, and expects it to do as the model predicts.
fn Model.run(edit self, night: Night, rerun: Rerun?) {
  night.set_up()
  command = night.command() + (rerun.map(asked => asked.options(night, @latest)) else "")
  chosen = @predict(night, rerun) else return expect_refusal_about(command, "full run")

  starts = Exec.calls.size
  ended = run_command(command)
  listings = night.lenders().map(i => @lenders[i].listing(names[i], night))
  expect Exec.calls[starts..].map(call => call[0]) == chosen.map(i => program_of(names[i]))
  expect ended.exit_code == if listings.all(lender => lender.is_fresh) { 0 } else { 1 }
  expect_published(listings, night.threshold)
  @expect_summary(ended.stdout, night, ran_only: if rerun is none { none } else { chosen })
  @expect_drops(ended.stdout, night)
  @expect_entries(ended.stdout, night, chosen)
  @latest = published_night()
}

// A night on which every converter prints this many lines.
fn night_of_lines(lines: Int, is_accepted: Bool, nights_passed: NightsPassed) -> Night {
  var copies: [Few?; 4] = [none; 4]
  for t in 0..lines { copies[t] = 1 }
  Night {
    nights_passed,
    threshold: 1,
    max_running: 4,
    max_stale_nights: none,
    first: 0,
    absent: none,
    plans: [Plan { copies, fault: none }; 4],
    accepts: [is_accepted; 4],
  }
}

test "any week of nights matches the model" (week: Week) {
  with_gather(() => {
    var model = Model {}
    for night in week { model.run(night, none) }
  })
}

// Drawn weeks seldom have a drop that is followed by a worse one, so this tries them all.
test "any two drops in a row match the model" {
  (first, second) = (each(0..=2), each(0..=2))
  (is_first_accepted, nights_passed, is_rerun) = (each(false, true), each(0, 1), each(false, true))
  with_gather(() => {
    var model = Model {}
    model.run(night_of_lines(4, false, 0), none)
    model.run(night_of_lines(first, is_first_accepted, 1), none)
    rerun = Rerun { only: [false; 4], retry: true, names_night: true }
    model.run(night_of_lines(second, true, nights_passed), if is_rerun { rerun } else { none })
  })
}

type Reruns = List<(Night, Rerun)> where it.size <= 4

test "any reruns before and after two nights match the model" (
  early: (Night, Rerun)?,
  nights: [(Night, Reruns); 2],
) {
  with_gather(() => {
    var model = Model {}
    if early is some((night, rerun)) { model.run(night, rerun) }
    for (first, later) in nights {
      model.run(first, none)
      for (night, rerun) in later { model.run(night, rerun) }
    }
  })
}
