import exec { FakeExec, FakeStreams, Script, Scripts }
import ./config { Converter }

with Exec, Scripts = FakeExec.new(), Net = FakeStreams.new()

// Each lender's program has the lender's name.
fn run_lenders(names: [Text], max_running: u8 = 8) -> Results {
  converters = Map.of(names, name => (name, Converter { command: [name], timeout_seconds: none }))
  setup = Config {
    easy_to_borrow_copies: 1,
    timeout_seconds: 60s,
    max_output_bytes: 8,
    max_running,
    lenders: converters,
  }

  run_all(setup, Set.of(names), ".")
}

fn printed(text: Str) -> Outcome { :printed(copy text.bytes) }

test "converters that write in turns keep their own output, in the config's order" {
  Exec.register("ash", Script { steps: [:stdout("a\t"), :sleep(9s), :stdout("1\nc\t3\n")] })
  Exec.register("birch", Script { steps: [:stdout("b"), :sleep(1s), :stdout("\t2\n")] })
  outcomes = run_lenders(["ash", "birch"]).outcomes
  expect outcomes.keys() == ["ash", "birch"]
  expect outcomes.values() == [printed("a\t1\nc\t3\n"), printed("b\t2\n")]
}

test "a converter that goes wrong has no output, and doesn't hurt the next" (is_alone: Bool) {
  (script, problem) = each(
    (Script { steps: [:stdout("a\t1\n")], code: 3 }, Problem.exit_code(3)),
    (Script { steps: [:stdout("a\t1\n"), :sleep(61s)] }, Problem.timed_out(60s)),
    (Script { steps: [:sleep(24h)], ignores_signals: true }, Problem.timed_out(60s)),
    (Script { steps: [:stdout("a\t1\n"), :stdout("b\t22\n")] }, Problem.too_much_output),
    (Script { steps: [:stdout("a\t1\nb\t22\n"), :sleep(24h)] }, Problem.too_much_output),
    (Script { runnable: false }, Problem.not_started("it isn't a program")),
  )
  Exec.register("ash", script)
  Exec.register("birch", Script { steps: [:sleep(59s), :stdout("b\t2\n")] })
  began = Clock.monotonic()
  outcomes = run_lenders(["ash", "birch"], if is_alone { 1 } else { 2 }).outcomes
  expect outcomes.values() == [:failed(problem), printed("b\t2\n")]
  expect Clock.monotonic() - began < 122s
}

test "a converter that writes too much is stopped even if it ignores SIGTERM and writes on" {
  var steps = List<exec.ScriptStep>()
  for _ in 0..50 { steps.extend([:stdout("aaaaaaaaa"), :sleep(1s)]) }
  Exec.register("ash", Script { steps, ignores_signals: true })
  began = Clock.monotonic()
  expect run_lenders(["ash"]).outcomes["ash"] == :failed(:too_much_output)
  expect Clock.monotonic() - began < 3s
}

test "a missing program is that lender's problem" {
  expect run_lenders(["ash"]).outcomes["ash"] == :failed(:not_started("no such file or folder"))
}

test "only max_running converters run at once, and each has its full time" {
  (max_running, rounds) = each((u8(1), 4), (u8(2), 2), (u8(3), 2), (u8(4), 1))
  names: List<Text> = ["a", "b", "c", "d"]
  for name in names { Exec.register(name, Script { steps: [:sleep(50s)] }) }
  began = Clock.monotonic()
  expect run_lenders(names, max_running).outcomes.all((_, outcome) => outcome == printed(""))
  expect (Clock.monotonic() - began).seconds() == 50 * rounds
}

test "the last line of standard error is kept, however much there is" {
  noise = "warning\n".repeat(20_000)
  Exec.register("ash", Script { steps: [:stderr(noise), :stderr("no ex"), :stderr("port\r\n\n")] })
  results = run_lenders(["ash"])
  expect results.last_errors["ash"] == "no export" and results.outcomes["ash"] == printed("")
}

test "a converter that is slow to start doesn't use up another's time" {
  // Ash needs 50 of its 60 seconds, and can't go on until its output is read.
  Exec.register("ash", Script {
    steps: [:stderr("x".repeat(200_000)), :sleep(50s), :stdout("a\t1\n")],
  })

  Exec.register("birch", Script { steps: [:stdout("b\t2\n")] })
  results = simulate(replay: "slow(Exec.spawn, 2, 20s)", () => run_lenders(["ash", "birch"]))
  expect results.outcomes.values() == [printed("a\t1\n"), printed("b\t2\n")]
}

fn last_error_after(pieces: [Text]) -> Text {
  Exec.register("ash", Script { steps: pieces.map(piece => exec.ScriptStep.stderr(piece)) })
  run_lenders(["ash"]).last_errors["ash"]
}

test "the last line of standard error isn't pushed out by blank ones" {
  expect last_error_after(["no export\n", "\n".repeat(400)]) == "no export"
}

test "a long last line of standard error is cut between characters" {
  expect last_error_after(["é".repeat(200) + "\n"]) == "é".repeat(150)
}

table Filler | text: Str {
  letter     | "a"
  accent     | "é"
  emoji      | "📚"
  space      | " "
  blank_line | "\r\n"
}

test "however standard error arrives, the end of its last line is kept" (runs: List<(Filler, u8)>) {
  pieces = runs.map(((filler, count)) => filler.text.repeat(Int(count) * 2 + 1))
  whole = pieces.join("")
  written = whole.lines().filter(line => not line.is_blank())
  expect last_error_after(pieces) == (written.last() else "").trim().last_bytes(300).trim()
}

// Terminal codes, their parts, and what may be taken for them.
table Fragment      | text: Str {
  code              | "\u{1b}[1;31m"
  escape            | "\u{1b}"
  opening           | "\u{1b}["
  bracket           | "["
  digit             | "0"
  semicolon         | ";"
  nearly_all_digits | "123456789012345678901234567890123456789012345678901234567890123"
  letter            | "K"
  question_mark     | "?"
  tilde             | "~"
  accent            | "é"
  line_ending       | "\n"
}

// What is left of a text without its codes, worked out from all of it at once.
fn without_codes(text: Str) -> Text {
  parts = text.split('\u{1b}').list()
  var kept = copy parts[0]
  for part in parts[1..] {
    end = part.bytes.find_where(byte => byte.is_letter()) else 0
    is_code = part.starts_with("[")
      and 1 <= end <= 65
      and part.bytes[1..end].all(byte => byte.is_digit() or byte == ';')
    if is_code { kept.add(part[end + 1..]) } else { kept.add("\u{1b}{part}") }
  }

  kept
}

// Expects the same quote however standard error is cut up.
fn expect_quote_without_codes(whole: Str) {
  written = without_codes(whole)
  last_line = written.lines().last_where(line => not line.is_blank()) else ""
  for piece_size in [1, 2, 7, 4096] {
    var capture = Capture { time_limit: 60s }
    for piece in whole.bytes.chunks(piece_size) { capture.add_error(piece) }
    expect capture.last_error() == last_line.trim().last_bytes(300).trim()
  }
}

test "terminal codes, and nothing else, are left out of the quote" (
  fragments: List<(Fragment, Bool)>,
) {
  set_time_limit(120s)
  expect_quote_without_codes(
    fragments
      .map(((fragment, is_run)) => fragment.text.repeat(if is_run { 64 } else { 1 }))
      .join("")
  )
}

test "a code has up to 64 digits and semicolons, and one that isn't finished is kept" {
  middle = each("0", ";").repeat(each(0, 63, 64, 65))
  ending = each("m", "Z", "", "~", "é", "\n", "\u{1b}[0mm")
  expect_quote_without_codes("said \u{1b}[{middle}{ending}")
}

// The rest of this file checks that what becomes of a converter depends on nothing but itself.

type MaxRunning = u8 where 1 <= it <= 4

// How long a start is held up. The system gives up on one after 30 seconds.
table Stall | time: Duration {
  brief     | 1s
  long      | 25s
  endless   | 1h
}

// How long a converter works before it prints. Its limit is 60 seconds.
table Work      | time: Duration {
  quick         | 1s
  just_in_time  | 55s
  just_too_slow | 65s
}

// A noisy converter first fills its pipe, so it can't go on unless that is read.
data Plan { stall: Stall, is_noisy: Bool, work: Work, code: u8 }

fn Plan.script(self, name: Str) -> Script {
  noise = "x".repeat(if @is_noisy { 70_000 } else { 0 })
  Script {
    steps: [:stderr("{noise}\nI am {name}\n"), :sleep(@work.time), :stdout("{name}\t1\n")],
    code: @code,
  }
}

fn Plan.outcome_alone(self, name: Str) -> Outcome {
  if @stall is :endless { return :failed(:not_started("it's busy")) }
  if @work is :just_too_slow { return :failed(:timed_out(60s)) }
  if @code != 0 { return :failed(:exit_code(@code)) }
  printed("{name}\t1\n")
}

test "each converter ends as it would alone" (plans: [Plan; 4], max_running: MaxRunning) {
  names: List<Text> = ["a", "b", "c", "d"]
  for i, name in names { Exec.register(name, plans[i].script(name)) }
  stalls = List.filled_by(4, i => "slow(Exec.spawn, {i + 1}, {plans[i].stall.time.seconds()}s)")
  results = simulate(replay: stalls.join(", "), () => run_lenders(names, max_running))
  for i, name in names {
    expect results.outcomes[name] == plans[i].outcome_alone(name)
    expect results.last_errors[name] == if plans[i].stall is :endless { "" } else { "I am {name}" }
  }
}

// What the system can run short of, and the error that a start then gets.
table Shortage | error: Str | message: Str {
  descriptors  | "too_many" | "too many files are open"
  processes    | "busy"     | "it's busy"
}

fn Shortage.at_start(self, number: Int) -> Text { "error(Exec.spawn, {number}, failed({@error}))" }

test "a converter that has no room to start waits for another to end" (drawn: [Plan; 4]) {
  names: List<Text> = ["a", "b", "c", "d"]
  plans = drawn.map(plan => Plan { ..plan, stall: :brief })
  for i, name in names { Exec.register(name, plans[i].script(name)) }
  shortage = each(Shortage.all).at_start(each(2..=4))
  results = simulate(replay: shortage, () => run_lenders(names))
  for i, name in names {
    expect results.outcomes[name] == plans[i].outcome_alone(name)
  }

  expect Exec.calls == [["a"], ["b"], ["c"], ["d"]]
}

test "a converter waits for room only while there is another to wait for" {
  shortage = each(Shortage.all)
  (refusals, expected) =
    each((2, printed("c\t1\n")), (3, Outcome.failed(:not_started(shortage.message))))
  Exec.register("a", Script { steps: [:sleep(10s)] })
  Exec.register("b", Script { steps: [:sleep(20s)] })
  Exec.register("c", Script { steps: [:stdout("c\t1\n")] })
  shortages = List.filled_by(refusals, i => shortage.at_start(3 + i))
  results = simulate(replay: shortages.join(", "), () => run_lenders(["a", "b", "c"]))
  expect results.outcomes.values() == [printed(""), printed(""), expected]
}
