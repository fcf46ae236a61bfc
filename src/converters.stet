// Runs the lenders' converters side by side, as timed child processes.
//
// Output is only collected here. Parsing a long list in this loop, or waiting for anything else,
// would leave the converters blocked on their pipes while their time ran out.
import children { Children }
import exec
import system
import tasks
import ./config { Config }
import ./lenders { Outcome, Problem }
import ./terminal_codes { Filter }

// How long a process has before it is killed, once its converter has exited or been sent SIGTERM.
const grace = 2s

// How long `exec.start` waits before it gives up.
const start_time_limit = 30s

// How much is quoted of the end of a converter's standard error.
const quoted_bytes = 300

// A cut can leave three bytes of a character, which then fall outside what is quoted.
const error_tail_bytes = quoted_bytes + 3

// What came of the converters that were run, by the lender's name. `last_errors` has the last line
// that each wrote to standard error, even one that succeeded.
pub data Results { outcomes: Map<Text, Outcome> = Map(), last_errors: Map<Text, Text> = Map() }

// What a running converter has written. `output` is none once it has written too much.
type Capture {
  time_limit: Duration,
  output: List<u8>? = some([]),
  error_filter: Filter = Filter.new(),
  error_tail: List<u8> = [],
}

fn Capture.add_output(edit self, bytes: [u8], max_bytes: Int) {
  // Output is kept whole up to the limit. Past that, none of it is, so it's never just cut short.
  claim if old @output is some(had) and had.size + bytes.size <= max_bytes {
    @output is some(kept) and kept == had + bytes
  } else {
    @output is none
  }

  edit output = @output else return
  if bytes.size > max_bytes - output.size { @output = none } else { output.extend(bytes) }
}

fn Capture.add_error(edit self, bytes: [u8]) {
  // Blank space at the end is cut separately, so that it can't push out the last words.
  all = concat([@error_tail, @error_filter.add(bytes)])
  end = all.trim_end().size
  @error_tail =
    concat([all[..end].last_items(error_tail_bytes), all[end..].last_items(error_tail_bytes)])
}

fn Capture.last_error(self) -> Text {
  tail = concat([@error_tail, @error_filter.unfinished]).trim_end().utf8_lossy()
  quoted = tail.last_bytes(quoted_bytes)
  (quoted.cut_last('\n').1 else quoted).trim()
}

fn Capture.finish(take self, ending: exec.RunResult) -> Outcome {
  // Output is passed on only if the converter exited with 0, and all that it wrote was read.
  claim (result is :printed(_))
    == (ending.status is :exited(0) and ending.complete and old @output is not none)
  claim if result is :printed(output) { old @output == output }

  output = take @output else return :failed(:too_much_output)
  problem: Problem = match ending.status {
    :exited(0) if ending.complete => return :printed(output)
    :exited(0) => :left_running
    :exited(code) => :exit_code(code)
    :killed(signal) => :killed(signal)
    :timed_out => :timed_out(@time_limit)
    :not_runnable => :not_started("it isn't a program")
    :failed(reason) => :not_started("{reason}")
    :needs_terminal => :needs_terminal
    :too_large | :canceled => panic("a converter is only stopped early for writing too much")
  }

  :failed(problem)
}

// Returns true if the system had no file descriptor or no process to spare. A start that timed out
// is also "busy", but waiting for room wouldn't help it.
fn had_no_room(started: exec.StartResult, elapsed: Duration) -> Bool {
  started is :failed(:too_many) or (started is :failed(:busy) and elapsed < start_time_limit)
}

type Pool {
  max_output_bytes: Int,
  processes: Children<Text> = Children<Text>.new(max_queued_bytes: 0),
  captures: Map<Text, Capture> = Map(),
  ended: Results = Results {},
}

fn Pool.spawn(edit self, command: [Text], folder: Path) -> exec.StartResult {
  // With a tree, nothing that a script started can outlive it.
  options = exec.Start { output: :pipe, error: :pipe, group: :tree(grace), folder }
  loop {
    running = @captures.size
    began = Clock.monotonic()

    // A start can be slow, as from a stalled network share, so the others are served until it ends.
    (_, started) = tasks.race(
      () => while not tasks.is_canceled() { @advance() },
      () => exec.start(exec.any_program(command[0], command[1..]), options),
    )

    // If the others take up all of the room, it's tried again once one of them has ended.
    if running == 0 or not had_no_room(started, Clock.monotonic() - began) { return started }
    @wait_until_fewer_than(running)
  }
}

fn Pool.start(edit self, name: Text, command: [Text], time_limit: Duration, folder: Path) {
  started = @spawn(command, folder)
  if not @processes.add(name, started, time_limit, exec.StopOptions { grace }) {
    panic("each lender is started once")
  }

  @captures[name] = Capture { time_limit }
}

fn Pool.wait_until_fewer_than(edit self, running: Int) {
  while @captures.size >= running { @advance() }
}

// Waits until a converter writes or ends, or the task is canceled.
fn Pool.advance(edit self) {
  @processes.wait()
  while @processes.next() is some(event) {
    match event {
      :output(name, bytes) => {
        @captures[name].add_output(bytes, @max_output_bytes)
        if @captures[name].output is none { @processes.stop(name) }
      }
      :error(name, bytes) => @captures[name].add_error(bytes)
      :writable(_) => panic("no converter is sent input")
      :exited(name, ending) => {
        capture = @captures.swap_remove(name) else panic("a converter ends once")
        @ended.last_errors[name] = capture.last_error()
        @ended.outcomes[name] = capture.finish(ending)
      }
    }
  }
}

// Runs each chosen lender's converter in `folder`. The outcomes are in the config's order.
pub fn run_all(setup: Config, chosen: Set<Text>, folder: Path) -> Results {
  claim result.outcomes.keys() == setup.lenders.keys().filter(name => chosen.has(name))
  claim every name, _ in setup.lenders { result.outcomes.has(name) == chosen.has(name) }

  // Only a chosen lender's converter is ever started.
  claim never uses exec.start except [Pool.start]
  claim before Pool.start(_, name, command, _, _) {
    chosen.has(name) and setup.lenders.get(name) is some(converter) and command == converter.command
  }

  names = setup.lenders.keys().filter(name => chosen.has(name))
  var pool = Pool { max_output_bytes: setup.max_output_bytes }
  for name in names {
    converter = setup.lenders[name]
    pool.wait_until_fewer_than(setup.max_running)
    pool.start(name, converter.command, setup.time_limit(converter), folder)
  }

  while not pool.captures.is_empty() { pool.advance() }

  var outcomes = Map<Text, Outcome>()
  for at, name in names {
    invariant outcomes.keys() == names[..at]

    outcomes[name] = pool.ended.outcomes.swap_remove(name) else panic("every converter has ended")
  }

  Results { outcomes, last_errors: pool.ended.last_errors }
}
