// The staff's report: a summary, and then what went wrong for each stale lender.
import printf
import time { Date }
import ./feed { Malformed }
import ./lenders { GoodList, Problem, Standings }
import ./nights { MaxAge }

fn describe_problem(problem: Problem) -> Text {
  match problem {
    :not_started(reason) => "its converter couldn't be started: {reason}"
    :exit_code(code) => "its converter exited with code {code}"
    :killed(signal) => "its converter was killed by signal {signal}"
    :timed_out(limit) => "its converter timed out after {limit}"
    :too_much_output => "its converter printed more than max_output_bytes"
    :needs_terminal => "its converter tried to use the terminal"
    :left_running => "its converter left a process running, so its output may be incomplete"
    :malformed(Malformed { line_number, flaw }) =>
      "its converter printed malformed output: line {line_number} {flaw.message}"
    :collapsed(had_lines, lines) => "its converter's line count fell from {had_lines} to {lines}"
    :not_run => "its converter hasn't been run yet"
  }
}

fn describe_fallback(kept: GoodList?, tonight: Date, max_age: MaxAge?) -> Text {
  list = kept else return "It has had no good run yet, so it has no items."
  age = nights.age(list.night, tonight)
    else return "Kept its list of {list.night}, which is after tonight. Check the clock."
  dated = "{list.night}, {age.with_noun("night", "nights")} old"
  if nights.has_expired(list.night, tonight, max_age) {
    "Its list of {dated}, has expired, so it has no items."
  } else {
    "Kept its list of {dated}."
  }
}

// `ran_only` has the lenders that a rerun chose, and is none for a full run.
pub fn write(
  standings: Standings,
  quotes: Map<Text, Text>,
  tonight: Date,
  max_age: MaxAge?,
  ran_only: List<Text>? = none,
) -> Text {
  fresh = standings.count((_, standing) => standing is :fresh(_))
  var report = "Night of {tonight}: {fresh} fresh, {standings.size - fresh} stale.\n"
  if ran_only is some(names) {
    report.add(
      if names.is_empty() { "Ran no converters.\n" } else { "Ran only: {names.join(", ")}.\n" }
    )
  }

  for name, standing in standings {
    :stale(problem, kept) = standing else continue
    report.add("{name}: {describe_problem(problem)}.\n")
    if quotes.get(name) is some(line) and not line.is_empty() {
      report.add("  It said: {printf.replace_control_chars(line)}\n")
    }

    report.add("  {describe_fallback(kept, tonight, max_age)}\n")
    if problem is :collapsed(_, _) {
      report.add("  If the drop is real, run again with --retry --accept and this lender's name.\n")
    }
  }

  report
}
