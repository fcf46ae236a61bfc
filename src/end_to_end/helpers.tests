// What the tests of the whole command share. They run the real main on a simulated machine, with
// scripted converters.
import exec { Script }
import json
import time { Date }
import server/scenarios { CommandResult, move_clock, read_file, run_command, write_file }
import ../main

with scenarios

pub const two_lenders = `
  {
    "easy_to_borrow_copies": 3, "timeout_seconds": 60, "max_output_bytes": 1000,
    "lenders": {"ash": {"command": ["ash"]}, "birch": {"command": ["birch", "--all"]}}
  }
  `

// Runs a scene that begins at 23:00 UTC on 7 January 2027.
pub fn with_gather(scene: fn()) { with_gather_under([], scene) }

pub fn with_gather_under(environment: [Str], scene: fn()) {
  scenarios.run(
    main.main,
    autostart: false,
    settings: environment,
    files: [("network/lenders.json", two_lenders)],
    () => {
      move_clock(Moment.from_seconds(1_799_362_800) - Clock.now())
      prints("ash", "emma\t1\ndune\t2\n")
      prints("birch", "dune\t1\n")
      scene()
    },
  )
}

// Writes a config in which each lender's program has the lender's name.
pub fn configure(lender_names: [Text], max_stale_nights: Str? = none) {
  expiry = max_stale_nights.map(value => "\"max_stale_nights\": {value}, ") else ""
  entries = lender_names.map(name => "\"{name}\": \{\"command\": [\"{name}\"]}")
  write_file(
    "network/lenders.json",
    `{"easy_to_borrow_copies": 2, "timeout_seconds": 5, "max_output_bytes": 10000, `
      + expiry
      + `"lenders": {`
      + entries.join(", ")
      + "}}",
  )
}

pub fn prints(lender: Str, output: Str, code: Int = 0) {
  Exec.register(lender, Script { steps: [:stdout(output)], code })
}

pub fn published() -> Text {
  read_file("network/out/availability.json") else panic("nothing was published")
}

// Expects a run to exit with 1, and to print exactly these lines.
pub fn expect_stale_report(arguments: Str, report: Str) {
  expect run_command(arguments) == CommandResult { exit_code: 1, stdout: "{report}\n" }
}

// Expects a run to stop with this message, having started nothing and changed neither file.
pub fn expect_refusal(arguments: Str, message: Str) {
  files: List<Text> = ["network/out/last-good.json", "network/out/availability.json"]
  before = files.map(file => read_file(file))
  starts = Exec.calls.size
  expect run_command(arguments) == CommandResult { exit_code: 2, stderr: "gather: {message}\n" }
  expect Exec.calls.size == starts and files.map(file => read_file(file)) == before
}

pub const titles: List<Text> = ["dune", "emma", `"Dune"`, `\u0064une\`]

// A lender's last good list. `age` is none until it has one, and negative if it's from the future.
// `fell_to` has the lines that were reported, if the latest run left the lender held back.
pub data Modeled {
  is_fresh: Bool = false,
  copies: [Int; 4] = [0; 4],
  lines: Int = 0,
  age: Int? = none,
  fell_to: Int? = none,
}

pub fn Modeled.status(self) -> Str {
  if @is_fresh { "fresh" } else { "stale" }
}

// `model` has each lender's name and list, in the config's order.
pub fn expect_published(model: [(Text, Modeled)], threshold: Int) {
  file = json.parse(published())
  tonight = Date.parse(file.at("night").text()) else panic("the night is a date")
  expect file.at("easy_to_borrow_copies").int() == threshold
  expect file.at("lenders").entries().count() == model.size
  for (name, lender) in model {
    entry = file.at("lenders").at(name)
    last_good_night = lender.age.map(age => "{tonight.plus_days(-age) else panic("that's a date")}")
    expect entry.at("status").text() == lender.status()
    expect entry.at("last_good_night").opt_text() == last_good_night
    expect entry.at("age_nights").opt_int()
      == if lender.age is some(age) and age < 0 { none } else { lender.age }
  }

  var items = 0
  for t, title in titles {
    offers = model
      .filter(((_, lender)) => lender.copies[t] > 0)
      .map(((name, lender)) => "{name} {lender.copies[t]} {lender.status()}")
    if offers.is_empty() { continue }
    items += 1
    item = file.at("items").at(title)
    fresh_copies = model.sum(((_, lender)) => if lender.is_fresh { lender.copies[t] } else { 0 })
    expect item.at("copies").int() == model.sum(((_, lender)) => lender.copies[t])
    expect item.at("fresh_copies").int() == fresh_copies
    expect item.at("easy_to_borrow").bool() == (fresh_copies >= threshold)
    expect offers == item.at("lenders")
      .items()
      .map(
        offer => "{offer.at("lender").text()} {offer.at("copies").int()} {offer.at("status").text()}"
      )
  }

  expect file.at("items").entries().count() == items
}
