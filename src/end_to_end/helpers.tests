// What the tests of the whole command share. They run the real main on a simulated machine, with
// scripted converters.
import exec { Script }
import json
import time { Date }
import server/scenarios { CommandResult, move_clock, read_file, run_command, write_file }
import ../main

with scenarios

// Runs a scene that begins at 23:00 UTC on 7 January 2027, with two healthy lenders.
pub fn with_gather(scene: fn()) { with_gather_under([], scene) }

pub fn with_gather_under(environment: [Str], scene: fn()) {
  scenarios.run(main.main, autostart: false, settings: environment, () => {
    move_clock(Moment.from_seconds(1_799_362_800) - Clock.now())
    configure(["ash", "birch"])
    prints("ash", "emma\t1\ndune\t2\n")
    prints("birch", "dune\t1\n")
    scene()
  })
}

// Writes a config with these lenders. `max_stale_nights` is JSON, so that it can be a wrong value.
pub fn configure(
  lenders: [Text],
  threshold: Int = 3,
  timeout_seconds: Int = 60,
  max_running: Int? = none,
  max_stale_nights: Text? = none,
  folder: Str = "network",
  command: fn(Str) -> List<Text> = usual_command,
) {
  entries = lenders.map(name => "{json.quote(name)}: \{\"command\": {json.encode(command(name))}}")
  var members: List<Text> = [
    "\"easy_to_borrow_copies\": {threshold}",
    "\"timeout_seconds\": {timeout_seconds}",
    "\"max_output_bytes\": 1000",
    "\"lenders\": \{{entries.join(", ")}}",
  ]
  if max_running is some(most) { members.push("\"max_running\": {most}") }
  if max_stale_nights is some(most) { members.push("\"max_stale_nights\": {most}") }
  write_file("{folder}/lenders.json", "\{{members.join(", ")}}")
}

// A lender's program has the lender's name.
pub fn usual_command(lender: Str) -> List<Text> { [lender, "{lender}.mrc"] }

pub fn prints(lender: Str, output: Str, code: Int = 0) {
  Exec.register(lender, Script { steps: [:stdout(output)], code })
}

pub fn published() -> Text {
  read_file("network/out/availability.json") else panic("nothing was published")
}

// Expects a run to exit with 1, and to print exactly these lines.
pub fn expect_stale_report(arguments: Str, report: Str) {
  expect run_command(arguments) == CommandResult { exit_code: 1, stdout: "{report}\n" }
}

// Expects a run to stop with just this message, having started nothing and changed neither file.
pub fn expect_refusal(arguments: Str, message: Str) {
  expect refusal_of(arguments) == "gather: {message}\n"
}

// The same, where only some words of the message matter, as when a library wrote the rest.
pub fn expect_refusal_about(arguments: Str, words: Str) {
  expect refusal_of(arguments).contains(words)
}

fn refusal_of(arguments: Str) -> Text {
  files: List<Text> = ["network/out/last-good.json", "network/out/availability.json"]
  before = files.map(file => read_file(file))
  starts = Exec.calls.size
  ended = run_command(arguments)
  expect ended == CommandResult { exit_code: 2, stderr: ended.stderr }
  expect Exec.calls.size == starts and files.map(file => read_file(file)) == before
  ended.stderr
}

// What the availability file should say of a lender. `age` is none if it has no list, and negative
// if that's from the future. `copies` has what is shown of each title.
pub data Listing { name: Text, is_fresh: Bool, age: Int?, copies: Map<Text, Int> }

pub fn fresh(name: Text, copies: [(Text, Int)]) -> Listing {
  Listing { name, is_fresh: true, age: 0, copies: Map.of_pairs(copies) }
}

pub fn stale(name: Text, copies: [(Text, Int)], age: Int?) -> Listing {
  Listing { name, is_fresh: false, age, copies: Map.of_pairs(copies) }
}

fn Listing.status(self) -> Str {
  if @is_fresh { "fresh" } else { "stale" }
}

fn Listing.copies_of(self, title: Text) -> Int { @copies.get(title) else 0 }

pub fn published_night() -> Date {
  Date.parse(json.parse(published()).at("night").text()) else panic("the night is a date")
}

// Expects the file to have just these lenders, and just their items. They are in the config's
// order.
pub fn expect_published(listings: [Listing], threshold: Int) {
  file = json.parse(published())
  tonight = published_night()
  expect file.at("easy_to_borrow_copies").int() == threshold
  expect file.at("lenders").entries().count() == listings.size
  for lender in listings {
    entry = file.at("lenders").at(lender.name)
    last_good_night = lender.age.map(age => "{tonight.plus_days(-age) else panic("that's a date")}")
    expect entry.at("status").text() == lender.status()
    expect entry.at("last_good_night").opt_text() == last_good_night
    expect entry.at("age_nights").opt_int()
      == if lender.age is some(age) and age < 0 { none } else { lender.age }
  }

  titles = Set.of(
    listings.flat_map(lender => lender.copies.keys().filter(title => lender.copies[title] > 0))
  )
  expect file.at("items").entries().count() == titles.size
  for title in titles {
    item = file.at("items").at(title)
    holders = listings.filter(lender => lender.copies_of(title) > 0)
    fresh_copies = holders.filter(lender => lender.is_fresh).sum(lender => lender.copies_of(title))
    expect item.at("copies").int() == holders.sum(lender => lender.copies_of(title))
    expect item.at("fresh_copies").int() == fresh_copies
    expect item.at("easy_to_borrow").bool() == (fresh_copies >= threshold)

    offers = item.at("lenders")
      .items()
      .map(
        offer => "{offer.at("lender").text()} {offer.at("copies").int()} {offer.at("status").text()}"
      )
    expect offers
      == holders.map(lender => "{lender.name} {lender.copies_of(title)} {lender.status()}")
  }
}
