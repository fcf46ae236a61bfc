// Which night it is, and how old a list is.
import json
import server/scenarios { move_clock, run_command }
import ./helpers { expect_refusal_about, prints, published, with_gather, with_gather_under }

with scenarios

test "a failing lender's list ages, even over nights with no run" {
  with_gather(() => {
    _ = run_command("network")
    prints("birch", "dune\t9\n", code: 1)
    for (wait, age) in [(2h, 0), (22h, 1), (72h, 4)] {
      move_clock(wait)
      expect run_command("network").exit_code == 1
      expect published().contains(
        `"birch": {"status":"stale","last_good_night":"2027-01-07","age_nights":` + "{age}}"
      )
      expect published().contains(`"dune": {"copies":3,"fresh_copies":2,"easy_to_borrow":false`)
    }
  })
}

test "the night changes at noon in the local time zone" {
  // Each has the wait from 23:00 UTC to the next local noon, and the night that ends then.
  (time_zone, until_noon, night, next_night) = each(
    ("UTC", 13h, "2027-01-07", "2027-01-08"),
    ("EST5EDT,M3.2.0,M11.1.0", 18h, "2027-01-07", "2027-01-08"),
    ("<+0545>-5:45", 7h + 15m, "2027-01-07", "2027-01-08"),
    ("<+14>-14", 23h, "2027-01-08", "2027-01-09"),
    ("<-12>12", 1h, "2027-01-06", "2027-01-07"),
  )
  with_gather_under(["TZ={time_zone}"], () => {
    expect run_command("network").stdout == "Night of {night}: 2 fresh, 0 stale.\n"
    prints("birch", "", code: 1)
    for (wait, tonight, age) in [(until_noon - 1m, night, 0), (1m, next_night, 1)] {
      move_clock(wait)
      expect run_command("network").stdout.starts_with("Night of {tonight}: 1 fresh, 1 stale.")
      file = json.parse(published())
      expect file.at("night").text() == tonight
      expect file.at("lenders").at("birch").at("last_good_night").text() == night
      expect file.at("lenders").at("birch").at("age_nights").int() == age
    }
  })
}

test "an unknown time zone runs nothing, and isn't taken as UTC" {
  with_gather_under(["TZ=Nowhere/Land"], () => expect_refusal_about("network", "no such time zone"))
}

test "a named night is tonight, whatever the clock and the time zone say" {
  with_gather_under([each("TZ=UTC", "TZ=Nowhere/Land")], () => {
    expect run_command("network --night 2028-02-28").stdout
      == "Night of 2028-02-28: 2 fresh, 0 stale.\n"
    prints("birch", "", code: 1)
    (night, age, words) = each(
      ("2028-02-28", "0", "0 nights old."),
      ("2028-02-29", "1", "1 night old."),
      ("9999-12-31", "2911654", "2,911,654 nights old."),
      ("2028-02-27", "null", "which is after tonight. Check the clock."),
      ("0000-01-01", "null", "which is after tonight. Check the clock."),
    )
    report = run_command("network --night {night}").stdout
    expect report.starts_with("Night of {night}: 1 fresh, 1 stale.\n")
    expect report.ends_with("Kept its list of 2028-02-28, {words}\n")
    expect json.parse(published()).at("night").text() == night
    expect published().contains(`"last_good_night":"2028-02-28","age_nights":` + "{age}}")

    // Ash was fresh, so its list was saved under that night.
    prints("ash", "", code: 1)
    expect run_command("network --night {night}").stdout.contains(
      "ash: its converter exited with code 1.\n  Kept its list of {night}, 0 nights old.\n"
    )
  })
}

test "a night that isn't a real date as YYYY-MM-DD runs nothing" {
  night = each(
    "2027-02-29",
    "2027-13-01",
    "2027-01-00",
    "2027-1-7",
    "20270107",
    "07-01-2027",
    "+027-01-07",
    "12027-01-07",
    "2027-01-07T12:00:00Z",
    " 2027-01-07",
    "2027-01-07 ",
    "tonight",
    "",
  )
  with_gather(() => {
    expect_refusal_about("network --night '{night}'" + each("", " --night 2027-01-07"), "--night")
  })
}
