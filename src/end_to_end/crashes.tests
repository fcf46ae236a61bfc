// Runs that are killed, or whose files can't be written.
import io
import server/scenarios { CommandResult, move_clock, power_loss, read_file, run_command }
import ./helpers { configure, expect_published, fresh, prints, published, stale, with_gather }

with scenarios

test "lists that can't be published for a bad file are still saved, for a rerun to publish" {
  with_gather(() => {
    io.make_folders("network/out/availability.json")
    ended = run_command("network")
    expect ended.exit_code == 2 and ended.stderr.contains("availability.json")
    io.remove("network/out/availability.json")
    expect run_command("network --retry")
      == CommandResult { stdout: "Night of 2027-01-07: 2 fresh, 0 stale.\nRan no converters.\n" }
  })
}

// check_all_or_nothing doesn't fit here, since a converter that is killed rightly gives a third
// state, in which its lender is stale.
test "whatever fails or is killed, the file is whole and no good list is lost" {
  with_gather(() => {
    _ = run_command("network")
    yesterdays_file = published()
    move_clock(24h)
    prints("ash", "emma\t7\ndune\t8\n")
    ended = simulate(() => run_command("network"))
    power_loss()
    if ended.exit_code is 0 | 1 { expect published() != yesterdays_file }

    is_fresh = published().contains(`"copies":8`)
    if published() != yesterdays_file {
      ash = if is_fresh {
        fresh("ash", [("dune", 8), ("emma", 7)])
      } else {
        stale("ash", [("dune", 2), ("emma", 1)], age: 1)
      }

      birch = if published().contains(`"birch": {"status":"fresh"`) {
        fresh("birch", [("dune", 1)])
      } else {
        stale("birch", [("dune", 1)], age: 1)
      }

      expect_published([ash, birch], threshold: 3)
    }

    // The new list may have been saved without being published, but not the other way round.
    move_clock(24h)
    prints("ash", "", code: 1)
    expect run_command("network").exit_code == 1
    ash = if is_fresh or published().contains(`"copies":8`) {
      stale("ash", [("dune", 8), ("emma", 7)], age: 1)
    } else {
      stale("ash", [("dune", 2), ("emma", 1)], age: 2)
    }

    birch = fresh("birch", [("dune", 1)])
    expect_published([ash, birch], threshold: 3)
  })
}

test "whatever fails or is killed, a rerun publishes one run's lists with that run's statuses" {
  with_gather(() => {
    // Cedar is stale throughout, and is there for the last rerun to choose.
    prints("cedar", "", code: 1)
    configure(["ash", "cedar", "birch"])
    _ = run_command("network")
    move_clock(24h)
    prints("ash", "", code: 4)
    _ = run_command("network")
    old_file = published()
    old_lists = read_file("network/out/last-good.json")

    // Ash and birch change places, in a rerun, a second full run or the next night's.
    prints("ash", "emma\t7\ndune\t8\n")
    prints("birch", "", code: 4)
    (options, night, nights_on) =
      each(("--retry --only birch", "2027-01-08", 0), ("", "2027-01-08", 0), ("", "2027-01-09", 1))
    ended = simulate(() => run_command("network --night {night} {options}"))
    power_loss()
    left = published()
    is_saved = read_file("network/out/last-good.json") != old_lists
    if ended.exit_code is 0 | 1 { expect left != old_file }
    if left != old_file { expect is_saved }

    rerun = run_command("network --only cedar --night {night}")
    expect rerun.exit_code == if is_saved or nights_on == 0 { 1 } else { 2 }
    if not is_saved {
      expect published() == old_file
      return
    }

    // The faults may have spoiled ash's converter too, but then it isn't for the earlier reason.
    expect not rerun.stdout.contains("ash: its converter exited with code 4")
    ash = if rerun.stdout.contains("\nash: ") {
      stale("ash", [("dune", 2), ("emma", 1)], age: 1 + nights_on)
    } else {
      fresh("ash", [("dune", 8), ("emma", 7)])
    }

    birch = stale("birch", [("dune", 1)], age: nights_on)
    expect_published([ash, stale("cedar", [], age: none), birch], threshold: 3)
    if left != old_file { expect published() == left }
  })
}
