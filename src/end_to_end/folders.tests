// Runs whose folder, out/ or saved lists are lost or replaced.
import exec { Script }
import file_details
import io
import sim
import server/scenarios { CommandResult, run_command, start_command }
import ./helpers {
  configure, expect_published, expect_refusal, fresh, prints, published, stale, with_gather,
}

with scenarios

// This is more than a run makes.
const most_file_operations = 64

// Runs the next night, and calls `meddle` just before one of its file operations, trying each in
// turn. `meddle` is told whether the converters have started, which is also returned.
fn run_with_meddling(meddle: concurrent fn(Bool)) -> (CommandResult, Bool)? {
  operation = each(1..=most_file_operations)
  starts = Exec.calls.size
  (ended, was_late) = sim.pause_at_file_operation(
    operation,
    1m,
    () => run_command("network --night 2027-01-08"),
    _ => {
      has_started = Exec.calls.size > starts
      meddle(has_started)
      has_started
    },
  )

  if operation == most_file_operations { expect was_late is none }
  (ended, try was_late)
}

// What may become of out/ during a run, short of its getting other lists.
type Loss = removed | moved | made_anew | made_a_file | made_a_dangling_link

fn Loss.happen(self) {
  if self is :moved {
    io.rename("network/out", "network/old")
  } else {
    io.remove_tree("network/out")
  }

  match self {
    :removed | :moved => {}
    :made_anew => io.make_folders("network/out")
    :made_a_file => io.save("network/out", "scratch")
    :made_a_dangling_link => file_details.make_symlink("nowhere", "network/out")
  }
}

// How the folder "other", or its out/, may take the place of the network's.
table Swap      | path: Str {
  folder_moved  | "network"
  folder_linked | "network"
  out_moved     | "network/out"
  out_linked    | "network/out"
}

fn Swap.happen(self) {
  if self is :folder_moved | :folder_linked {
    io.rename("network", "old")
  } else {
    io.rename("network/out", "network/old")
  }

  match self {
    :folder_moved => io.rename("other", "network")
    :folder_linked => file_details.make_symlink("other", "network")
    :out_moved => io.rename("other/out", "network/out")
    :out_linked => file_details.make_symlink("../other/out", "network/out")
  }
}

fn Swap.refusal(self) -> Text {
  "gather: \"{@path}\" was replaced during the run, so nothing was written there\n"
}

fn files_in_out(folder: Path) -> List<Text> {
  io.list_names("{folder}/out").map(name => io.read_text("{folder}/out/{name}"))
}

test "whenever out/ is lost once the converters have started, the run ends as it would have" {
  loss = each(Loss.all)
  with_gather(() => {
    _ = run_command("network")
    prints("ash", "emma\t7\ndune\t8\n")
    prints("birch", "", code: 3)
    (ended, _) = run_with_meddling(has_started => if has_started { loss.happen() }) else return

    birch =
      "birch: its converter exited with code 3.\n  Kept its list of 2027-01-07, 1 night old.\n"
    expect ended
      == CommandResult { exit_code: 1, stdout: "Night of 2027-01-08: 1 fresh, 1 stale.\n{birch}" }
    lists = [fresh("ash", [("dune", 8), ("emma", 7)]), stale("birch", [("dune", 1)], age: 1)]
    expect_published(lists, threshold: 3)

    // Both lists were saved, too.
    expect run_command("network --night 2027-01-08 --only birch").exit_code == 1
    expect_published(lists, threshold: 3)
  })
}

test "whatever has become of out/, a second gather gives way to one that is running" {
  loss = each(Loss.all)
  with_gather(() => {
    Exec.register("birch", Script { steps: [:sleep(30s)] })
    first = start_command("network")
    expect first.wait_for_exit(1s) is none
    loss.happen()
    expect_refusal("network --night 2027-01-08", "another gather is using network/out")
    expect first.wait_for_exit(1m) == 0 and published().contains(`"night": "2027-01-07"`)
  })
}

test "a converter that only touches, spoils or removes the saved lists costs nobody theirs" {
  with_gather(() => {
    _ = run_command("network")
    path: Path = "network/out/last-good.json"
    Exec.register("birch", Script { steps: [:sleep(30s)], code: 3 })
    process = start_command("network")
    expect process.wait_for_exit(1s) is none
    if each(io.read_text(path), "junk", none) is some(text) {
      io.save(path, text)
    } else {
      io.remove(path)
    }

    expect process.wait_for_exit(1m) == 1
    expect run_command("network --only ash").stdout
      .ends_with("Kept its list of 2027-01-07, 0 nights old.\n")
  })
}

test "whenever the folder or out/ is replaced, a run overwrites no list that it didn't read" {
  swap = each(Swap.all)
  with_gather(() => {
    _ = run_command("network")
    configure(["zed", "birch"], folder: "other")
    prints("zed", "ulysses\t1\n")
    prints("birch", "kim\t9\n")
    _ = run_command("other")
    others = files_in_out("other")

    prints("birch", "", code: 3)
    (ended, was_late) = run_with_meddling(_ => swap.happen()) else return

    if was_late or ended.exit_code != 1 {
      expect ended == CommandResult { exit_code: 2, stderr: swap.refusal() }
      expect files_in_out("network") == others
    } else {
      // It came so early that the run began from the other's lists, and from its config if it
      // could.
      file = io.read_text("network/out/availability.json")
      expect file.contains(`"kim": {"copies":9,`)
      expect file.contains("ulysses") == (swap.path == "network")
    }
  })
}

test "a run doesn't take an out/ that another is about to write for the first time" {
  swap = each(Swap.folder_linked, Swap.out_linked)
  with_gather(() => {
    configure(["zed", "birch"], folder: "other")
    Exec.register("ash", Script { steps: [:sleep(10s)] })
    Exec.register("zed", Script { steps: [:sleep(30s)] })
    first = start_command("network")
    second = start_command("other")
    expect first.wait_for_exit(1s) is none
    swap.happen()
    expect first.wait_for_exit(15s) == 2 and first.stderr() == swap.refusal()
    expect files_in_out("other").is_empty() and second.wait_for_exit(1m) == 0
  })
}
