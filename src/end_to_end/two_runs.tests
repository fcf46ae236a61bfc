// Two runs that use the same folder at once.
import exec { Script }
import file_details
import io
import server/scenarios { check_concurrent, run_command, start_command }
import ./helpers { expect_refusal, prints, with_gather }

with scenarios

test "a second gather gives way to one that is running" {
  with_gather(() => {
    Exec.register("birch", Script { steps: [:sleep(30s)] })
    first = start_command("network")
    expect first.wait_for_exit(1s) is none
    expect_refusal("network", "another gather is using network/out")
    expect first.wait_for_exit(1m) == 0 and Exec.calls.size == 2
  })
}

test "two gathers at once act as if one ran after the other" {
  with_gather(() => check_concurrent("network", "network", busy: ["another gather"]))
}

test "two reruns at once act as if one ran after the other" {
  with_gather(() => {
    _ = run_command("network")
    prints("ash", "dune\t5\n")
    prints("birch", "", code: 1)
    check_concurrent("network --only ash", each("network --only birch", "network"), busy: [
      "another gather",
    ])
  })
}

test "a run needs to write only in out/, and still keeps a second run out" {
  with_gather(() => {
    io.make_folders("network/out")
    file_details.chmod("network", 0o555)
    Exec.register("birch", Script { steps: [:sleep(30s)] })
    first = start_command("network")
    expect first.wait_for_exit(1s) is none
    expect_refusal("network", "another gather is using network/out")
    expect first.wait_for_exit(1m) == 0 and first.stderr().is_empty()
    expect io.list_names("network") == ["lenders.json", "out"]
  })
}
