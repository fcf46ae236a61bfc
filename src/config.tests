const example = `
  {
    "easy_to_borrow_copies": 3, "timeout_seconds": 60, "max_output_bytes": 1000, "max_running": 2,
    "lenders": {
      "ash": {"command": ["./ash"]},
      "birch": {"command": ["birch", "export.xml"], "timeout_seconds": 1.5}
    }
  }
  `

test "a lender's own time limit replaces the common one" {
  config = json.decode_strict<Config>(example)
  expect config.time_limit(config.lenders["ash"]) == 60s
  expect config.time_limit(config.lenders["birch"]) == 1.5s
}

test "settings that make no sense are refused" {
  (good, bad) = each(
    (": 3,", ": 0,"),
    (": 60,", ": 0,"),
    (": 1000,", ": 0,"),
    (": 2,", ": 0,"),
    ("1.5", "-1"),
    (`["./ash"]`, "[]"),
    (`"ash":`, `" ":`),
    (`"ash":`, `"a\nsh":`),
    (`"ash":`, `"birch":`),
  )
  expect json.decode_strict<Config>(example.replace(good, bad)) fails json.Error { .. }
}

test "a config with no lenders is refused, since it would forget every list" {
  empty = example.cut_text(`"lenders"`).0 + `"lenders": {}}`
  expect json.decode_strict<Config>(empty) fails json.Error { .. }
}
