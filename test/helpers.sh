# What the scripts here share. Each of them reads this file, which isn't run by itself.

# Runs a command, and sets `code` to its exit code. What it prints goes to `report` and `errors`.
capture() {
  code=0
  "$@" > report 2> errors || code=$?
}

# Expects this exit code of the command that was last captured.
expect_code() {
  [ "$code" = "$1" ] || { echo "expected exit code $1, but got $code: $(cat report errors)"; exit 1; }
}

# Expects the built program to exit with this code, given the rest of the arguments.
expect_exit() {
  expected_code=$1
  shift
  capture "$PROGRAM" "$@"
  expect_code "$expected_code"
}

# Expects the command that was last captured to have printed exactly these lines.
expect_printed() {
  printed=$(cat report errors)
  [ "$printed" = "$1" ] || { printf 'expected:\n%s\nbut got:\n%s\n' "$1" "$printed"; exit 1; }
}
