#!/bin/sh
# Runs the built program, $PROGRAM, in zones that it has to read from the machine's own zone files.
set -eu

if [ ! -f /usr/share/zoneinfo/Pacific/Kiritimati ]; then
  echo "this machine has no zone files" > "$SKIP_FILE"
  exit 0
fi

mkdir network
cat > network/lenders.json <<'END'
{
  "easy_to_borrow_copies": 1, "timeout_seconds": 60, "max_output_bytes": 1000,
  "lenders": {"ash": {"command": ["true"]}}
}
END

# These are 25 hours apart, so they are never on the same night. Neither changes its clocks.
for TZ in Pacific/Kiritimati Pacific/Pago_Pago; do
  export TZ
  before=$(date -d '12 hours ago' +%F)
  "$PROGRAM" network > report
  after=$(date -d '12 hours ago' +%F)  # This differs only if noon has just passed.
  grep -qF -e "\"night\": \"$before\"" -e "\"night\": \"$after\"" network/out/availability.json || {
    echo "expected the night of $before in $TZ, but got: $(cat report)"
    exit 1
  }
done
