#!/bin/sh
# Tests the output and exit codes of the built program, $PROGRAM. It runs in an empty folder.
set -eu

# Runs a command, saves what it prints in the files out and err, and checks its exit code.
expect_exit() {
  expected_code=$1
  shift
  code=0
  "$@" > out 2> err || code=$?
  if [ "$code" != "$expected_code" ]; then
    echo "$*: expected exit code $expected_code, but got $code: $(cat err)"
    exit 1
  fi
}

expect_text() {
  grep -qF -- "$2" "$1" || { echo "expected '$2' in $1, but got: $(cat "$1")"; exit 1; }
}

examples=$(dirname "$0")/../examples

expect_exit 1 "$PROGRAM" "$examples/midrand.json"
diff "$examples/midrand.out" out

# Prints the README's code block of this language and number.
readme_block() {
  awk -v fence="\`\`\`$1" -v wanted="$2" '
    $0 == "```" { is_inside = 0 }
    is_inside { print }
    $0 == fence && ++count == wanted { is_inside = 1 }
  ' "$examples/../README.md"
}

readme_block text 1 | diff "$examples/midrand.out" -
readme_block text 3 | diff "$examples/orders.out" -

readme_block json 1 > site.json
expect_exit 1 "$PROGRAM" site.json
readme_block text 2 | diff - out

expect_exit 1 "$PROGRAM" --json < "$examples/midrand.json"
expect_text out '"grade": "platinum"'

expect_exit 1 "$PROGRAM" --orders "$examples/orders.json" "$examples/midrand.json"
diff "$examples/orders.out" out

to_full_device() {
  "$@" > /dev/full
}

expect_exit 3 to_full_device "$PROGRAM" "$examples/midrand.json"
expect_text err 'the output is incomplete'

expect_exit 3 to_full_device "$PROGRAM" --orders "$examples/orders.json" "$examples/midrand.json"
expect_text err 'the output is incomplete'

expect_exit 2 "$PROGRAM" missing
expect_text err 'no such file or folder'

expect_exit 0 "$PROGRAM" --help
expect_text out usage
