#!/bin/sh
# Adds the library to another project, as a user would, and calls it from there. It runs in an empty
# folder.
set -eu

project=$(cd "$(dirname "$0")/.." && pwd)

stet new caller tool empty > /dev/null
cd caller
stet add "$project" dc/rackgrade

cat > src/main.stet <<'END'
import io
import json
import dc/rackgrade { Site, grade_racks }

fn main() {
  verdicts = grade_racks(Site.from_json(io.read_stdin()))
  Console.print(json.pretty(json.encode(verdicts)))
}
END

# A caller gets the same verdicts as the command.
stet build src/main.stet --dev -o tmp/grade
tmp/grade < "$project/examples/midrand.json" > verdicts
"$PROGRAM" --json "$project/examples/midrand.json" | diff - verdicts

cat > src/main.stet <<'END'
import io
import json
import dc/rackgrade { Order, Site, answer_orders }

const site: [u8] = embed "site.json"

fn main() {
  orders = Order.list_from_json(io.read_stdin())
  decisions = answer_orders(Site.from_json(site), orders)
  Console.print(json.pretty(json.encode(decisions)))
}
END

# And the same answers to orders.
cp "$project/examples/midrand.json" src/site.json
stet build src/main.stet --dev -o tmp/answer
tmp/answer < "$project/examples/orders.json" > decisions
"$PROGRAM" --json --orders "$project/examples/orders.json" src/site.json | diff - decisions

# The README's example works as it's printed, and prints what its comment says.
sed -n '/^```stet$/,/^```$/p' "$project/README.md" | grep -v '^```' > src/main.stet
stet build src/main.stet --dev -o tmp/example
tmp/example > printed
sed -n 's|.*  // ||p' src/main.stet | diff - printed
