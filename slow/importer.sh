#!/bin/sh
# A program that adds the package can prove that its own calls of it end, and don't panic. It goes
# over the package's proofs again by stricter rules, so `stet prove` here doesn't show that.
# Run it from the package's folder. It takes about two minutes the first time.
set -eu

package=$PWD
folder=$(mktemp -d)
trap 'rm -rf "$folder"' EXIT

stet new "$folder/importer" tool empty >/dev/null
cd "$folder/importer"
rm -f src/main.tests
stet add "$package" local/tabletrace
cat >src/main.stet <<'END'
must only panic explicitly

import local/tabletrace { Field, Input, Network, Row, Table }

fn longest_loop(network: Network, start: Str) -> Int? {
  claim terminates
  claim never panics

  loops = network.trace(start).loops()
  loops.map(flow => network.run(start, flow.inputs.example()).path.size).max()
}

fn bypass_count(older: Network, newer: Network, start: Str) -> Int {
  claim terminates
  claim never panics

  older.compare(newer, start).newly_bypassing(start).size
}

fn usual_examples(network: Network, start: Str, usual: Input) -> List<Input> {
  claim terminates
  claim never panics

  network.trace(start).flows.map(flow => flow.inputs.example_near(usual))
}

fn main() {
  again = Table { name: "again", rows: [Row { then: :forward("again") }] }
  network = Network([Field.number("n", 0, 9)], [again])
  if longest_loop(network, "again") is some(hops) { Console.print("{hops}") }
  Console.print("{bypass_count(network, network, "again")}")
  Console.print("{usual_examples(network, "again", Map.of_pairs([("n", :number(5))]))}")
}
END

stet prove --thorough
