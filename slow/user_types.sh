#!/bin/sh
# A user's release proves this package's claims again, for the user's own types. A proof that only
# just passes for Int and Text can fail there, so this releases a program for each of a few others.
# Run it from the project's top after changing a proof. It takes a few minutes.
set -eu
package=$PWD
work=$(mktemp -d)
trap 'rm -rf "$work"' EXIT

# The arguments are the ids' type, an id, the values' type and a value.
release_with() {
  echo "Merger<$1, $3>"
  cd "$work"
  rm -rf user
  stet new user tool empty
  cd user
  stet add "$package" local/feedmerge
  cat > src/main.stet <<END
import local/feedmerge { Limits, Merger, Options }

pub data Reading { name: Text, level: F64 }

fn main() {
  var merger = Merger<$1, $3>.new()
  merger.join($2, Options { pause_above: 1 })
  merger.set_limits(Limits { max_wait: 0s, max_held: 1 })
  for n in 0..3 { _ = merger.push($2, Moment.from_seconds(n), $4) }
  merger.declare($2, Moment.from_seconds(1))
  merger.tick(Clock.monotonic())
  Console.print("{merger.is_paused($2)} {merger.status($2) is none}")
  merger.leave($2)
  while merger.next() is some(item) { Console.print("{item.time} {merger.forced()}") }
}
END
  stet check --fix
  stet release
}

release_with '(Text, Int)' '("a", 1)' Reading 'Reading { name: "x", level: 1.5 }'
release_with Text '"a"' 'List<u8>' '[1, 2]'
release_with u8 1 F64 1.5
release_with Int 1 Reading 'Reading { name: "x", level: 1.5 }'
