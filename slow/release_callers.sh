#!/bin/sh
# Releases small programs that rely on what README.md says is proved. Run it from the package's top.
# Each one proves the package's claims again, so this takes a few minutes.
set -eu

package=$PWD
work=$(mktemp -d)
trap 'rm -rf "$work"' EXIT
failed=

# Makes a program of its own from the source in $2, which adds the package as README.md says.
release() (
  stet new "$work/$1" tool empty >/dev/null
  cd "$work/$1"
  stet add "$package" grid/routemix >/dev/null
  printf '%s\n' "$2" >src/main.stet
  stet release --fresh
)

first_example=$(awk '/^```stet/ { inside = 1; next } /^```/ { exit } inside' README.md)

mend='import grid/routemix { Collector, Scheme }

pub fn mend(edit collector: Collector, failed: u64, spare: u64) {
  claim if succeeds and failed != spare {
    every route in collector.known_routes() { not route.identities.has(failed) }
  }

  _ = collector.replace_identity(failed, spare)
}

fn main() {
  var collector = Collector.new(Scheme { field_bits: 8, identity_bits: 16 }, max_known_routes: 4)
  _ = collector.add_route([10, 20])
  mend(edit collector, 10, 11)
}'

strict='must not panic

'

release strict_example "$strict$first_example" || failed="$failed strict_example"
release mend "$mend" || failed="$failed mend"
release strict_mend "$strict$mend" || failed="$failed strict_mend"

if [ -n "$failed" ]; then
  echo "These couldn't be released:$failed" >&2
  exit 1
fi
