#!/bin/sh
# Releases small programs that rely on what README.md says is proved. Run it from the package's top.
# Each one proves the package's claims again, so this takes a few minutes.
set -eu

. test/shared/callers.sh

mender="import grid/routemix { Collector, Scheme }

$mend

fn main() {
  var collector = Collector.new(Scheme { field_bits: 8, identity_bits: 16 }, max_known_routes: 4)
  _ = collector.add_route([10, 20])
  mend(edit collector, 10, 11)
}"

strict='must not panic

'

failed=
release strict_example "$strict$(readme_example 1)" || failed="$failed strict_example"
release mend "$mender" || failed="$failed mend"
release strict_mend "$strict$mender" || failed="$failed strict_mend"

if [ -n "$failed" ]; then
  echo "These couldn't be released:$failed" >&2
  exit 1
fi
