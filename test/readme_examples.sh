#!/bin/sh
# Runs each example in README.md as its own program, and expects what its comment says it prints.
set -eu

. test/shared/callers.sh

for number in $(seq "$(grep -c '^```stet' README.md)"); do
  example=$(readme_example "$number")
  expected=$(printf '%s\n' "$example" | sed -n 's|^ *// This prints "\(.*\)"\.$|\1|p')
  printed=$(new_caller "example_$number" "$example" && stet run src/main.stet)
  if [ -z "$expected" ] || [ "$printed" != "$expected" ]; then
    echo "Example $number printed \"$printed\", and not \"$expected\"." >&2
    exit 1
  fi
done
