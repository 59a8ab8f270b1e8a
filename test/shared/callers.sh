# What the scripts that try the package from another program share. They source this from the
# package's top.

package=$PWD
work=$(mktemp -d)
trap 'rm -rf "$work"' EXIT

# Makes a program called $1 from the source in $2, and goes to its folder. It's a project of its
# own, which adds the package as README.md says.
new_caller() {
  stet new "$work/$1" tool empty >/dev/null &&
    cd "$work/$1" &&
    stet add "$package" grid/routemix >/dev/null &&
    printf '%s\n' "$2" >src/main.stet
}

# Releases such a program by itself, with nothing from the proofs of any other.
release() (
  new_caller "$1" "$2" && stet release --fresh
)

# Prints the example in README.md that's number $1, counting from 1.
readme_example() {
  awk -v wanted="$1" '/^```/ { inside = /stet/ && ++count == wanted; next } inside' "$package/README.md"
}

# A function whose claim rests on the claims of replace_identity.
mend='pub fn mend(edit collector: Collector, failed: u64, spare: u64) {
  claim if succeeds and failed != spare {
    every route in collector.known_routes() { not route.identities.has(failed) }
  }

  _ = collector.replace_identity(failed, spare)
}'
