# Makes standard input the main program of a new project that imports this package, releases it,
# and expects it to print $1. A caller's release proves the package's guards again, for its own types
# and without proofs/found, so it can fail though the package's own proof passes.
set -eu

package=$PWD
work=$(mktemp -d)
trap 'rm -rf "$work"' EXIT
cat > "$work/main.stet"

cd "$work"
stet new caller tool empty
cd caller
stet add "$package" local/repeating
mv ../main.stet src/main.stet
stet release

out/main > ../printed
printf '%s\n' "$1" | diff - ../printed
