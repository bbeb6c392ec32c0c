# Makes a new program from the src/main.stet on standard input, adds the package to it, releases it,
# and checks that it prints the first argument. Run it from the package's folder.
set -eu

expected=$1
main=$(cat)
package=$PWD
program=$(mktemp -d)
trap 'rm -rf "$program"' EXIT
cd "$program"

stet new . tool empty
stet add "$package" logs/untangle > added
printf '%s\n' "$main" > src/main.stet

stet release
out/main > printed
printf '%s\n' "$expected" | diff - printed
