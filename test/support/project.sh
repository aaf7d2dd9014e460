# The scripts that play a user source this. It moves them into a new project that has added the package.
set -eu

package=$PWD
programs=$package/test/programs
project=$(mktemp -d)
trap 'rm -rf "$project"' EXIT
cd "$project"

stet new . tool empty
stet add "$package" local/cycles
rm -f src/*.tests test/*

# Prints the block of Stet in README.md that declares a type or a function. There has to be just one.
example() {
  awk -v name="$1" '
    /^```/ { if (declares) { printf "%s", block; found++ }; inside = /stet/; block = ""; declares = 0; next }
    inside { block = block $0 "\n"; if ($0 ~ "^(pub )?(data|fn) " name "[ (]") declares = 1 }
    END { if (found != 1) { print "README.md has " found + 0 " examples of " name > "/dev/stderr"; exit 1 } }
  ' "$package/README.md"
}

example_without_main() {
  block=$(example "$1")
  printf '%s\n' "$block" | sed '/^fn main/,$d'
}
