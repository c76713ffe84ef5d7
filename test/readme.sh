#!/bin/sh
# Adds the package to a new project, as a user would, and runs each of README.md's examples there.
# Some mistakes, such as an import from the project's root, only show from outside.
set -eu

package=$PWD
project=$(mktemp -d)
trap 'rm -rf "$project"' EXIT

stet new "$project" tool empty
cd "$project"
stet add "$package" control/effort

run_example() {
  awk -v wanted="$1" '/^```/ { inside = ($0 == "```stet" && ++count == wanted); next } inside' \
    "$package/README.md" > src/main.stet
  stet run
}

for example in $(seq "$(grep -c '^```stet$' "$package/README.md")"); do
  run_example "$example"
done > printed.txt

diff - printed.txt <<'END'
[0, 0.8, 0]
The office gets 30 too much.
[0.05, 0.75]
[0.1, 0.7]
[0.15, 0.65]
[0.2, 0.6]
[0.25, 0.55]
[0.3, 0.5]
[0.35, 0.45]
[0.4, 0.4]
[0.4, 0.4]
[0.4, 0.4]
[0.8, 0.2, 0.2]
[0.4, 0.4, 0.4]
END
