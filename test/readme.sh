#!/bin/sh
# Runs the example in README.md in a new project, and checks that it prints what README.md shows.
set -eu
package=$(pwd)
folder=$(mktemp -d)
trap 'rm -rf "$folder"' EXIT

block() { sed -n "/^\`\`\`$1\$/,/^\`\`\`\$/p" "$package/README.md" | sed '1d;$d'; }

stet new "$folder/example" tool empty
cd "$folder/example"
block stet > src/main.stet
stet add "$package" local/gatekeeper
stet run src/main.stet > printed
block text | diff - printed
