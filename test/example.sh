#!/bin/sh
# Runs README.md's example in a new project, as a user would, and checks the output beneath it.
set -eu

package=$PWD
work=$(mktemp -d)
trap 'rm -rf "$work"' EXIT

# Prints the lines of README.md that are fenced as this language.
block() { sed -n "/^\`\`\`$1\$/,/^\`\`\`\$/p" "$package/README.md" | sed '1d;$d'; }

stet new "$work/app" tool empty
cd "$work/app"
stet add "$package" local/deltabase
block stet > src/main.stet
stet run > "$work/printed"
block text | diff - "$work/printed"
