#!/bin/sh
# Runs README.md's example in a new project, as a user would, and compares what it prints.
set -eu
package=$PWD
work=$(mktemp -d)
trap 'rm -rf "$work"' EXIT

# Prints README.md's block of code in the given language.
block() { sed -n "/^\`\`\`$1\$/,/^\`\`\`\$/p" "$package/README.md" | sed '1d;$d'; }

cd "$work"
stet new user tool empty
cd user
stet add "$package" local/feedmerge
block stet > src/main.stet
stet run > "$work/printed"
block text | diff - "$work/printed"
