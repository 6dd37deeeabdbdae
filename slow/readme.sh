#!/bin/sh
# Adds the package to a new project, as a user would, and runs README.md's example there. Run it
# from the project's top. It takes minutes unless Stet has already checked this code.
set -eu

package=$PWD
work=$(mktemp -d)
trap 'rm -rf "$work"' EXIT

block() { sed -n "/^\`\`\`$1\$/,/^\`\`\`\$/p" "$package/README.md" | sed '1d;$d'; }

stet new "$work/app" tool empty
cd "$work/app"
stet add "$package" geometry/convex
block stet > src/main.stet
stet run src/main.stet > "$work/printed"
block text | diff - "$work/printed"
