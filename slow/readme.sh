#!/bin/sh
# Adds the package to a new project, and checks that README.md's example prints what it says. A
# separate project sees less of the package than the demo does. Run it from the package's top.
# It takes over a minute unless the package's proofs are cached.
set -e

package=$PWD
work=$(mktemp -d)
trap 'rm -rf "$work"' EXIT
block() { sed -n "/^\`\`\`$1\$/,/^\`\`\`\$/p" "$package/README.md" | sed '1d;$d'; }

cd "$work"
stet new user tool empty > /dev/null
cd user
stet add "$package" local/axes > /dev/null
block stet > src/main.stet
stet run src/main.stet > printed
block text | diff - printed
