#!/bin/sh
# Checks that README.md's example prints what it says. It runs inside this project, where the
# package is imported as `axes`. slow/readme.sh runs it unchanged, from a separate project.
set -e

mkdir -p tmp
work=$(mktemp -d tmp/readme_XXXXXX)
trap 'rm -rf "$work"' EXIT
block() { sed -n "/^\`\`\`$1\$/,/^\`\`\`\$/p" README.md | sed '1d;$d'; }

block stet | sed 's|^import local/axes$|import axes|' > "$work/main.stet"
stet run "$work/main.stet" > "$work/printed"
block text | diff - "$work/printed"
