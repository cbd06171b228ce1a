#!/bin/sh
# Runs README.md's example in a new program, and compares what it prints with what README.md shows.
# With nothing cached, adding the package can take a minute.
set -eu

package=$(pwd)
folder=$(mktemp -d)
trap 'rm -rf "$folder"' EXIT

block() { sed -n "/^\`\`\`$1\$/,/^\`\`\`\$/p" "$package/README.md" | sed '1d;$d'; }

cd "$folder"
stet new user tool empty > /dev/null
cd user
stet add "$package" phone/haptics > /dev/null 2>&1
block stet > src/main.stet
stet run src/main.stet > ../printed
block text | diff - ../printed
