#!/bin/sh
# Adds the package to a new program, which mustn't be warned of a loop or a guard. With nothing
# cached, that can take a minute.
set -eu

package=$(pwd)
folder=$(mktemp -d)
trap 'rm -rf "$folder"' EXIT

cd "$folder"
stet new user tool empty > /dev/null
cd user
stet add "$package" phone/haptics > ../printed 2>&1
cat ../printed
! grep -E 'may not terminate|guard' ../printed
