#!/bin/sh
# Runs README.md's first example and its tests in a user's project, where the package has no grants.
# The example has to print just what README.md shows.
# A restricted folder stands in for `stet add`, which takes minutes.
set -eu

package=$PWD
project=$(mktemp -d)
trap 'rm -rf "$project"' EXIT

examples() {
  awk -v heading="$1" -v language="${2:-}" -f "$package/test/examples.awk" "$package/README.md" |
    sed 's#acme/nat#nat#'
}

mkdir -p "$project/src" "$project/nat/internal" "$project/nat/table"
cp nat.stet nat.fakes "$project/nat"
cp internal/*.stet "$project/nat/internal"
cp table/*.stet "$project/nat/table"
printf '%s\nfolder nat restricted\n' "$(cat package.stet)" >"$project/package.stet"

cd "$project"
examples '## Using it' >src/main.stet
examples '## Testing your daemon' >src/main.tests
stet test --thorough
examples '## Using it' text >expected.txt
stet run src/main.stet >printed.txt
diff expected.txt printed.txt
