#!/bin/sh
# Checks that the compiler refuses each misuse that could leak a port or hand one out twice.
set -eu

mkdir -p tmp
file=tmp/misuse.stet
trap 'rm -f "$file"' EXIT

# Checks a user's function whose body is given.
check() {
  cat >"$file" <<END
import nat

pub fn handle(edit table: nat.Table, flow: nat.Flow) {
  $1
}
END
  stet check "$file" 2>&1
}

# Takes the error that's expected, and a function's body.
refuses() {
  if report=$(check "$2") || ! echo "$report" | grep -q "error: $1"; then
    printf 'expected "%s" from: %s\n%s\n' "$1" "$2" "$report"
    exit 1
  fi
}

check 'offer = table.offer(flow); table.confirm(take offer)'

refuses not-finished 'offer = table.offer(flow); if offer.outer_port > 9 { table.abandon(take offer) }'
refuses use-after-move 'offer = table.offer(flow); table.abandon(take offer); table.confirm(take offer)'
refuses private-field 'table.abandon(nat.Offer { flow, outer_port: 9 })'
refuses private-field 'var offer = table.offer(flow); offer.outer_port = 9; table.abandon(take offer)'
refuses 'unmet-trait: .*unique' 'var twin = copy table; _ = twin.refresh(flow)'
