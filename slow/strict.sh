#!/bin/sh
# Adds the package to a user's project that allows only explicit panics, and proves that project.
# Run it from the package's top. It takes about two minutes, since `stet add` proves the package.
set -eu

package=$PWD
project=$(mktemp -d)
trap 'rm -rf "$project"' EXIT
cd "$project"
mkdir src
cp "$package/package.stet" .
{
  printf 'must only panic explicitly\n\n'
  awk -v heading='## Using it' -f "$package/test/examples.awk" "$package/README.md"
} >src/main.stet

stet add "$package" acme/nat
stet prove

# No call may leave its caller a guard, whatever it's given. `stet prove` tries every pub function.
cat >src/main.stet <<'END'
must only panic explicitly

import addr { Addr }
import acme/nat { Config, Entry, Flow, Offer, Protocol, Table }

pub fn start(config: Config, entries: [Entry]) -> Table {
  if entries.is_empty() { Table.new(config) } else { Table.resume(config, entries) }
}

pub fn ask(edit table: Table, flow: Flow) -> Offer { table.offer(flow) }

pub fn holds(table: Table, offer: Offer) -> Bool { table.has_offer(offer) }

pub fn confirm(edit table: Table, take offer: Offer) { table.confirm(take offer) }

pub fn abandon(edit table: Table, take offer: Offer) { table.abandon(take offer) }

pub fn serve(edit table: Table, flow: Flow, protocol: Protocol, port: u16) {
  _ = (table.outer_port(flow), table.inner_flow(protocol, port))
  _ = table.refresh(flow)
  _ = table.refresh_inbound(protocol, port)
  _ = table.close(flow)
  _ = table.expire()
}

pub fn manage(edit table: Table, host: Addr, protocol: Protocol, limit: u16) {
  _ = (table.config.timeout(protocol), table.config.limit(protocol))
  table.set_limit(host, protocol, limit)
  table.clear_limit(host, protocol)
  _ = table.usage(host, protocol).count()
  _ = table.hosts(protocol)
}

fn main() {}
END
stet prove
