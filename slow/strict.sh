#!/bin/sh
# Adds the package to a user's project that allows only explicit panics, and proves that project.
# Run it from the package's top. It takes about two minutes, since `stet add` proves the package.
set -eu

package=$PWD
project=$(mktemp -d)
trap 'rm -rf "$project"' EXIT
cd "$project"
mkdir src
cp "$package/package.stet" .
{
  printf 'must only panic explicitly\n\n'
  awk -v heading='## Using it' -f "$package/test/examples.awk" "$package/README.md"
} >src/main.stet

stet add "$package" acme/nat
stet prove
