#!/bin/sh
# Checks sets of about 200 claims in which "the pin", "the nut" and "the cap" each mean a different
# part on different chains. The time mustn't grow with the number of ways to combine those parts.
set -eu
. "$(dirname "$0")/helpers.sh"

# Prints 66 claims for each kind of part, and then two that say $2. With "sound" for $1, each chain
# has one part of each kind, and with "tangled", any number.
claims() {
  echo '1. A tool.'
  n=1
  parents='claim 1'
  [ "$1" = sound ] || parents='any preceding claim'
  for kind in pin nut cap; do
    for _ in $(seq 66); do
      n=$((n + 1))
      echo "$n. The tool of $parents, further comprising a p$n $kind having a mass of 1 to 9 g."
    done
    [ "$1" = tangled ] || parents="any one of claims $((n - 65)) to $n"
  done
  echo "200. The tool of $parents, wherein $2."
  echo "201. The tool of claim 200, wherein $2."
}

expect_findings() {
  claims "$1" "$2" > in
  check_claims 1 20
  expect_summary "201 claims, $3"
}

# On sound chains, the last claim is a repeat. On tangled ones, each reference in the last two is
# both missing and ambiguous.
try() {
  expect_findings sound "$1" '1 finding'
  expect_text out 'claim 201: redundant'
  expect_findings tangled "$1" "$2 findings"
}

try 'the mass of the pin is 2 g' 4
try 'the pin is made of tin' 4
try 'the pin is coupled to the nut' 8
try 'the pin is between the nut and the cap' 12

# Here each of the parts is also named in full, so the chains that have them can't be merged.
{
  echo '1. A tool.'
  for n in $(seq 2 3 197); do
    echo "$n. The tool of any preceding claim, comprising a p$n pin."
    echo "$((n + 1)). The tool of any preceding claim, comprising a p$n nut."
    echo "$((n + 2)). The tool of any preceding claim, comprising a p$n cap,"
    echo "    wherein the p$n pin is between the p$n nut and the p$n cap."
  done
  echo '200. A tool comprising a pin between a nut and a cap.'
  echo '201. The tool of any preceding claim, wherein the pin is between the nut and the cap.'
} > in
check_claims 1 20
[ "$(findings | grep redundant)" = 'claim 201: redundant: it adds nothing to claim 200' ]
expect_summary '201 claims, 139 findings'
