#!/bin/sh
# Checks 303 claims that each depend on any preceding one. The last has over 2^300 chains.
set -eu
. "$(dirname "$0")/helpers.sh"

{
  echo '1. A tool comprising a rod having a length of 0 to 1000 mm.'
  dependent_claims 2 300 'further comprising a p$n pin coupled to the rod,
    wherein the length of the rod is $n to $((1000 - n)) mm'
  echo '301. The tool of any preceding claim, wherein the p150 pin is hollow.'
  echo '302. The tool of any preceding claim, having a cap, the rod having a length of 299 to 500 mm.'
  echo '303. The tool of any preceding claim, wherein the length of the rod is 300 to 700 mm.'
} > in

check_claims 1 20
findings > found
diff - found <<'END'
claim 301: missing: "the p150 pin" has no introduction; claim 150 has one, but isn't inherited [chain 1 > 301]
claim 302: broader: the length of the rod, 299 to 500 mm, reaches outside "300 to 700 mm" in claim 300 [chain 1 > 300 > 302]
claim 303: redundant: it adds nothing to claim 300
claim 303: broader: the length of the rod, 300 to 700 mm, reaches outside "299 to 500 mm" in claim 302 [chain 1 > 302 > 303]
END
expect_summary '303 claims, 4 findings'

# The chains are printed as they're found, so the first few can be read.
[ "$("$PROGRAM" --show 303 in 2> /dev/null | head -n 1)" = 'chain 1 > 303' ]
