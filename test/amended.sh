#!/bin/sh
# Checks 200 labeled claims with a billion numbers between each and the next, all canceled. Each
# depends on a span of all the earlier numbers, so the time mustn't grow with the length of a run.
set -eu
. "$(dirname "$0")/helpers.sh"

step=1000000000
{
  echo '1. (Original) A tool comprising a rod having a length of 0 to 1000 mm.'
  for n in $(seq 1 199); do
    last=$((n * step))
    echo "$((last - step + 2))-$last. (Canceled)"
    echo "$((last + 1)). (New) The tool of any one of claims 1 to $last,"
    echo "    wherein the length of the rod is $n to $((n < 199 ? 1000 - n : 803)) mm."
  done
} > in

check_claims 1 10
findings > found
diff - found <<'END'
claim 199000000001: broader: the length of the rod, 199 to 803 mm, reaches outside "198 to 802 mm" in claim 198000000001 [chain 1 > 198000000001 > 199000000001]
END
expect_summary '200 claims, 1 finding'
