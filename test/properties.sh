#!/bin/sh
# Checks sets of 200 claims that each depend on any preceding one, and in which "the diameter" means
# a different property on different chains. Each takes about a second or less, and the time limit
# leaves room for a busy machine.
set -eu
. "$(dirname "$0")/helpers.sh"

# Writes the file named in, where each claim after the first says $1.
write_claims() {
  {
    echo '1. A tool comprising a rod.'
    dependent_claims 2 200 "$1"
  } > in
}

# The short name is ambiguous from claim 3 on. Both ranges reach outside once a name comes round
# again. Only claim 2 can be repeated, since its short name resolves on every chain.
both='wherein the rod has a p$((n % names)) diameter of 0 to $n mm
  and the diameter of the rod is 1 to $n mm'
names=200
write_claims "$both"
expect_kinds '198 ambiguous'

names=100
write_claims "$both"
expect_kinds '198 ambiguous 198 broader 1 redundant'

names=10
write_claims "$both"
expect_kinds '198 ambiguous 378 broader 19 redundant'

# A name that's used twice still needn't be remembered after that.
write_claims 'wherein the rod has a p$n diameter of 0 to $n mm
  and the p$n diameter of the rod is 1 to $n mm and the diameter of the rod is 2 to $n mm'
expect_kinds '198 ambiguous'

# Here it's the part that differs.
write_claims 'comprising a p$n pin, wherein the outer diameter of the p$n pin is 0 to $n mm
  and the diameter of the pin is 1 to $n mm'
expect_kinds '198 ambiguous'
