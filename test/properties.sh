#!/bin/sh
# Checks sets of 200 claims that each depend on any preceding one, and in which "the diameter" means
# a different property on different chains. Each takes about a second or less, and the time limit
# leaves room for a busy machine.
set -eu

# Each claim after the first says $2, with its number for N, and that number modulo $1 for M.
check() {
  {
    echo '1. A tool comprising a rod.'
    for n in $(seq 2 200); do
      echo "$n. The tool of any preceding claim, $2." | sed "s/N/$n/g; s/M/$((n % $1))/g"
    done
  } > in
  code=0
  timeout 10 "$PROGRAM" in > out || code=$?
  found=$(sed '$d' out | cut -d ' ' -f 4 | sort | uniq -c | tr -d ':\n' | tr -s ' ')
  if [ "$code" != 1 ] || [ "$found" != " $3" ]; then
    echo "$1, $2: expected $3, but got exit code $code and$found"
    exit 1
  fi
}

# The short name is ambiguous from claim 3 on. Both ranges reach outside once a name comes round
# again. Only claim 2 can be repeated, since its short name resolves on every chain.
both='wherein the rod has a pM diameter of 0 to N mm and the diameter of the rod is 1 to N mm'
check 200 "$both" '198 ambiguous'
check 100 "$both" '198 ambiguous 198 broader 1 redundant'
check 10 "$both" '198 ambiguous 378 broader 19 redundant'

# A name that's used twice still needn't be remembered after that.
check 200 'wherein the rod has a pM diameter of 0 to N mm and the pM diameter of the rod is 1 to N mm
  and the diameter of the rod is 2 to N mm' '198 ambiguous'

# Here it's the part that differs.
check 200 'comprising a pM pin, wherein the outer diameter of the pM pin is 0 to N mm
  and the diameter of the pin is 1 to N mm' '198 ambiguous'
