#!/bin/sh
# Checks sets of 200 claims that use owners, and each depend on any preceding one. Each takes well
# under a second, and the time limit leaves room for a busy machine.
set -eu

# Prints the claims from $1 to $2. Each says $3, with its number for N and 1000 less that for M.
claims() {
  for n in $(seq "$1" "$2"); do
    echo "$n. The tool of any preceding claim, $3." | sed "s/N/$n/g; s/M/$((1000 - n))/g; s/K/$((n - 99))/g"
  done
}

# Checks the claims on standard input, after a first one, and expects the kinds of finding in $1.
check() {
  echo '1. A tool comprising: a shaft having an end and a head having a slot; and a rod having an end.' > in
  cat >> in
  code=0
  timeout 10 "$PROGRAM" in > out || code=$?
  found=$(sed '$d' out | cut -d ' ' -f 4 | sort | uniq -c | tr -d ':\n' | tr -s ' ')
  if [ "$code" != "$([ -z "$1" ] && echo 0 || echo 1)" ] || [ "${found# }" != "$1" ]; then
    echo "$(tail -n 1 in): expected '$1', but got exit code $code and '$found'"
    exit 1
  fi
}

narrower='the length of the end of the rod is N to M mm'
claims 2 200 "wherein $narrower and the length of the end of the shaft is N to M cm" | check ''
claims 2 200 "comprising a pN arm having an end, wherein the length of the end of the pN arm is N m
  and $narrower" | check ''
claims 2 200 "comprising a pN arm, wherein the pN arm has an end, a face of the pN arm is flat, the
  material of the end of the pN arm is tin and $narrower" | check ''
claims 2 200 "comprising a pN arm having a pN head, wherein the pN head defines a slot, the depth of
  the slot of the pN head is N m and the depth of the slot of the head of the shaft is N to M mm" |
  check ''
claims 2 200 "further comprising: a pN arm having a length of N m and an end, and a face; and a pN leg
  defining a face and further defining an end; wherein the end of the pN leg is flat and $narrower" |
  check ''
claims 2 200 "comprising a pN arm downstream of the shaft with a pN pin and made of tin, wherein the
  rod mates with the pN arm, which is hollow, and has a mass of N to M g and $narrower" | check ''

# One fault among them is still found.
{
  claims 2 199 "comprising a pN arm having an end, wherein $narrower"
  claims 200 200 'comprising a nut, wherein the end of the rod has a length of 198 to 500 mm'
} | check '1 broader'
grep -q 'reaches outside "199 to 801 mm" in claim 199 \[chain 1 > 199 > 200\]' out

# Each arm is missing on some chain, and there its tip has no owner. The time mustn't grow with the
# number of ways to combine the arms. K is the number of an earlier claim.
{
  claims 2 100 'comprising a pN arm'
  claims 101 199 'wherein the pK arm has a tip and the length of the tip of the pK arm is N mm'
} | check '98 duplicate 198 missing'

# Here the owner is ambiguous, so nothing is said of its tip.
claims 2 200 'comprising a pN arm, wherein the pN arm has a tip and the tip of the arm is flat' |
  check '198 ambiguous'
