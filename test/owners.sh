#!/bin/sh
# Checks sets of 200 claims that use owners, and each depend on any preceding one. Each takes well
# under a second, and the time limit leaves room for a busy machine.
set -eu
. "$(dirname "$0")/helpers.sh"

# Writes the file named in, from a first claim and those on standard input.
write_claims() {
  echo '1. A tool comprising: a shaft having an end and a head having a slot; and a rod having an end.' > in
  cat >> in
}

# Expects no findings when each claim after the first says $1.
expect_sound() {
  dependent_claims 2 200 "$1" | write_claims
  expect_kinds ''
}

narrower='the length of the end of the rod is $n to $((1000 - n)) mm'
expect_sound "wherein $narrower"' and the length of the end of the shaft is $n to $((1000 - n)) cm'
expect_sound 'comprising a p$n arm having an end,
  wherein the length of the end of the p$n arm is $n m and '"$narrower"
expect_sound 'comprising a p$n arm, wherein the p$n arm has an end, a face of the p$n arm is flat,
  the material of the end of the p$n arm is tin and '"$narrower"
expect_sound 'comprising a p$n arm having a p$n head, wherein the p$n head defines a slot,
  the depth of the slot of the p$n head is $n m
  and the depth of the slot of the head of the shaft is $n to $((1000 - n)) mm'
expect_sound 'further comprising: a p$n arm having a length of $n m and an end, and a face;
  and a p$n leg defining a face and further defining an end;
  wherein the end of the p$n leg is flat and '"$narrower"
expect_sound 'comprising a p$n arm downstream of the shaft with a p$n pin and made of tin,
  wherein the rod mates with the p$n arm, which is hollow,
  and has a mass of $n to $((1000 - n)) g and '"$narrower"

# One fault among them is still found.
{
  dependent_claims 2 199 'comprising a p$n arm having an end, wherein '"$narrower"
  dependent_claims 200 200 'comprising a nut, wherein the end of the rod has a length of 198 to 500 mm'
} | write_claims
expect_kinds '1 broader'
expect_text out 'reaches outside "199 to 801 mm" in claim 199 [chain 1 > 199 > 200]'

# Each arm is missing on some chain, and there its tip has no owner. The time mustn't grow with the
# number of ways to combine the arms.
{
  dependent_claims 2 100 'comprising a p$n arm'
  dependent_claims 101 199 'wherein the p$((n - 99)) arm has a tip
    and the length of the tip of the p$((n - 99)) arm is $n mm'
} | write_claims
expect_kinds '98 duplicate 198 missing'

# Here the owner is ambiguous, so nothing is said of its tip.
dependent_claims 2 200 'comprising a p$n arm, wherein the p$n arm has a tip
  and the tip of the arm is flat' | write_claims
expect_kinds '198 ambiguous'
