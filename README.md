# claimcheck

Checks patent claims that are written in a controlled form of English. It follows every chain of
parent claims, and reports references that don't resolve, limits that conflict and claims that add
nothing.

Build it with `stet release -o out/claimcheck`. It reads a file, or else standard input.

```console
$ out/claimcheck examples/bicycle.txt
examples/bicycle.txt:12:41: claim 4: missing: "the brake" has no introduction; claim 2 has one, but isn't inherited [chain 1 > 3 > 4]
examples/bicycle.txt:14:36: claim 5: ambiguous: "the wheel" could be the front wheel of claim 1 or the rear wheel of claim 1 [chain 1 > 5]
examples/bicycle.txt:16:71: claim 6: broader: the diameter of the front wheel, 26 to 28 inches, reaches outside "between 600 and 700 mm" in claim 1 [chain 1 > 2 > 6]
examples/bicycle.txt:18:74: claim 7: contradictory: the material of the frame, aluminum, contradicts "steel" in claim 3 [chain 1 > 3 > 7]
examples/bicycle.txt:20:1: claim 8: redundant: it adds nothing to claim 3
examples/bicycle.txt:20:62: claim 8: broader: the material of the frame, steel or aluminum, reaches outside "steel" in claim 3 [chain 1 > 3 > 8]
8 claims, 6 findings
```

`--show` lists what each chain of one claim gathers, so that you can see how the text was read.

```console
$ out/claimcheck --show 3 examples/bicycle.txt
chain 1 > 3
  bicycle (claim 1)
  frame (claim 1)
    material: a metal (claim 1)
    material: steel (claim 3)
  front wheel (claim 1)
    diameter: between 600 and 700 mm (claim 1)
  rear wheel (claim 1)
```

| Finding | On at least one chain, of which one is shown |
|-|-|
| missing | A reference fits no earlier part. |
| ambiguous | A reference fits more than one. |
| duplicate | A name is introduced a second time. |
| contradictory | A range or a material has nothing in common with an earlier one, or a range is empty. |
| broader | A range or a material reaches outside the one that it inherits. |
| incomparable | A range's unit can't be converted to an earlier range's. |

A claim is `redundant` if it adds nothing to one of its parents, whichever chain leads there.

It exits with 0 if there are no findings, 1 if there are, 2 if the input can't be read or isn't in
the language, and 3 if output was lost. Chains are merged and not listed, so 200 claims that each
depend on any preceding one take about 0.1 seconds, and 1,000 about 8.

## The language

[examples/bicycle.txt](examples/bicycle.txt) is a whole file. A claim is a number, a period and one
sentence. Line breaks, reference signs such as `(12)`, and case outside units don't matter.

| To | Write |
|-|-|
| open an independent claim | `1. A bicycle comprising …` |
| open a dependent one | `2. The bicycle of claim 1`, `of claim 1 or 2`, `of any one of claims 1 to 3`, `according to any preceding claim` |
| introduce a part | `a front wheel`, `an axle`, `a plurality of spokes`, `at least one lamp`, `two pedals` |
| refer to it | `the front wheel`, `said front wheel`, or the end of its name, `the wheel` |
| list parts | `comprising`, `further comprising`, `including`, `having`, `with` |
| start a clause | `wherein the frame is …`, `and the fork has …`, `, the seat being …` |
| give a material | `made of steel`, `made of steel, brass or tin` |
| give a range | `having a length of RANGE`, `wherein the length of the rod is RANGE` |
| write a RANGE | `5 mm`, `5 to 10 mm`, `between 5 mm and 1 cm`, `at least`, `more than`, `at most` or `less than 5 mm`, `at least 5 mm but less than 9 mm` |
| say anything else | `coupled to the frame`, `engaging the rim`, `between the seat and the fork`, `that is hollow` |
| relate materials, before the first claim | `Nylon is a kind of plastic.`, `Steel and brass are kinds of metal.` |

A description is about the part just before it. After `and`, it's about the same part as the
previous one. So `a wheel having a hub made of steel` has a steel hub, and `a wheel having a hub
and made of steel` is a steel wheel. A semicolon goes back to the list that a colon opened, or to
the invention.

These units convert exactly: m, g, s, L, Hz, N, Pa, J, W, V, A and Ω with the prefixes n, µ, m, c,
k, M and G, and in, ft, oz, lb, min, h, bar, °C, °F and K. Any other word, unless it looks like
a verb or an adverb, is a unit that's only compared with itself.

Only ranges and materials can conflict. Other wording is just compared for repeats, and the words
of a name are only a label: `a steel frame` gives no material. Negation, `about`, a choice of parts,
`the hub of the wheel`, and other ways to point to a part, such as `this frame`, `it`, `thereto` and
`coupled to frame`, are refused. The language has no steps, so it does not suit method claims.

## What's proved, and what's tested

Proved, for any claims once they're parsed:
- The search for a mention's faults finds none only if it fits exactly one part on every chain. A
  chain that it gives is a real one, on which the mention fits no part, or several. Only the
  claims on a chain are counted, so a sibling's parts never are.
- A mention fits only introductions, with a name that ends in its words, and none that come later.
- When a range is compared with an inherited one, it passes only if it allows no new value. Two
  ranges in comparable units are called contradictory exactly when they share no value.
- Merging chains loses nothing. The search for a conflicting limit gives the same answer as it
  would by reading each chain separately.

Only tested: parsing, unit conversion, telling that two limits are on the same part and property,
comparing materials, finding repeats, and turning the searches' answers into the report. Findings
are compared with a separate model that lists every chain, on 3,000 generated sets of claims.
