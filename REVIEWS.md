# Reviews

Bugs 1, 2, 4, 6 and 7 below have been mended. Bugs 3, 5 and 8 to 11 are open.

## 2027-01-07, at 02e8fc5

I read the parser and the checks' claims, and ran the built program on:
- About 150 sets written by hand, on ranges, units, materials, owners, semicolons, labels, canceled
  claims and the gaps that README.md and NOTES.md name. The bugs below came from these.
- 120,000 generated sets, some damaged, of which 47,000 were readable. None panicked or hung.
- 6,000 of those with and without labels, which gave the same answers apart from columns.
- Mixed sets of 200 claims on any preceding claim (0.06 s), 500 claims in a row (0.3 s), a claim
  with 2,000 parts (0.2 s) and a canceled run up to the largest number.
- Empty, cut and UTF-16 input, CR LF, a byte-order mark, a link, a full disk, the program's own
  output, and the given cases. All were handled as README.md says.

I found no bug in labels or canceled claims, or in the checks once the text is read rightly.

### Bugs, worst first

**1. After a description with two prepositions, a limit goes to the wrong part.**

```text
1. A tool comprising a frame, a cap, and a rod extending from the frame to the cap and having a length of 10 to 20 mm.
2. The tool of claim 1, wherein the length of the rod is 5 to 30 mm.
```

- Right: claim 2 is `broader`, as it is without `to the cap`. The length can only be the rod's, and
  SPEC.md says that such a range is always reported. README.md's rule for `and` only excuses this
  if `to the cap` describes the frame, which no drafter means.
- Got: `2 claims, 0 findings`, and exit code 0. `--show 2` gives 10 to 20 mm to the frame.

It also makes false findings. `1. A tool comprising a frame made of aluminum, and a rod attached to
the frame by a bolt and made of steel.` is sound, and gets `contradictory: the material of the
frame, steel, contradicts "aluminum"`.

**2. After `, which …,` the main clause's limit goes to the wrong part.**

```text
1. A tool comprising a frame and a rod having a length of 10 to 20 mm.
2. The tool of claim 1, wherein the rod is coupled to the frame, which is made of steel, and has a length of 5 to 30 mm.
```

- Right: claim 2 is `broader`, as it is without the words between the commas, since the second comma
  closes them. Refusing it as unclear would do too.
- Got: `2 claims, 0 findings`, and exit code 0. `--show 2` gives 5 to 30 mm to the frame.

**3. A claim that narrows its parent is called redundant.**

```text
1. A tool comprising a frame, a bolt, a rod attached to the frame by the bolt, and a cap attached to the frame.
2. The tool of claim 1, wherein the cap is attached to the frame by the bolt.
```

- Right: no findings. Claim 1 doesn't say that the bolt holds the cap, and by rule 5 of NOTES.md a
  claim that narrows is never reported. A drafter who trusts this would delete a good claim.
- Got: `claim 2: redundant: it adds nothing to claim 1`.

So is `wherein the second spring biases the lever toward the frame`, after `a first spring biasing
the lever toward the frame, and a second spring biasing the lever`.

**4. A common verb before `with` becomes part of a name.**

```text
1. A tool comprising a rod and a nut.
2. The tool of claim 1, wherein the rod cooperates with the nut.
```

- Right: no findings, or else a refusal, by rule 7 of NOTES.md. The rod is introduced.
- Got: `missing: "the rod cooperates" has no introduction`. `Mates` and `aligns` do the same.

It can hide a fault too. After `1. A tool comprising a first rod and a nut, wherein a second rod
mates with the nut.`, `the rod` in claim 2 is ambiguous, but passes with 0 findings. `--show` lists
a `second rod mates`. NOTES.md says that names end by word lists, but has no case with a clause's
own verb.

**5. Some relative ranges are read as absolute ones.**

```text
1. A tool comprising a frame, and a rod having a temperature of 100 to 200 °C.
2. The tool of claim 1, wherein the rod has a temperature of 10 °C above the frame.
```

- Right: refused, since NOTES.md says that a relative range is. The rod isn't said to be at 10 °C.
- Got: `contradictory: the temperature of the rod, 10 °C, contradicts "100 to 200 °C"`.

`A length of 15 mm in excess of the frame` likewise passes as within an inherited 10 to 20 mm.

### For the owner to decide

I saw each of these. They may be deliberate, and README.md or NOTES.md names most, but each could
hurt a drafter.

These pass with no finding:
- A part with no article and no introduction: `mounted in housing by a bolt`, `a brake engaging rear
  wheel` and `configured to engage nut`.
- `The rod`, after `a first rod` and `a second rod press fitted into the frame`.
- `A diameter of the rod is 50 mm` after `an outer diameter of 10 to 20 mm`. So do `the outer
  diameter` and `a diameter range` after `a diameter`, and `a total length` after `a length`.
- `The frame is made of plastic` after `a steel frame`, and `non-magnetic` after `magnetic`.
- `The nut is steel` after `a rod made of zinc and a nut that is zinc`, if no claim before that one
  has named zinc.

These get a finding, though a drafter would call them sound:
- `An aluminum alloy` and `a metal alloy` contradict `a metal`, `a plastic material` contradicts `a
  polymer`, and `hardened steel` contradicts `stainless steel`.
- `The rod is magnetic` contradicts an inherited `steel`, once a sibling claim has said `the material
  of the nut is magnetic`. So a sibling can change a claim's findings.
- `The rod is coated with rubber having a thickness of 1 mm` gives the rod that thickness.
- `A length of 5 mm in a retracted position` contradicts `a length of 10 mm in an extended
  position`. So do angles `relative to` two different parts.
- `A temperature rise of 15 K` contradicts one of `10 to 20 °C`. `1.5 bars` can't be compared with
  `1 to 2 bar`, nor `1 day` with `1 to 2 days`.
- `At least 15 mm` is `broader` than an inherited `10 to 20 mm`.
- `The three jaws` adds nothing to `a plurality of jaws`.
- `The tip of the rod` is `missing` after `a rod having a length of 5 mm and a tip`, and after `the
  rod is provided with a tip`. So is `the side of the box` in README.md's case of two levels of
  semicolons.

And two others:
- One claim `of claim 2`, where 2 is canceled, stops the whole file from being checked. That's a
  likely slip in an amended set, and is the first open question in NOTES.md.
- README.md's slow case with tips doubles as it says. With 18 such parts, 38 claims took 22 seconds.

## 2027-01-07, second review, at 983b58f

The code hasn't changed, so the five bugs above are still open. I looked where that review didn't:
- About 200 sets written by hand, on shared subjects and nouns, preambles, clauses with no finite
  verb, words of position, ways to give a material, and ways to write numbers, units and parents.
  The bugs below came from these.
- 12,000 pairs of ranges in README.md's units, with equal or nearly equal ends, against exact
  fractions. All agreed.
- 1,000 generated sets with and without capitals, tabs, line breaks, no-break spaces and reference
  signs. The findings were the same, and each faulty reference had the right line and column.
- 300 faulty sets of 30 to 200 claims on any preceding claim, with owners. The slowest took 0.13 s.
- Bad arguments, a folder and an absent file, which all exit with 2.

### Bugs, worst first

**6. A limit on two parts, or on two properties, binds only the second.**

```text
1. A tool comprising a first arm and a second arm, the first arm and the second arm having a length of 10 to 20 mm.
2. The tool of claim 1, wherein the length of the first arm is 5 to 30 mm.
```

- Right: claim 2 is `broader`, as it is for `the second arm`, and SPEC.md says that such a range is
  always reported. Refusing claim 1 would do too, as `wherein the first arm and the second arm have`
  is refused.
- Got: `2 claims, 0 findings`, and exit code 0. `--show 1` gives the first arm no length.

These also pass with 0 findings:
- `Wherein the frame has a slot, and the rod and the pin are made of wood`, after `a rod made of
  steel`. With `the pin and the rod`, it's `contradictory`.
- `Wherein the plate has a length and a width of 5 to 30 mm`, after `a plate having a length of 10
  to 20 mm`. `--show` lists a part named `length of the plate`.

**7. `Downstream of the pump` becomes part of a name.**

```text
1. A system comprising a pump, a first filter, and a second filter disposed downstream of the pump.
2. The system of claim 1, wherein the filter is made of steel.
```

- Right: `the filter` is `ambiguous`, as it is with `downstream from`. By SPEC.md, a reference must
  resolve to exactly one part.
- Got: `2 claims, 0 findings`, and exit code 0.

With only `a filter disposed downstream of the pump`, the sound `the filter` is `missing`. So it is
after `a filter upstream of the pump`, and `the balloon` is after `a balloon located distal of the
hub`. `--show` lists such a phrase as the name of one of the pump's parts. NOTES.md says that names
end by word lists, but these words are in them, and this is the usual way to write it.

**8. After some preambles, the invention's parts and limits go to the thing that it's for.**

```text
1. A holder for a cup having a diameter of 5 to 9 cm, comprising a base and an arm, and having a height of 10 to 20 cm.
2. The holder of claim 1, wherein the height of the holder is 5 to 30 cm.
```

- Right: claim 2 is `broader`, as it is without the cup's diameter. `, comprising` starts the
  holder's list. Refusing it would do too, as `for a cup having a rim, comprising` is refused.
- Got: `2 claims, 0 findings`, and exit code 0. The base and the arm are the cup's, so the sound
  `the base of the holder` is `missing`.

That's `missing` after `A holder for a cup that is hollow, comprising a base` too, though it passes
after `for a cup made of steel, comprising a base`.

**9. A clause such as `, the cap covering the frame` adds a fact that nobody wrote.**

```text
1. A tool comprising a frame, a cap, and a rod coupled to the frame, the cap covering the frame.
2. The tool of claim 1, wherein the rod is coupled to the cap.
```

- Right: no findings, as with `wherein the cap covers the frame`. Nothing in claim 1 relates the rod
  to the cap, so unlike bug 3 this isn't old phrases combined. It breaks rule 5 of NOTES.md.
- Got: `claim 2: redundant: it adds nothing to claim 1`.

So is `wherein the frame includes the rod`, after `wherein the frame has a slot, the rod extending
through the slot`. It hides a repeat too: `wherein the rod is coupled to the frame, the rod
extending through the frame` passes after `a rod coupled to the frame and extending through the
frame`.

**10. A measurement goes to a list that has ended.**

```text
1. A tool comprising: a rod having a tip with a hole, and a length of 10 to 20 mm; and a nut.
2. The tool of claim 1, wherein the length of the rod is 5 to 30 mm.
```

- Right: claim 2 is `broader`, as it is without `with a hole`. The `, and` ends the tip's list, so
  `a shank` there is the rod's. README.md and NOTES.md both say that a measurement in the own list
  of an item between semicolons is the item's.
- Got: `2 claims, 0 findings`, and exit code 0. `--show 1` gives 10 to 20 mm to the tip.

With no semicolons, `wherein the rod has a tip with a hole and a slot, and a length of 5 to 30 mm`
passes in the same way. A test in src/body.tests keeps that reading, but NOTES.md only gives it for
a list with a colon, and otherwise says that a measurement which could be either's is refused.

**11. Materials that share a noun are misread.**

```text
1. A tool comprising a rod made of stainless or carbon steel.
2. The tool of claim 1, wherein the rod is made of stainless steel.
```

- Right: no findings, since claim 2 picks one of the two. Refusing claim 1 would do too, as `a first
  and a second rod` is refused.
- Got: `contradictory: the material of the rod, stainless steel, contradicts "stainless or carbon
  steel"`.

`An aluminum alloy` likewise contradicts `an aluminum or titanium alloy`, and `stainless or carbon
steel` is `broader` than `a metal`.

### For the owner to decide

I saw each of these too. They may be deliberate, but each could hurt a drafter.

These pass with no finding:
- `The handle is molded in plastic`, `formed in steel` or `produced from a metal`, after `made of
  wood`.
- `The first arm is made of wood`, after `a first arm and a second arm that are made of steel`. The
  description is only the second arm's, though its verb is plural.
- `The four jaws`, after `two jaws`.

These get a finding, though a drafter would call them sound:
- `Formed from`, `formed of` and `composed of` take a part for a material, and README.md doesn't
  name them. After `a fiber composed of a core and a cladding`, `the core` is `missing`, and `made
  of glass` contradicts `a core`. `The sheet` is `missing` after `formed from a sheet`.
- `Steel` contradicts `a rigid material` and `a material`, and `plastic` contradicts `a first
  material`. Those are common ways to leave the material to a dependent claim.
- `The rod is copper plated on an outer side` contradicts `steel`.
- `Between -20 and -80 °C`, `a ratio of 4 to 1` and `500,000 to 2 million` each allow no value.
- `15 µm` can't be compared with `10 to 20 microns`, nor `200 RPM` with `100 to 400 rpm`, nor `°C`
  with the lookalike `ºC`.
- `The gap` is `missing` after `a frame defining a gap of 2 to 5 mm`.

And `--show` prints every chain, with no limit or warning. In a set where each claim depends on any
preceding one, claim 20 gave 72 MB, and each further claim doubles that.
