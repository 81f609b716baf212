# claimcheck

claimcheck is for people who draft patent claims. A dependent claim inherits an earlier claim, or
one of several, so a mistake may show on only one chain of parent claims. This command follows every
chain, and reports references that don't resolve, limits that conflict and claims that add nothing.
It reads a controlled form of English, which is described under [Writing claims](#writing-claims).

## Checking a set of claims

Build the command with `stet release -o out/claimcheck`. It reads the file that you name, or else
standard input. [examples/bicycle.txt](examples/bicycle.txt) has eight claims, and five of them have
mistakes.

```console
$ out/claimcheck examples/bicycle.txt
examples/bicycle.txt:12:41: claim 4: missing: "the brake" has no introduction; claim 2 has one, but isn't inherited [chain 1 > 3 > 4]
examples/bicycle.txt:14:36: claim 5: ambiguous: "the wheel" could be the front wheel of claim 1 or the rear wheel of claim 1 [chain 1 > 5]
examples/bicycle.txt:16:71: claim 6: broader: the diameter of the front wheel, 26 to 28 inches, reaches outside "between 600 and 700 mm" in claim 1 [chain 1 > 2 > 6]
examples/bicycle.txt:18:74: claim 7: contradictory: the material of the frame, aluminum, contradicts "steel" in claim 3 [chain 1 > 3 > 7]
examples/bicycle.txt:20:1: claim 8: redundant: it adds nothing to claim 3
examples/bicycle.txt:20:62: claim 8: broader: the material of the frame, steel or aluminum, reaches outside "steel" in claim 3 [chain 1 > 3 > 8]
8 claims, 6 findings
```

Each finding gives its place, its claim, its kind and usually one chain that has the fault. A fault
on any one chain is enough, except for `redundant`.

| Kind | What it means |
|-|-|
| missing | A reference fits no earlier part, or none of its owner's. |
| ambiguous | A reference fits more than one part, or `the` and a property fit several of that part's. |
| duplicate | A name is introduced a second time, and owners don't tell the two parts apart. |
| contradictory | A range or a material has nothing in common with an earlier one, or a range is empty. |
| broader | A range or a material reaches outside the one that it inherits. |
| incomparable | A range's unit can't be converted to an earlier range's. |
| redundant | A claim adds nothing to one of its parents, whichever chain leads there. |

To see how the text was read, use `--show`. It lists the parts, materials and ranges that each chain
of one claim gathers, but not other descriptions, such as `coupled to the frame`.

```console
$ out/claimcheck --show 3 examples/bicycle.txt
chain 1 > 3
  bicycle (claim 1)
  frame (claim 1)
    material: a metal (claim 1)
    material: steel (claim 3)
  front wheel (claim 1)
    diameter: between 600 and 700 mm (claim 1)
  rear wheel (claim 1)
```

The command exits with 0 if there are no findings, 1 if there are, 2 if the input can't be read or
isn't in the language, and 3 if output was lost. If it refuses any claim, it prints the first error
in each such claim and checks nothing.

## What's proved, and what's tested

The checks are proved, but reading the text is only tested. The proofs take the parser's word for
the names, the parents and the owners, which part each limit or description is about, the values of
each range, and what each material is a kind of. So misread text can hide a fault or get a false
finding, and [Limits](#limits) lists ordinary wording that does.

**Proved** of the claims as they were read, on every chain, if the run ends without a panic:
- A reference is reported just when it fits no earlier part, or more than one.
- For `the tip of the shaft`, only the shaft's own parts count. If the shaft doesn't resolve, it's
  reported instead. So if nothing is reported, the shaft owns exactly one earlier tip.
- A sibling claim's parts, properties and limits never count. But a sibling can change how a word is
  read: once any claim has `made of zinc`, a later claim's `the rod is zinc` gives a material.
- A name that's introduced again is reported, unless both parts have owners, the owners differ, and
  the later one's isn't the invention. No other name is called a duplicate.
- `The diameter of the rod` is called ambiguous just when the rod resolves, and has several earlier
  properties whose names end with `diameter`.
- A limit is compared with each earlier one for the same part and property, however the part is
  named. Two parts of one name never share limits.
- `The diameter` is compared with an earlier `outer diameter`, unless it's reported as ambiguous.
  But `a diameter` isn't, and nor is `the outer diameter` with an earlier `diameter`.
- A range is reported just when it's empty, shares no value with an earlier one, can't be compared
  with one, or allows a value that an inherited one kept out. So two ranges in one claim only have
  to overlap.
- A list of materials is reported just when one of them is neither in an earlier list nor a kind of
  something in it.
- A claim is called redundant just when it introduces no part, and every chain of one of its parents
  already has each of its limits and descriptions. They're compared a phrase at a time, so a claim
  that only combines old phrases in a new way can be called redundant though it narrows.
- The chain that a finding names is a real chain of that claim, and has the fault. A redundant claim
  and an empty range name no chain.
- Apart from `--help` and `--show`, the command exits with 0 only if the text was parsed and there
  are no findings. If the parser refuses the text, it exits with 2.

The exact rules are the spec functions `Mention.names`, `Measurement.names`, those at the top of
src/parts.stet and src/properties.stet, `duplicates.duplicates`, `limits.clash` and
`repeats.settles`.

**Checked on every run:** the parser gives each claim's mentions and facts in order, within that
claim, each owner from that claim too, and each chain at most one invention. The proofs rely on
that, so the command panics if it's ever false.

**Only tested:**
- Whose list each part is in. 2,000 generated claims that use semicolons have to be read back with
  the owners that they were written from.
- That adding prepositions or an aside leaves the limit after `and` with its part, and that a word
  of position changes no name or owner. Each is tried in a few thousand combinations of wording.
- That a label changes no finding, and that canceled claims are left out and passed over. 500
  generated sets have to give the same findings with their labels removed or changed.
- Parsing, converting units, and working out the kinds of a material. Text that's damaged, by any
  one of some small slips or at random, has to be refused at its place or have every word read. The
  words that are refused come from lists, so other unusual wording can still pass as a name or as a
  feature. The known cases are under [Limits](#limits).
- That limits which agree two at a time can all be met at once.
- The wording and order of the findings, printing them, that sound claims do exit with 0, and
  `--show`.

The whole checker, from the text on, is compared with a separate model that lists every chain. The
10,000 generated sets of claims mix owners, properties, units, kinds of materials and ways to name
parents, and 1,000 of them have labels and canceled claims.

## Writing claims

A claim is a number, a period and one sentence. Line breaks, reference signs such as `(12)`, and
case outside units don't matter. This table has the common wording, which is enough for most claims.
The sections after it give the rules by subject.

| To | Write |
|-|-|
| open an independent claim | `1. A bicycle comprising …` |
| open a dependent one | `2. The bicycle of claim 1`, `of claim 1 or 2`, `of any one of claims 1 to 3`, `according to any preceding claim` |
| give its status | `3. (Currently amended) The bicycle of …` |
| cancel it, or a run of claims | `2. (Canceled)`, `4-6. (Canceled)`, `4.-6. (Canceled)` |
| introduce a part | `a front wheel`, `an axle`, `a plurality of spokes`, `at least one lamp`, `two pedals` |
| refer to it | `the front wheel`, `said front wheel`, or the end of its name, `the wheel` |
| name it by its owner | `the first end of the shaft`, `an outer surface of the tip of the rod` |
| list parts | `comprising`, `further comprising`, `including`, `having`, `with`, `defining`, `wherein the jaws define` |
| start a clause | `wherein the frame is …`, `and the fork has …`, `, the seat being …` |
| give a material | `made of steel`, `made of steel, brass or tin`, `wherein the material of the rod is steel` |
| give a range | `having a length of RANGE`, `wherein the length of the rod is RANGE` |
| write a RANGE | `5 mm`, `5 to 10 mm`, `between 5 mm and 1 cm`, `at least`, `more than`, `at most` or `less than 5 mm`, `at least 5 mm but less than 9 mm` |
| say anything else | `coupled to the frame`, `engaging the rim`, `between the seat and the fork`, `that is hollow` |
| relate materials, before the first claim | `Acetal is a kind of plastic.`, `Tin and zinc are kinds of metal.` |

### Parts and their owners

A part that's introduced in a list belongs to the part whose list it is, and `an outer surface of
the shaft` belongs to the shaft wherever it stands. Any other part has no owner, nor has one whose
owner doesn't resolve on that chain. An owner never changes.

Plain `the first end` fits every earlier part whose name ends with `first end`, whoever owns it. For
`the first end of the shaft`, the shaft is resolved first, and if that fails, only it is reported.
The phrase then fits just the shaft's own parts. Parts of those parts don't count, so the groove of
a rod's tip is `the groove of the tip of the rod`, and `the groove of the rod` is `missing`.

A name may be introduced again if both parts have owners, the owners differ, and the later one's
isn't the invention. Limits follow a part however it's named, and bind neither its owner nor its own
parts. `--show` and the findings name an earlier part with its owners, as in `tip of the drive rod`.

Before `of the`, the words `upstream`, `downstream`, `distal`, `proximal`, `inboard`, `outboard`,
`ahead` and `aft` say where a part is, as `downstream from the` does. So `a filter disposed
downstream of the pump` is a `filter`, and isn't the pump's. `A distal end of the shaft` is still a
part. Any other word there ends the name of one of the owner's parts, as in `a filter north of the
pump`.

### Ranges and properties

`Has a diameter of` always means the property of exactly that name. But on each chain, `the diameter
of the rod` fits each earlier property of the rod whose name ends with `diameter`, and an exact
match gets no preference.
- If one fits, the range is that property's, and `--show` lists it under the full name.
- If several fit, it's ambiguous and binds nothing.
- If none fits, it starts a property, so `the wall thickness` is new after `the thickness`.

Before `is` and a range, the first name is a property, as in `the length of the tip of the shaft is
5 mm`. With no range, as in `along the length of the rod`, such a phrase is refused if its name
would fit a property that's given a range earlier anywhere in the text. Otherwise it's a part.

These units convert exactly: m, g, s, L, Hz, N, Pa, J, W, V, A and Ω with the prefixes n, µ, m, c,
k, M and G, and in, ft, oz, lb, min, h, bar, °C, °F and K. Any other word, unless it looks like
a verb or an adverb, is a unit that's only compared with itself.

### Materials

`Made from`, `formed of`, `formed from` and `composed of` mean the same as `made of`. Every file
knows these materials, and its own definitions add to them:
- Steel, iron, aluminum, copper, brass, bronze and titanium are kinds of metal.
- Aluminium is the same material as aluminum.
- Nylon, polyethylene, polypropylene and polycarbonate are kinds of plastic.
- Rubber and silicone are kinds of elastomer.
- Plastic and elastomer are kinds of polymer.
- Wood, glass and ceramic are materials, and kinds of nothing.

A material is also a kind of what its name ends with, as `stainless steel` is. Two materials are
different unless one is a kind of the other, so without a definition, `zinc` contradicts `a metal`.
And `the rod is zinc`, with no `made of`, gives a material only if a definition or an earlier claim
has named zinc.

### Lists

Semicolons are the surest way to say whose part is whose. A semicolon goes back to the list that a
colon opened, or to the invention's. A new part after `and` is the next in the list, unless it
completes a `between`.

**With semicolons,** once an item has opened a list of its own, no part goes back to the outer list
before the next semicolon. So the rod has both ends and both ranges in `a tool comprising: a rod
having a length of 5 mm, a first end, and a second end, and a diameter of 2 mm; and a nut`. That
holds for the first and last items too, and in dependent claims.
- A list uses semicolons if one leads straight to an item of it, as in `; a nut`, `; and a nut` or
  `; and a mass of 2 kg`. One before `wherein` or `further comprising` doesn't count.
- The item's own list may start with a measurement, and doesn't end at `and` or `, and`. A later
  measurement in it is the item's, unless it comes straight after a deeper list (see
  [Known bugs](#known-bugs)).
- `Further having`, `further including` and `further defining` go on with the item's list, if it has
  opened one. `Further comprising` goes back to the invention's.
- Deeper lists end as they do without semicolons, but never hand a part further out than the item.

**Without semicolons,** a list inside another ends after the item that its `and` brings, or at
`, and` after its only item. The next new part goes to the outer list. So the nut is the tool's in
`a tool comprising a rod having a tip, and a nut`, and in `a tool comprising a rod having a tip and
a groove and a nut`.
- One `, and` ends every list that has only one item so far, short of the outermost.
- A clause's list isn't inside another, so `, the rod having a tip, and a nut` gives the rod both.
- A measurement counts as an item, but opens no inner list unless it follows a colon.
- `Further comprising`, `further having` and `further defining` go back to the invention's list,
  unless they're the verb of a clause, as in `the rod further having`.

### Which part a description is about

A description is about the part just before it. After `and`, it's about the same part as the
previous one. So `a wheel having a hub made of steel` has a steel hub, and `a wheel having a hub
and made of steel` is a steel wheel.

A description may go on with more prepositions, `with` among them, and one after `and` is still
about the part that it began with. So the rod has the length in `a rod extending from the frame to
the cap and having a length of 5 mm`. With no `and`, as in `to a cap having a length of 5 mm`, it's
the nearest part's.
- `Adjacent`, `opposite`, `proximate`, `close to`, `next to`, `parallel to`, `perpendicular to`,
  `relative to` and the words of position above count as prepositions. Any other verb or adjective
  starts a description of the nearest part.
- `Having`, `defining` and `with` start descriptions that go on too, so `a rod having a hole in the
  tip and made of steel` is a steel rod. But `with` after a listed part opens that part's own list,
  so `a rod having a tip with a hole and made of steel` has a steel tip.
- A part in any other list, or after a colon or between semicolons, starts a description of its own.
  So `a tool comprising a rod on the frame and made of steel` has a steel rod.
- `With` still lists parts, so in `attached to the frame with a screw`, the screw is the frame's.

### Asides

`, which` starts an aside, and the next comma ends it. What follows goes on from before the aside,
so the rod has the length in `wherein the rod is coupled to the frame, which is made of steel, and
has a length of 5 mm`, and in `a rod coupled to the frame, which is hollow, and having a length of 5
mm`. Without the second comma, it's the frame's.
- A verb such as `has` goes back to the clause that the aside interrupted, even one with `that`. If
  there is none, it's still the aside's, as in `comprising a frame, which is hollow, and has`.
- The commas of the aside's own list or choice of materials don't end it, and nor does `, and
  which`. After `, which is hollow, is made of tin, and has`, every verb is the aside's.

### Amended sets

One label may follow a claim's number: `(Original)`, `(Currently amended)`, `(New)`, `(Withdrawn)`,
`(Previously presented)` or `(Not entered)`. The claim is checked like any other, and a file may
label only some claims. Any other label is refused. Lines and columns are those of the file as
written.

`2. (Canceled)` is a whole claim, with or without a final period, and `(Cancelled)` is the same. A
run may have a hyphen or an en dash, and claim numbers have to rise through it too. A canceled claim
has no findings and isn't counted, and for `--show` it isn't there. `Any preceding claim` and a span
such as `claims 1 to 5` pass over canceled claims, and the others are the parents. A claim is
refused if that leaves it no parent, or if it names a canceled claim outside a span, as in `of claim
2` or `of claim 1 or 2`.

## Limits

### Known bugs

Each of these can hide a fault or get a false finding, with no warning.
- **A claim that narrows can be called `redundant`,** since phrases are compared one at a time.
  That happens to `wherein the cap is attached to the frame by the bolt`, after `a rod attached to
  the frame by the bolt, and a cap attached to the frame`. Write `wherein the bolt attaches the cap
  to the frame`.
- **Some relative ranges are read as absolute ones.** `A temperature of 10 °C above the frame` is
  read as 10 °C, and `15 mm in excess of the frame` as 15 mm. Name another property, as in `a
  temperature difference of 10 °C relative to the frame`.
- **A preamble can take the invention's parts and limits.** After `a holder for a cup that is
  hollow` or `for a cup having a diameter of 5 cm`, the words `, comprising a base` give the cup the
  base. Write `, the holder comprising`.
- **A clause with no finite verb can add a fact that nobody wrote.** `A rod coupled to the frame,
  the cap covering the frame` also couples the rod to the cap, so a later claim can be wrongly
  called `redundant`, or a repeat be missed. Write `wherein the cap covers the frame`.
- **A measurement can go to a list that has ended.** The tip gets the length in `a tool comprising:
  a rod having a tip with a hole, and a length of 10 mm; and a nut`, and in `the rod has a tip with
  a hole and a slot, and a length of 10 mm`. Put the length before the tip.
- **Materials can't share a noun.** `Stainless or carbon steel` is read as `stainless` or `carbon
  steel`, so `stainless steel` contradicts it. Write `stainless steel or carbon steel`.

### Wording that's refused

The language has no steps, so it doesn't suit method claims. The parser refuses some other
wording too, and says where it is.
- Negation, `about`, a choice of parts and counts such as `a plurality of the ports` are refused.
- A part needs `a` or `the`, so `this frame`, `it`, `thereto` and `coupled to frame` are refused.
  Some prepositions may take words with no article, as in `held by friction`. Those words are
  refused if they end their phrase, and with `the` would fit a part that's introduced earlier
  anywhere in the text, as `mounted in frame` is after `a main frame`.
- Each part needs its own noun, so `a first and a second rod` is refused. A property has to end with
  a singular noun, so `the lengths` and `a length L` are refused too.
- In `a tool comprising a chain engaging a cog and a ring and having a length of 5 mm`, the length
  could be the tool's or the chain's, so a range or a material there is refused as unclear. Name the
  part, as in `, the chain having`.
- Two parts can't share a limit. That's refused if both have `the`, are joined by `and` alone,
  follow a comma, a semicolon or `, and`, and come before a verb or `having`. An example is `, the
  first arm and the second arm having a length of 5 mm`.
- Nor can two properties, as in `a length and a width of 5 mm`. A name with no range is refused just
  before `and` or `, and` and a measurement, if it ends with length, width, height, depth, thickness
  or diameter, or fits a property that has a range earlier anywhere in the text.
- A clause's verb may come before `with`, as `meshes`, `cooperates`, `mates` and `aligns` do, but
  one that isn't known is refused. For `the rod interlocks with`, write `the rod is interlocking
  with`. `Comprising two side plates with a hole` has no verb, and lists the plates' parts.
- After a comma, a semicolon or `and`, a new part could be an item or a subject. It's refused if its
  name disagrees with its article, as in `a rod interlocks with` or `two rods interlock with`, or if
  it's like `a rod makes contact` or `a rod can mate`, and `with the` follows.
- A subject can't have an aside before its verb, so `wherein the rod, which is hollow, has` is
  refused.
- `Downstream of a pump` is refused, and so is `the pressure downstream of the pump is 2 bar`. Write
  `the downstream pressure of the pump is 2 bar`.

### Wording that may not be read as you meant

These pass the parser, and can hide a fault or get a false finding. `--show` reveals most of them.

**Lists and descriptions**
- `A rod having a tip and a nut` gives the rod the nut, and `a rod having a tip, a nut, and a cap`
  gives it the cap too. In `a tool comprising a rod having a length of 5 mm and a tip`, the tip is
  the tool's. Semicolons avoid all three, and so does putting the tip first in the last.
- Which list a semicolon leads to is found by the rules for lists without semicolons. So in `a tool
  comprising: a box including: a top having a hole, and a slot; and a side`, the `, and` ends the
  box's list, and the side is the tool's. For two levels of semicolons, give the inner list a
  clause, as in `wherein the box includes: a top …; and a side`.
- `A tool comprising a rod, which is hollow, and made of steel` makes the tool steel, as it does
  without the aside. For a steel rod, write `and is made of steel`.
- A shared limit that isn't refused binds only the last part. So only the pin is wood in `has a slot
  and the rod and the pin are made of wood`, and in `, the nut, the rod, and the pin being wood`.
  Likewise, the mass is a part in `a mass and a width of 5 mm`. Give each its own limit.
- Only the second arm is steel in `a first arm and a second arm that are made of steel`.
- `Is provided with a tip` gives the tip no owner, so `the tip of the rod` is `missing`. Write `has
  a tip`.
- `The rod is coated with rubber having a thickness of 1 mm` gives the rod that thickness. Write `a
  coating made of rubber and having a thickness of 1 mm`.

**Names**
- `Press-fitted` needs its hyphen. Without it, `a rod press fitted into the frame` is a `rod press`.
- An unknown verb can join a new part's name in a list, as in `and a rod abuts against the nut` or
  `and a rod and a pin interlock with the nut`. After `wherein`, both are refused.
- A dropped article isn't noticed in a phrase that goes on. So `in contact with the frame` always
  passes, and so do `mounted in frame by a bolt` and `configured to engage nut`. `A brake engaging
  rear wheel` and `a second rod adjacent frame` are each one name, as `a first locking pin` is.
- Counts aren't compared, so `comprising the three jaws` adds nothing to `a plurality of jaws`.

**Ranges**
- `A total length` isn't `a length`, so the two aren't compared. Use one name throughout.
- Each range is judged as it's written, and an end that it leaves out is unbounded, even below zero.
  So `at least 15 mm` is `broader` than an inherited `10 to 20 mm`. Write `15 to 20 mm`.
- Other units have to be spelled alike, so `rpm` can't be compared with `RPM`, `day` with `days`,
  `bar` with `bars` or `µm` with `microns`. Use one spelling, and the sign `°` and not `º`.
- A range runs from its lower end, and its numbers are plain. So `between -20 and -80 °C`, `a ratio
  of 4 to 1` and `500,000 to 2 million` allow no value. Write `between -80 and -20 °C`, `a ratio of
  4` and `500,000 to 2,000,000`.
- Temperatures convert as points on a scale, so a `temperature rise` of `15 K` contradicts one of
  `10 to 20 °C`. Use one unit for a difference.
- Words after a range don't qualify it, so `a length of 5 mm in a retracted position` contradicts
  `10 mm in an extended position`. Write `a retracted length` and `an extended length`.
- `A gap of 2 to 5 mm` is a property, so `the gap` is `missing` as a part. Write `a gap having a
  width of 2 to 5 mm`.

**Materials**
- Only ranges and materials can conflict. Other wording is just compared for repeats, and the words
  of a name are only a label, so `a steel frame` gives no material. Write `a frame made of steel`.
- A name's last words decide its kinds, so `an aluminum alloy` contradicts `a metal`, and `a plastic
  material` contradicts `a polymer`. Add `Alloy is a kind of metal.`, and write `a plastic`. After
  `stainless steel`, write `hardened stainless steel`, and not `hardened steel`.
- `A rigid material`, `a first material` and `a material` are materials like any other, so `steel`
  contradicts them. Add a definition, such as `Steel is a kind of rigid material.`
- `Molded in plastic`, `formed in steel` and `produced from a metal` give no material, so they
  conflict with nothing. Write `made of`.
- `Composed of a core` and `formed from a sheet` give materials, so `the core` and `the sheet` are
  `missing`. Write `having a core`.
- `The rod is copper plated on an outer side` makes the rod copper. Write `is plated with copper`.
- `The material of the rod is` takes any word for a material, so `magnetic` there contradicts
  `steel`. So does any later claim's `the rod is magnetic`, even a sibling's. Write `wherein the rod
  is magnetic` in the first place, or `made of magnetic steel`.
- `Made of a metal` doesn't introduce `the metal`, so `wherein the metal is steel` is `missing`.
  Write `wherein the rod is made of steel`.

### Speed

Chains are merged and not listed, so 200 ordinary claims that each depend on any preceding one take
from 0.05 to 0.3 seconds, with or without owners. Some unusual sets are slower:
- Dozens of like names are each used in full, and then shortened in dozens of claims. With 30 pins
  that could each have any of 30 diameters, 200 claims took 2.5 seconds.
- Many parts that are `missing` on some chains are each given a tip in a later claim, with a limit
  on `the tip of` that part, and then a plain `the tip` has a limit that could clash with those.
  Each such part doubles the time and the memory, and 12 took 1 second and 16 took 20.
- One phrase names 100 owners, which took 0.3 seconds. With 300, it took 20.

`--show` prints every chain, with no limit or warning. In a set where each claim depends on any
preceding one, claim 20 gave 72 MB, and each further claim doubles that. Pipe it to `head`.

## Finding your way in the code

src/main.stet passes the text to `parser.parse`, and the claims to `checker.check`.
- src/parser.stet reads a claim's opening words, and src/body.stet reads the rest, a phrase at a
  time. src/context.stet decides which part each phrase is about.
- The top of src/checker.stet explains how the checks follow the chains. Their proofs are in
  src/proofs/.
- Each .tests file in src/ is named for its subject. src/main.tests runs the whole command, and
  src/checker.tests has the model. The scripts in test/ run the built program on large sets.

Before a change lands, `stet prove --thorough` and `stet test --thorough --scripts` have to pass.
[NOTES.md](NOTES.md) has the rules that must always hold, and the finer ones that this page omits.
