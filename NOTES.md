# Notes

## Rules that must always hold
The rules about findings hold of the claims as they're read. README.md's limits list the wording
that's known to be misread.

1. A reference passes only if it fits exactly one earlier part on every chain of parent claims. For
   "the tip of the shaft", the shaft has to resolve, and only its own parts count.
2. A part, a property or a limit that's only in a sibling claim never counts.
3. "The" before a property is ambiguous just when it fits several of that part's on some chain.
4. Limits on one part that can't all be met are always reported, and so is a range that reaches
   outside one that it inherits. That's on any chain, whether either has the property's short name
   or its full one, and whether it names the part with its owner or without.
5. Two parts of one name never share limits, and a part's limits bind neither its owner nor its own
   parts.
6. A claim that only repeats a parent is reported. One that adds a part, a narrower limit or a new
   phrase never is. One that only combines old phrases in a new way may be, which is a known bug.
7. A chain that a finding names is a real chain of that claim, and has the fault.
8. Text that can't be read is refused with its place. It's never skipped or passed as clean. But
   some wording outside the language is misread, and not refused.
9. In a list that uses semicolons, a part that an item lists belongs to that item or to one of its
   parts, wherever the commas and measurements fall.
10. Adding a preposition and its part to a description, or an aside between commas with "which",
    never moves the limit after "and" to another part. There are two exceptions:
    - A part that's listed by "comprising", "including", a clause's verb or a colon starts a
      description of its own, so "a tool comprising a rod on the frame and made of steel" has a
      steel rod. After "having", "defining" or "with", a part only does so if its own "with"
      follows. So "a rod having a hole in the tip and made of steel" is a steel rod, but "having a
      tip with a hole and made of steel" has a steel tip.
    - If the added words have a list, a new part may join it, and a description after that part goes
      with it. So may a measurement with no verb, if the earlier list has "comprising" or a colon.
      So the plate has the length in "a tool comprising a rod coupled to a plate with a hole and a
      length of 5 mm", and in "comprising a plate, which has a hole, and a length of 5 mm".
11. Saying where a part is, with a word of position and "of the", never changes which references fit
    it.
12. Adding or changing any of the six status labels changes no finding, apart from its column.
13. A canceled claim is never a parent, has no findings and isn't counted. A dependent claim always
    has a parent.
14. 200 ordinary claims that each depend on any preceding claim are checked in about a second or
    less, whether or not they use owners.

## Other rules
These are the rules that neither SPEC.md nor README.md gives.

### Numbers, parents and canceled claims
- Claim numbers may have gaps. A span may start or end at a canceled claim, but can't include a gap.
  A parent that's absent, later or joined by "and" is refused.
- A dependent claim's opening words have to name the invention, and not one of its parts.
- The parts and ranges of an unreadable claim don't count when a later claim is read.
- A canceled claim has no text and no other label, and only "(Canceled)" may follow a run. "4-4.
  (Canceled)" isn't a run, and is refused. Definitions come before the first claim, even if that's
  canceled.
- A file whose claims are all canceled passes, with "0 claims, 0 findings".

### Names and articles
- "The wheel" is ambiguous after "a wheel" and "a spare wheel". An exact match gets no preference.
  Singular and plural are different names.
- A name of several words can't end with an adverb or a verb in "-ed", so "a power take-off" needs
  its hyphen. No name can have the word "claim", or one that starts with "there".
- A word with no article may follow only "as", "at", "by", "for", "from", "in", "of", "than" and
  "with", or be in such a phrase as "configured to flex" or "on top of the frame". "Coupled to pivot
  pin" and "on top of frame" are refused after such a part, but "configured to pivot" passes even
  after "a pivot".
- "One of the ports" is a count, and is refused as a subject or an item, but "coupled to one of the
  ports" passes, as a feature of "the ports". "A first one of the ports" and "a group of the ports"
  are counts too, but "a gear set of the drive" is a part, since its owner is singular.
- "A filter upstream and downstream of the pump" is refused, unless "that is" comes after the name.

### Verbs and subjects
- The only plural verbs are "are", "have", "comprise", "include" and "define", so "wherein the jaws
  grip the nut" is refused.
- "Defining", "defines" and "define" list parts only just before an article or a colon, and with no
  word such as "for", "to" or "partially" before them. "A cavity defining wall" is still one name.
- An unknown verb is refused before "aligned with" and the like, or a word of position, as in "the
  rod remains flush with" or "a second filter lies downstream of the pump".
- Where a clause could start, "the side plates with" is refused, and not `missing`, if no part in
  the text so far fits it. So is "the rod tip with", if one only fits "the rod". "A fastening means
  with" and a few other singulars in "-s" are names, and any other needs a hyphen.
- In "held on the frame and the cover with a bolt", the cover is an object, and starts no clause.
- Two parts can't share "made of", a verb such as "extending" or "coupled", or "with" and a
  measurement. But "the frame, the nut and the cap with a bolt" is a list.
- "A length and a width of the plate are 5 mm" is refused as a shared range, and so it is with
  "being", or with "is" if it follows a comma or a semicolon.

### Owners
- An owner is resolved before the part that it introduces, so "an inner tube of the tube" is sound.
  A list's owner is resolved where it's written, and not again for each item.
- A description after "the tip of the rod" is about the tip. "Of a rod" names no owner, and is
  refused.
- "A face of the shaft having a slot" is the next item in a list or a relation if one is open, and
  otherwise starts a clause.
- A phrase with an owner and no range is refused if it would fit an earlier property, whether it has
  "a" or "the".
- A `duplicate` names the first part on the chain that it's a duplicate of.

### Lists
- Each colon starts a list, which uses semicolons or doesn't. With no colon, "further comprising"
  and the like go on with their owner's latest list.
- A list with a colon that's inside another ends after its "and" too, so a later semicolon leads to
  the outer list. A bare measurement is still the inner owner's until a part goes to the outer list.
  In "a rod having a head including: a slot; and a hole; and a nut", the nut is the rod's. In "a box
  having a top and further having: a side; and a lid", the lid is the invention's.
- Before the next semicolon, "a housing, the housing having" opens the item's own list, as "a
  housing having" does. The list of a part that the item is only "coupled to" isn't the item's own.
  In "; a housing made of steel and further defining a port", the port is the invention's, since the
  housing has opened no list to go on with.
- An aside's list takes in later parts as any list does. An item between semicolons keeps a list
  that its aside opened, so in "; a rod, which has a tip, and having a head", the head is the rod's.
- After "between" and a plural, "and a bell" is the next part in the list.
- In "has a tip held on a frame with a screw and a length of 5 mm", the length goes on with the list
  of "has", as it does after "has a tip, which has a hole, and".

### Limits whose part is unclear
- A measurement is refused if it could be a part's or its owner's, as after "a rod having a length
  of 5 mm, a nut, and" or "a rod having a tip and further having". In the own list of an item
  between semicolons, such a measurement isn't refused, though a material that's in doubt still is.
- In "a tool comprising a chain engaging the cog and a ring", the chain may engage the ring, so a
  limit for the tool is refused until a semicolon, a new clause, "further comprising" or the main
  clause's next verb. A comma after "the cog" removes the doubt, but one after "a cog" doesn't.
- A limit is refused after "comprising a rod between a seat, which is flat, and a fork". So is one
  for the rod after "a tool comprising a rod held on the frame with a screw, a cap, and a pin",
  since the cap may be the tool's.

### Ranges and materials
- "Between" and "to" include both ends. A number has at most 9 decimal places, and is refused above
  about 9.2 billion.
- An amount in words ("ten mm") is refused, but "two feet" and "two meters" are parts.
- A range is refused as relative only before "than", "plus", "minus" or "times", or before a word
  and "than", as in "5 mm greater than the rod".
- "Has the diameter of" is resolved as "the diameter of the rod" is. An empty range still names its
  property. `--show` lists a range whose property is ambiguous with those that don't resolve.
- Two ranges for one property in one claim both apply. A second list of materials has to be within
  the first, even in one claim.
- A limit on a reference that doesn't resolve binds no part on that chain.
- "Aluminium" is "aluminum" in any material's name, as in "aluminium alloy".
- "The material of the rod is" gives no material if a verb or a preposition comes next.
- "Comprises a plastic" introduces a part, and gives no material. "Constructed of a plastic", "is
  of a plastic" and "entirely steel" are refused.

### Repeats
- A limit is a repeat if one inherited list of materials is within it, or if each end of its range
  follows from an inherited range. So a claim that only broadens a limit is both `broader` and
  `redundant`. Inheriting a contradiction doesn't make everything a repeat.
- "Between the seat and the fork" isn't a repeat of "between the fork and the seat", nor is
  "downstream of the pump" of "downstream from the pump". "A tip of the rod" doesn't say "the rod
  has the tip", so a later claim that does isn't a repeat.
