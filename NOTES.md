# Notes

## Open questions
- **Does the rule for dropped articles cover "to" and "of"?** We say yes, besides "as", "at", "by",
  "for", "from", "in", "than" and "with". So "coupled to pivot pin" and "on top of frame" are refused
  after such a part. But "to" after a word like "configured" leads to a verb, so "configured to
  pivot" passes even after "a pivot".
- **Are "aluminum" and "aluminium" one material?** We say no, since the list only makes each a kind
  of metal. One contradicts the other, unless the file defines each as a kind of the other.
- **Must rule 9 hold for any set at all?** Sets that are built to defeat the merging of chains miss
  it. README.md says which, and by how much.

## Rules that must always hold
1. A reference passes only if it fits exactly one earlier part on every chain of parent claims.
2. A part, a property or a limit that's only in a sibling claim never counts.
3. A range that reaches outside a range that it inherits, on any chain, is always reported, whether
   either has the property's short name or its full one.
4. Limits on one part that can't all be met are always reported.
5. A claim that only repeats a parent is reported, and one that narrows it never is.
6. A chain that a finding names is a real chain of that claim, and has the fault.
7. Text outside the language is refused with its place. It's never skipped or passed as clean.
8. "The" before a property is ambiguous just when it fits several of that part's on some chain.
9. 200 claims that each depend on any preceding claim are checked in about a second or less.

## Other rules
- If any claim can't be read, the first error in each such claim is printed, and nothing is checked.
  A parent that's absent, later or joined by "and" is such an error. The parts of an unreadable
  claim don't count when a later claim drops an article.
- Claim numbers have to rise, and may have gaps.
- A dependent claim's opening words have to name the invention, and not one of its parts.
- "The wheel" is ambiguous after "a wheel" and "a spare wheel". An exact match gets no preference.
- A name's end is found from word lists. So "a second rod press fitted into the frame" names a
  "second rod press", and "a second rod adjacent frame" is all one name.
- A word with no article may follow only "as", "at", "by", "for", "from", "in", "of", "than" and
  "with", or be in such a phrase as "configured to flex" or "on top of the frame".
- Singular and plural are different names. The only plural verbs are "are", "have", "comprise" and
  "include", so "wherein the jaws grip the nut" is refused.
- "Between the seat and the fork" isn't a repeat of "between the fork and the seat". After "between"
  and a plural, "and a bell" is the next part in the list.
- A measurement is refused if it could be a part's or its owner's, as after "a rod having a length
  of 5 mm, a nut, and" or "a rod having a tip and further having".
- In "a tool comprising a chain engaging the cog and a ring", the chain may engage the ring, so a
  limit for the tool is refused until a semicolon, a new clause, "further comprising" or the main
  clause's next verb. A comma after "the cog" removes the doubt, but one after "a cog" doesn't.
- "Has the diameter of" is resolved as "the diameter of the rod" is. An empty range still names its
  property. `--show` lists a range whose property is ambiguous with those that don't resolve.
- Each range is judged as it's written, and an end that it leaves out is unbounded, even below zero.
  So "at least 15 mm" reaches outside an inherited "between 10 and 20 mm".
- "Between" and "to" include both ends. A number has at most 9 decimal places, and is refused above
  about 9.2 billion.
- A verb in "-ing" with no article after it is part of a name, so "a brake engaging rear wheel" is
  one part, as "a first locking pin" is.
- A name of several words can't end with an adverb or a verb in "-ed", so "a power take-off" needs
  its hyphen. No name can have the word "claim", or one that starts with "there".
- An amount in words ("ten mm") and a relative range ("5 mm greater than the rod") are refused. But
  "two feet" and "two meters" are parts.
- Two ranges for one property in one claim both apply, and only have to overlap. A second list of
  materials has to be within the first, even in one claim.
- Two materials are different unless one is a kind of the other, by a definition or because its
  name ends with the other's, as "stainless steel" does.
- "Comprises a plastic" introduces a part, and gives no material. "Constructed of a plastic", "is
  of a plastic" and "entirely steel" are refused.
- A limit on a reference that doesn't resolve binds no part on that chain. The reference is reported.
- A claim that introduces a part is never redundant. One that only broadens a limit is both
  `broader` and `redundant`.
- A claim that narrows only some of a parent's chains adds something. Each of a claim's own parents
  is judged separately.
- A limit is a repeat if one inherited list of materials is within it, or if each end of its range
  follows from an inherited range. Inheriting a contradiction doesn't make everything a repeat.
