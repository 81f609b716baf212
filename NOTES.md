# Notes

## Open questions
- **Is "the wheel" ambiguous after "a wheel" and "a spare wheel"?** We say yes. A reference fits
  every part whose name ends with its words, and an exact match gets no preference.
- **Does "at least 15 mm" reach outside an inherited "between 10 and 20 mm"?** We say yes. Each
  range is judged as it's written, and an end that it leaves out is unbounded, even below zero.
- **Does a claim add nothing if it narrows only some of its parent's chains?** We say that it adds
  something, since it does narrow that parent. Each of a claim's own parents is judged separately.

## Rules that must always hold
1. A reference passes only if it fits exactly one earlier part on every chain of parent claims.
2. A part or a limit that's only in a sibling claim never counts.
3. A range that reaches outside a range that it inherits, on any chain, is always reported.
4. Limits on one part that can't all be met are always reported.
5. A claim that only repeats a parent is reported, and one that narrows it never is.
6. A chain that a finding names is a real chain of that claim, and has the fault.
7. Text outside the language is refused with its place. It's never skipped or passed as clean.
