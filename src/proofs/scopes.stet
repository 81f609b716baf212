// Proves that a Scope resolves each watched mention as the whole list of a chain's parts does.
part of scopes

// Each of these first functions says what a method works out.
pub spec fn Sketch.answers(self, mention: Mention) -> Bool {
  (mention.role.introduces or @place is not some(place) or place < mention.start)
    and any watched in @suits { covers(watched, mention) }
}

pub spec fn tally(sketches: [Sketch], mention: Mention) -> Int {
  sketches.count(sketch => sketch.answers(mention))
}

pub spec fn is_resolved(sketches: [Sketch], mention: Mention) -> Bool {
  tally(sketches, mention) == 1
    and (mention.role.introduces
      or mention.owner is not some(owner)
      or is_resolved(sketches, owner))
}

pub spec fn has_crowd(sketches: [Sketch], mention: Mention) -> Bool {
  tally(sketches, mention) >= 2
    or (not mention.role.introduces and mention.owner is some(owner) and has_crowd(sketches, owner))
}

pub spec fn is_meant(sketches: [Sketch], mention: Mention, target: Mention) -> Bool {
  if mention.role.introduces {
    return any sketch in sketches { sketch.place == mention.place and sketch.answers(target) }
  }

  (any sketch in sketches { sketch.answers(mention) and sketch.answers(target) })
    and is_resolved(sketches, mention)
}

pub spec fn seems_to_suit(sketches: [Sketch], part: Mention, watched: Mention) -> Bool {
  if not watched.points_to(part) { return false }
  if watched.role.introduces or watched.owner is not some(written) { return true }
  part.owner is some(given) and is_meant(sketches, given, written)
}

pub spec fn new_sketch(sketches: [Sketch], watch: Watch, part: Mention) -> Sketch {
  suited = watch.mentions.filter(watched => seems_to_suit(sketches, part, watched))
  Sketch { place: part.place, suits: suited }
}

pub spec fn reading(known: [Sketch], watch: Watch, mentions: [Mention]) -> [Sketch] {
  last = mentions.last() else return known
  before = reading(known, watch, mentions[..mentions.size - 1])
  if not last.role.introduces { return before }
  sketch = new_sketch(before, watch, last)
  if sketch.suits.size == 0 { before } else { before + [sketch] }
}

pub spec fn Sketch.trimmed(self, end: Place) -> Sketch {
  Sketch { place: none, suits: @suits.filter(watched => watched.start > end) }
}

pub spec fn kept_after(sketches: [Sketch], end: Place) -> [Sketch] {
  last = sketches.last() else return []
  kept = kept_after(sketches[..sketches.size - 1], end)
  is_needed = any watched in last.trimmed(end).suits { tally(kept, watched) < 2 }
  if is_needed { kept + [last.trimmed(end)] } else { kept }
}

// Whether the sketch is right about the part, for each watched mention from `from` on.
spec fn Sketch.is_of(self, watch: Watch, part: Part, from: Place) -> Bool {
  (every watched in @suits { watch.mentions.has(watched) and suits(watched, part) })
    and (every watched in watch.mentions {
      watched.start < from or not suits(watched, part) or @suits.has(watched)
    })
    and if @place is some(place) { place == part.mention.place } else { part.mention.place < from }
}

pub spec fn is_live(watch: Watch, mention: Mention, from: Place) -> Bool {
  is_watched(watch.mentions, mention) and from <= mention.start
}

spec fn are_drawn_from(sketches: [Sketch], watch: Watch, all: [Part], from: Place) -> Bool {
  every sketch in sketches {
    any part in all { sketch.is_of(watch, part, from) }
  }
}

spec fn are_counted(sketches: [Sketch], watch: Watch, all: [Part], from: Place) -> Bool {
  every mention: Mention {
    if is_live(watch, mention, from) {
      min(tally(sketches, mention), 2) == min(count_suiting(all, mention), 2)
    }
  }
}

spec fn has_latest(sketches: [Sketch], watch: Watch, all: [Part], from: Place) -> Bool {
  every part in all {
    part.mention.place < from
      or (every watched in watch.mentions { not suits(watched, part) })
      or any sketch in sketches { sketch.is_of(watch, part, from) }
  }
}

// Whether the sketches know enough of the parts for the claim that begins at `from`.
pub spec fn describe(sketches: [Sketch], watch: Watch, all: [Part], from: Place) -> Bool {
  are_drawn_from(sketches, watch, all, from)
    and are_counted(sketches, watch, all, from)
    and has_latest(sketches, watch, all, from)
}

// Whether the sketches answer rightly for each watched mention from `from` on.
pub spec fn are_right(
  sketches: [Sketch],
  set: ClaimSet,
  watch: Watch,
  all: [Part],
  from: Place,
) -> Bool {
  opaque
  watch.is_complete(set) and are_sound(set, all) and describe(sketches, watch, all, from)
}

proof fn sketch_is_right(sketch: Sketch, watch: Watch, part: Part, from: Place, mention: Mention) {
  require sketch.is_of(watch, part, from), part.is_faithful(), from <= mention.start
  claim sketch.answers(mention) == (is_watched(watch.mentions, mention) and suits(mention, part))

  prove every watched in watch.mentions {
    if covers(watched, mention) {
      watched.start >= from
        and suits(mention, part)
          == (suits(watched, part)
            and (mention.role.introduces or part.mention.place < mention.start))
    }
  } by {
    watches.cover_suits_alike(watched, mention, part)
  }
}

pub proof fn mention_is_resolved(
  sketches: [Sketch],
  set: ClaimSet,
  watch: Watch,
  all: [Part],
  from: Place,
  mention: Mention,
) {
  require are_right(sketches, set, watch, all, from), is_live(watch, mention, from)
  claim min(tally(sketches, mention), 2) == min(count_suiting(all, mention), 2)
  claim is_resolved(sketches, mention) == (meaning(all, mention) is not none)
  claim has_crowd(sketches, mention) == parts.is_crowded(all, mention)

  parts.fitting_is_suiting(set, all, mention)
  if not mention.role.introduces and mention.owner is some(owner) {
    watches.owner_is_watched(watch, set, mention)
    mention_is_resolved(sketches, set, watch, all, from, owner)
  }
}

proof fn reference_is_judged(
  sketches: [Sketch],
  set: ClaimSet,
  watch: Watch,
  all: [Part],
  from: Place,
  mention: Mention,
  target: Mention,
) {
  require are_right(sketches, set, watch, all, from), is_live(watch, target, from)
  require not mention.role.introduces, from <= mention.start
  claim is_meant(sketches, mention, target)
    == (is_watched(watch.mentions, mention) and means_suitor(all, mention, target))

  prove are_drawn_from(sketches, watch, all, from)

  if not is_watched(watch.mentions, mention) { return }

  mention_is_resolved(sketches, set, watch, all, from, mention)
  parts.fitting_is_suiting(set, all, mention)
  meant = meaning(all, mention) else return
  prove any sketch in sketches { sketch.answers(mention) }
  prove every sketch in sketches {
    if sketch.answers(mention) { sketch.answers(target) == suits(target, meant) }
  } by {
    if all.first_where(part => sketch.is_of(watch, part, from)) is some(part) {
      sketch_is_right(sketch, watch, part, from, mention)
    }
  }
}

proof fn introduction_is_judged(
  sketches: [Sketch],
  set: ClaimSet,
  watch: Watch,
  all: [Part],
  from: Place,
  mention: Mention,
  target: Mention,
) {
  require are_right(sketches, set, watch, all, from), is_live(watch, target, from)
  require mention.role.introduces, from <= mention.start
  require every part in all {
    part.mention.place != mention.place or part.mention == mention
  }

  claim is_meant(sketches, mention, target) == means_suitor(all, mention, target)

  parts.introduction_resolves(set, all, mention)

  meant = meaning(all, mention) else return
  if not suits(target, meant) { return }
  watched = watch.mentions.first_where(other => covers(other, target)) else return
  watches.cover_suits_alike(watched, target, meant)
}

// Whether the mention resolves, to a part that suits the target.
pub spec fn means_suitor(all: [Part], mention: Mention, target: Mention) -> Bool {
  meaning(all, mention) is some(part) and suits(target, part)
}

// Whether each part is from an earlier claim than `next`, or is one of its own.
pub spec fn end_with(all: [Part], next: Claim) -> Bool {
  every part in all {
    part.mention.place < next.place or next.mentions.has(part.mention)
  }
}

pub proof fn mention_is_judged(
  sketches: [Sketch],
  set: ClaimSet,
  watch: Watch,
  all: [Part],
  next: Claim,
  mention: Mention,
  target: Mention,
) {
  require are_right(sketches, set, watch, all, next.place), is_live(watch, target, next.place)
  require set.claims.has(next), next.mentions.has(mention), end_with(all, next)
  claim is_meant(sketches, mention, target)
    == ((mention.role.introduces or is_watched(watch.mentions, mention))
      and means_suitor(all, mention, target))

  if mention.role.introduces {
    introduction_is_judged(sketches, set, watch, all, next.place, mention, target)
  } else {
    reference_is_judged(sketches, set, watch, all, next.place, mention, target)
  }
}

proof fn suitor_is_recognized(
  sketches: [Sketch],
  set: ClaimSet,
  watch: Watch,
  known: [Part],
  next: Claim,
  mention: Mention,
  watched: Mention,
) {
  require are_right(sketches, set, watch, known, next.place), end_with(known, next)
  require set.claims.has(next), next.mentions.has(mention), mention.role.introduces
  require new_part(known, mention).is_faithful(), new_part(known, mention).is_from(set)
  require watches.has_owners_of(watch.mentions, set, watched)
  claim seems_to_suit(sketches, mention, watched) == suits(watched, new_part(known, mention))

  if watched.role.introduces or not watched.points_to(mention) { return }
  written = watched.owner else return
  given = mention.owner else return
  mention_is_judged(sketches, set, watch, known, next, given, written)
}

proof fn sketch_is_added(
  sketches: [Sketch],
  watch: Watch,
  known: [Part],
  from: Place,
  sketch: Sketch,
  part: Part,
) {
  require describe(sketches, watch, known, from),
    part.is_faithful(),
    sketch.is_of(watch, part, from)
  require from <= part.mention.place

  spec added = if sketch.suits.size == 0 { sketches } else { sketches + [sketch] }
  claim describe(added, watch, known + [part], from)

  prove every mention: Mention {
    if is_live(watch, mention, from) {
      min(tally(added, mention), 2) == min(count_suiting(known + [part], mention), 2)
    }
  } by {
    sketch_is_right(sketch, watch, part, from, mention)
  }
}

proof fn part_is_read(
  sketches: [Sketch],
  set: ClaimSet,
  watch: Watch,
  known: [Part],
  next: Claim,
  mention: Mention,
) {
  require are_right(sketches, set, watch, known, next.place), end_with(known, next)
  require set.claims.has(next), next.mentions.has(mention), mention.role.introduces
  require are_sound(set, known + [new_part(known, mention)])

  spec sketch = new_sketch(sketches, watch, mention)
  spec added = if sketch.suits.size == 0 { sketches } else { sketches + [sketch] }
  claim are_right(added, set, watch, known + [new_part(known, mention)], next.place)

  part = new_part(known, mention)
  prove every watched in watch.mentions {
    seems_to_suit(sketches, mention, watched) == suits(watched, part)
  } by {
    suitor_is_recognized(sketches, set, watch, known, next, mention, watched)
  }

  sketch_is_added(sketches, watch, known, next.place, sketch, part)
}

proof fn claim_is_read(
  sketches: [Sketch],
  set: ClaimSet,
  watch: Watch,
  known: [Part],
  next: Claim,
  count: Int,
) {
  require are_right(sketches, set, watch, known, next.place), are_sound(set, known)
  require set.claims.has(next), 0 <= count <= next.mentions.size
  require every part in known { part.mention.place < next.place }

  spec all = parts_after(known, next.mentions[..count])
  claim are_right(reading(sketches, watch, next.mentions[..count]), set, watch, all, next.place)
  claim end_with(all, next)

  if count == 0 { return }
  claim_is_read(sketches, set, watch, known, next, count - 1)
  parts.claim_is_sound(set, known, next, count)
  mention = next.mentions[count - 1]
  before = parts_after(known, next.mentions[..count - 1])
  if mention.role.introduces {
    seen = reading(sketches, watch, next.mentions[..count - 1])
    part_is_read(seen, set, watch, before, next, mention)
  }
}

proof fn kept_are_trimmed(sketches: [Sketch], end: Place) {
  claim every kept in kept_after(sketches, end) {
    any sketch in sketches { kept == sketch.trimmed(end) }
  }

  if sketches.size > 0 { kept_are_trimmed(sketches[..sketches.size - 1], end) }
}

proof fn cover_counts_no_more(kept: [Sketch], watched: Mention, mention: Mention) {
  require covers(watched, mention), every sketch in kept { sketch.place is none }
  claim tally(kept, watched) <= tally(kept, mention)

  last = kept.last() else return
  cover_counts_no_more(kept[..kept.size - 1], watched, mention)
  if last.suits.first_where(other => covers(other, watched)) is some(other) {
    watches.covers_in_turn(other, watched, mention)
  }
}

// A sketch is only dropped if two others answer for each of its mentions.
proof fn tally_is_kept(sketches: [Sketch], end: Place, mention: Mention) {
  require end < mention.start
  require every sketch in sketches { sketch.place is not some(place) or place <= end }
  claim min(tally(kept_after(sketches, end), mention), 2) == min(tally(sketches, mention), 2)

  last = sketches.last() else return
  start = sketches[..sketches.size - 1]
  tally_is_kept(start, end, mention)
  kept_are_trimmed(start, end)
  prove last.trimmed(end).answers(mention) == last.answers(mention)
  if last.trimmed(end).suits.first_where(other => covers(other, mention)) is some(watched) {
    cover_counts_no_more(kept_after(start, end), watched, mention)
  }
}

proof fn claim_is_passed(
  sketches: [Sketch],
  set: ClaimSet,
  watch: Watch,
  all: [Part],
  next: Claim,
  from: Place,
) {
  require are_right(sketches, set, watch, all, next.place), next.place <= next.end < from
  require every part in all { part.mention.place <= next.end }
  claim are_right(kept_after(sketches, next.end), set, watch, all, from)

  kept = kept_after(sketches, next.end)
  prove are_drawn_from(sketches, watch, all, next.place)
  kept_are_trimmed(sketches, next.end)
  prove every sketch in sketches {
    any part in all { sketch.trimmed(next.end).is_of(watch, part, from) }
  } by {
    if all.first_where(part => sketch.is_of(watch, part, next.place)) is some(part) {
      prove sketch.trimmed(next.end).is_of(watch, part, from)
    }
  }

  prove every mention: Mention {
    if is_live(watch, mention, from) {
      min(tally(kept, mention), 2) == min(count_suiting(all, mention), 2)
    }
  } by {
    tally_is_kept(sketches, next.end, mention)
  }
}

// What a scope has kept after passing each claim of a chain.
pub spec fn kept_on(set: ClaimSet, chain: [Size], watch: Watch) -> [Sketch] {
  last = chain.last() else return []
  if last >= set.claims.size { return [] }
  before = kept_on(set, chain[..chain.size - 1], watch)
  kept_after(reading(before, watch, set.claims[last].mentions), set.claims[last].end)
}

// What it has once it has read the chain's last claim, and not yet passed it.
pub spec fn view_on(set: ClaimSet, chain: [Size], watch: Watch) -> [Sketch] {
  last = chain.last() else return []
  if last >= set.claims.size { return [] }
  reading(kept_on(set, chain[..chain.size - 1], watch), watch, set.claims[last].mentions)
}

pub proof fn chain_is_read(set: ClaimSet, chain: [Size], last: Int, watch: Watch) {
  require set.is_chain_to(chain, last), watch.is_complete(set)

  spec all = parts_on(set, chain)
  claim are_right(view_on(set, chain, watch), set, watch, all, set.claims[last].place)
  claim end_with(all, set.claims[last])
  claim every from: Place {
    if set.claims[last].end < from { are_right(kept_on(set, chain, watch), set, watch, all, from) }
  }

  next = set.claims[last]
  start = chain[..chain.size - 1]
  if chain.size > 1 { chain_is_read(set, start, chain[chain.size - 2], watch) }
  claim_is_read(
    kept_on(set, start, watch),
    set,
    watch,
    parts_on(set, start),
    next,
    next.mentions.size,
  )
  prove every from: Place {
    if next.end < from { are_right(kept_on(set, chain, watch), set, watch, all, from) }
  } by {
    claim_is_passed(view_on(set, chain, watch), set, watch, all, next, from)
  }
}

// `all` has the parts of a chain that starts with this one, and on which the target resolves.
pub proof fn same_part_is_recognized(
  set: ClaimSet,
  chain: [Size],
  last: Int,
  all: [Part],
  watch: Watch,
  mention: Mention,
  target: Mention,
) {
  require set.is_chain_to(chain, last), set.claims[last].mentions.has(mention)
  require are_sound(set, all), parts.leads_to(parts_on(set, chain), all, set.claims[last].end)
  require watch.is_complete(set), is_live(watch, target, set.claims[last].place)
  require meaning(all, target) is not none
  require watch.has_if_shared(set, mention, target)
  claim is_meant(view_on(set, chain, watch), mention, target)
    == parts.are_same_part(all, target, mention)

  next = set.claims[last]
  seen = parts_on(set, chain)
  chain_is_read(set, chain, last, watch)
  mention_is_judged(view_on(set, chain, watch), set, watch, seen, next, mention, target)
  parts.later_parts_are_ignored(seen, all, mention)
  parts.fitting_is_suiting(set, all, mention)
  parts.fitting_is_suiting(set, all, target)
}

// What a scope has at the end of a chain, on its way to a mention at `goal`.
pub spec fn sketches_on(set: ClaimSet, chain: [Size], watch: Watch, goal: Place) -> [Sketch] {
  last = chain.last() else return []
  if last < set.claims.size and set.claims[last].end < goal {
    kept_on(set, chain, watch)
  } else {
    view_on(set, chain, watch)
  }
}

// Whether a state is that of a chain, where it gave up only if `needed` is crowded.
pub spec fn is_state_of(
  state: Scope?,
  set: ClaimSet,
  chain: [Size],
  watch: Watch,
  goal: Place,
  needed: Frozen<Mention>?,
) -> Bool {
  scope =
    state else return needed is some(mention) and parts.is_crowded(parts_on(set, chain), mention)
  scope.sketches == sketches_on(set, chain, watch, goal)
}

// What `advance` works out.
pub spec fn is_advance(
  after: Scope?,
  before: Scope?,
  watch: Watch,
  next: Claim,
  goal: Place,
  needed: Frozen<Mention>?,
) -> Bool {
  scope = before else return after is none
  view = reading(scope.sketches, watch, next.mentions)
  if needed is some(mention) and has_crowd(view, mention) { return after is none }
  after is some(here)
    and here.sketches == if next.end < goal { kept_after(view, next.end) } else { view }
}

pub proof fn advance_is_right(
  after: Scope?,
  before: Scope?,
  set: ClaimSet,
  chain: [Size],
  last: Int,
  watch: Watch,
  goal: Place,
  needed: Frozen<Mention>?,
) {
  require set.is_chain_to(chain, last), watch.is_complete(set), set.claims[last].place <= goal
  require needed is not some(mention) or is_live(watch, mention, goal)
  require is_state_of(before, set, chain[..chain.size - 1], watch, goal, needed)
  require is_advance(after, before, watch, set.claims[last], goal, needed)
  claim is_state_of(after, set, chain, watch, goal, needed)
  claim if before is some(scope) {
    reading(scope.sketches, watch, set.claims[last].mentions) == view_on(set, chain, watch)
  }

  start = chain[..chain.size - 1]
  mention = needed else return
  if before is none {
    parts.parts_are_added(parts_on(set, start), set.claims[last].mentions)
    parts.crowd_stays(parts_on(set, start), parts_on(set, chain), mention)
    return
  }

  chain_is_read(set, chain, last, watch)
  view = view_on(set, chain, watch)
  mention_is_resolved(view, set, watch, parts_on(set, chain), set.claims[last].place, mention)
}
