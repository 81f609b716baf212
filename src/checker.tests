// Compares the checker with a model that lists every chain, and reads each from the top. The model
// keeps a limit as the set of values that it allows, and shares no code with the checker.
import random
import ./parser

type Subject = invention | new(Text) | known(Text)

// `aspect` is "length", "material" or "relation". Only a relation has an object.
data Said { aspect: Text, text: Text, allowed: Set<Int> = Set(), object: Text? = none }
data Phrase { line: Int, subject: Subject, said: Said? }
data Draft { line: Int, name: Text, parents: List<Size>, phrases: List<Phrase> }

const names = ["rod", "red rod", "blue rod", "long red rod", "short red rod", "nut"]

fn any_name(edit rng: random.Rng) -> Text { names[rng.below(names.size)] }

// Lengths are counted in halves, so that there's a value between any two ends.
fn any_said(edit rng: random.Rng) -> Said {
  low = rng.below(3)
  high = low + rng.below(3)
  (text, first, last) = match rng.below(8) {
    0 => ("more than {low} cm", 2 * low + 1, 9)
    1 => ("at most {high * 10} mm", -1, 2 * high)
    2 => ("at least {low} cm but less than {high} cm", 2 * low, 2 * high - 1)
    3 | 4 => ("{low} to {high} cm", 2 * low, 2 * high)
    5 => {
      object = any_name(edit rng)
      return Said { aspect: "relation", text: "being coupled to the {object}", object }
    }
    else => {
      metals = ["tin", "brass", "steel", "zinc", "lead"]
      return Said {
        aspect: "material",
        text: "being made of {metals[low]} or {metals[high]}",
        allowed: Set.of([low, high]),
      }
    }
  }

  allowed = Set.of(List.filled_by(last - first + 1, offset => first + offset))
  Said { aspect: "length", text: "having a length of {text}", allowed }
}

// Returns some claims and their text, which has a line for each phrase.
fn any_drafts(edit rng: random.Rng) -> (List<Draft>, Text) {
  var drafts = List<Draft>(), lines = List<Text>(), used = List<Text>()
  for at in 0..2 + rng.below(7) {
    var parents = List.filled_by(at, parent => Size(parent))
    parents.retain(parent => parent + 1 == at and rng.below(4) > 0 or rng.below(3) == 0)
    name = if parents.is_empty() { any_name(edit rng) } else { copy drafts[parents[0]].name }
    used.push(name)
    numbers = parents.map(parent => "{parent + 1}").join(" or ")
    lines.push(
      if parents.is_empty() {
        "{at + 1}. A {name}"
      } else {
        "{at + 1}. The {name} of claim {numbers}"
      }
    )
    var draft = Draft { line: lines.size, name, parents, phrases: [] }
    for _ in 0..rng.below(3) {
      (phrase, text) = any_phrase(edit rng, edit used, lines.size + 1)
      draft.phrases.push(phrase)
      lines.push(text)
    }

    lines.push(".")
    drafts.push(draft)
  }

  (drafts, lines.join("\n"))
}

fn any_phrase(edit rng: random.Rng, edit used: List<Text>, line: Int) -> (Phrase, Text) {
  said = any_said(edit rng)
  choice = rng.below(8)
  if choice == 0 {
    return (Phrase { line, subject: :invention, said }, "; {said.text}")
  }

  if choice <= 2 {
    name = any_name(edit rng)
    used.push(name)
    if choice == 1 {
      return (Phrase { line, subject: :new(name), said: none }, "; further comprising a {name}")
    }

    return (Phrase { line, subject: :new(name), said }, "; further comprising a {name} {said.text}")
  }

  words = used[rng.below(used.size)].words().list()
  name = words[rng.below(words.size)..].join(" ")
  (Phrase { line, subject: :known(name), said }, "; the {name} {said.text}")
}

fn all_chains(drafts: [Draft], last: Size) -> List<List<Size>> {
  if drafts[last].parents.is_empty() { return [[last]] }
  drafts[last].parents.flat_map(parent => all_chains(drafts, parent).map(chain => chain + [last]))
}

data Stated { parts: List<Int>, said: Said, line: Int }

// One chain, as far as it's been read. `faults` and `adds` are about the latest claim.
data Reading {
  parts: List<Text> = [],
  stated: List<Stated> = [],
  faults: Set<(Int, Text)> = Set(),
  adds: Bool = false,
  inherits_fault: Bool = false,
}

fn Reading.resolve(edit self, name: Str, among: Int, line: Int) -> Int? {
  found = List.filled_by(among, at => at).filter(at => " {@parts[at]}".ends_with(" {name}"))
  if found.size == 1 { return found[0] }
  @faults.add((line, if found.is_empty() { "missing" } else { "ambiguous" }))
  none
}

fn Reading.read_draft(edit self, draft: Draft) {
  @inherits_fault = @inherits_fault or not @faults.is_empty()
  @faults = Set()
  @adds = draft.parents.is_empty()
  if @adds { @parts.push(draft.name) }
  invention = @resolve(draft.name, min(@parts.size, 1), draft.line)
  for phrase in draft.phrases {
    subject: Int? = match phrase.subject {
      :invention => invention
      :known(name) => @resolve(name, @parts.size, phrase.line)
      :new(name) => {
        if @parts.has(name) { @faults.add((phrase.line, "duplicate")) }
        @parts.push(name)
        @adds = true
        @parts.size - 1
      }
    }

    said = phrase.said else continue
    var parts: List<Int?> = [subject]
    if said.object is some(name) { parts.push(@resolve(name, @parts.size, phrase.line)) }
    if said.aspect == "length" and said.allowed.is_empty() {
      @faults.add((phrase.line, "contradictory"))
    }

    if parts.any(part => part is none) {
      @adds = true
    } else {
      @state(Stated { parts: parts.filter_map(part => part), said, line: phrase.line }, draft.line)
    }
  }
}

fn Reading.state(edit self, take new: Stated, claim_line: Int) {
  allowed = new.said.allowed
  var inherited = List<Set<Int>>()
  for earlier in @stated.filter(
    other => other.parts == new.parts and other.said.aspect == new.said.aspect
  ) {
    before = earlier.said.allowed
    is_inherited = earlier.line < claim_line
    if is_inherited { inherited.push(before) }
    if new.said.aspect == "relation" { continue }
    if not allowed.has_any(before) {
      @faults.add((new.line, "contradictory"))
    } else if not before.has_all(allowed) and (is_inherited or new.said.aspect == "material") {
      @faults.add((new.line, "broader"))
    }
  }

  is_repeat = if new.said.aspect == "length" {
    inherited.any(values => values.all(value => allowed.any(low => low <= value)))
      and inherited.any(values => values.all(value => allowed.any(high => value <= high)))
  } else {
    inherited.any(values => allowed.has_all(values))
  }

  // Unless the inherited limits already conflict, a repeat is just a limit that rules nothing out.
  rules_nothing_out = inherited.first() is some(first)
    and first.all(value => allowed.has(value) or inherited.any(values => not values.has(value)))
  if not @inherits_fault and is_repeat != rules_nothing_out {
    panic("two views of a repeat differ")
  }

  if not is_repeat { @adds = true }
  @stated.push(new)
}

fn read_chain(drafts: [Draft], chain: [Size]) -> Reading {
  var reading = Reading {}
  for at in chain { reading.read_draft(drafts[at]) }
  reading
}

test "the findings are those of a model that reads every chain" {
  set_time_limit(120s)
  var rng = random.new(1), seen = Map<Text, Int>()
  for _ in 0..3000 {
    (drafts, text) = any_drafts(edit rng)
    var faults = Set<(Int, Text)>(), reported = Set<(Int, Text)>()
    for at, draft in drafts {
      for chain in all_chains(drafts, at) { faults.add_all(read_chain(drafts, chain).faults) }
      for parent in draft.parents {
        if all_chains(drafts, parent).all(chain => not read_chain(drafts, chain + [at]).adds) {
          faults.add((draft.line, "it adds nothing to claim {parent + 1}"))
        }
      }
    }

    for finding in check(parser.parse(text)) {
      seen.increment(finding.kind.name)
      if finding.kind == :redundant {
        reported.add((finding.place.line, finding.message))
      } else {
        fault: (Int, Text) = (finding.place.line, finding.kind.name)
        reported.add(fault)
        expect (text, read_chain(drafts, finding.chain).faults.has(fault)) == (text, true)
      }
    }

    expect (text, reported) == (text, faults)
  }

  // Every kind but `incomparable` came up often.
  expect seen.count((_, count) => count >= 100) == 6
}
