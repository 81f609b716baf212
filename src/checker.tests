// Compares the checker with a model that lists every chain, and reads each from the top. The model
// keeps a limit as the set of values that it allows, and shares no code with the checker.
import random
import ./helpers { findings_by_line }
import ./parser

// A known part's words, and a new one's owner, may have "of the" in them. A `listed` part is in the
// list of the latest `new` one.
type Subject = invention | new(Text) | listed(Text) | owned(name: Text, owner: Text) | known(Text)

// With `measured`, most phrases give the invention a range, so that its properties pile up. With
// `owned`, parts have parts, and are named by their owners.
type Mode = plain | measured | owned

type Aspect = range | material | feature

// `label` is a range's property or a feature's words. Only a feature has objects. `clause` is
// another way to say it, with "PART" for the subject.
data Said {
  aspect: Aspect,
  text: Text,
  clause: Text? = none,
  label: Text = "",
  is_definite: Bool = false,
  dimension: Int = 0,
  allowed: Set<Int> = Set(),
  objects: List<Text> = [],
}

data Phrase { line: Int, subject: Subject, said: Said? }
data Draft { line: Int, number: Int, name: Text, parents: List<Size>, phrases: List<Phrase> }

const names = ["rod", "red rod", "blue rod", "long red rod", "short red rod", "nut"]

const property_names = [
  "diameter",
  "diameter",
  "diameter",
  "outer diameter",
  "outer diameter",
  "mean outer diameter",
  "inner diameter",
  "width",
]

// For each dimension, several ways to write the same five amounts.
const amounts: List<List<Text>> = [
  [
    "0 in;1 in;2 inches;3 in;4 in",
    "0 mm;25.4 mm;50.8 mm;76.2 mm;101.6 mm",
    "0 cm;2.54 cm;5.08 centimetres;0.0762 m;101,600 µm",
  ],
  ["0 kg;1 lb;2 pounds;48 oz;4 lb", "0 g;453.59237 g;32 oz;1.36077711 kg;64 ounces"],
  ["-5 °C;0 °C;5 °C;10 °C;15 °C", "23 °F;32 °F;278.15 K;50 degrees Fahrenheit;59 °F"],
  ["0 rpm;1 rpm;2 rpm;3 rpm;4 rpm"],
  ["0;1;2;3;4"],
]

// These add to the common materials, and say one thing that's known already.
const definitions = "Tin and brass are kinds of metal. Oak is a kind of wood."

// Each material, and the substances that it could be. 3, 5, 6 and 9 are those that have no name.
const substances: List<(Text, List<Int>)> = [
  ("metal", [0, 1, 2, 3, 7]),
  ("steel", [0, 1]),
  ("stainless steel", [0]),
  ("brass", [2]),
  ("plastic", [4, 5]),
  ("nylon", [4]),
  ("wood", [6, 8]),
  ("tin", [7]),
  ("oak", [8]),
  ("polymer", [4, 5, 9]),
  ("cork", [10]),
]

fn any_name(edit rng: random.Rng) -> Text { names[rng.below(names.size)] }

fn any_amount(edit rng: random.Rng, dimension: Int, step: Int) -> Text {
  ways = amounts[dimension]
  ways[rng.below(ways.size)].split(';').list()[step]
}

// Values are counted in half steps, so that there's one between any two ends.
fn any_range(edit rng: random.Rng) -> Said {
  dimension = if rng.below(4) > 0 { 0 } else { rng.below(amounts.size) }
  low = rng.below(3)
  high = low + rng.below(3)
  (from, to) = (any_amount(edit rng, dimension, low), any_amount(edit rng, dimension, high))
  (range, first, last) = match rng.below(8) {
    0 => ("more than {from}", 2 * low + 1, 9)
    1 => ("at most {to}", -1, 2 * high)
    2 => ("at least {from} but less than {to}", 2 * low, 2 * high - 1)
    3 => ("{from} or more", 2 * low, 9)
    4 => ("{to}", 2 * high, 2 * high)
    5 => ("between {from} and {to}", 2 * low, 2 * high)
    else => ("{from} to {to}", 2 * low, 2 * high)
  }

  label = property_names[rng.below(property_names.size)]
  is_definite = rng.below(2) == 0
  property = if is_definite { "the {label}" } else { "a {label}" }
  Said {
    aspect: :range,
    text: "having {property} of {range}",
    clause: "{property} of the PART is {range}",
    label,
    is_definite,
    dimension,
    allowed: Set.of(List.filled_by(last - first + 1, offset => first + offset)),
  }
}

fn any_material(edit rng: random.Rng) -> Said {
  var choices = List<Text>(), allowed = Set<Int>()
  for _ in 0..1 + rng.below(2) {
    (name, could_be) = substances[rng.below(substances.size)]
    choices.push(name)
    allowed.extend(could_be)
  }

  // Only a material that's common or defined can do without "made of".
  list = choices.join(" or ")
  clause: Text? = if choices[0] == "cork" { none } else { "the PART is {list}" }
  Said { aspect: :material, text: "being made of {list}", clause, allowed }
}

fn any_feature(edit rng: random.Rng) -> Said {
  (label, object_count) =
    [("hollow", 0), ("coupled to", 1), ("coupled to", 1), ("between", 2)][rng.below(4)]
  var objects = List<Text>()
  for _ in 0..object_count { objects.push(any_name(edit rng)) }
  words = "{label} {objects.map(name => "the {name}").join(" and ")}"
  Said { aspect: :feature, text: "being {words}", clause: "the PART is {words}", label, objects }
}

fn any_said(edit rng: random.Rng) -> Said {
  match rng.below(8) {
    0..=4 => any_range(edit rng)
    5 => any_feature(edit rng)
    else => any_material(edit rng)
  }
}

// Names the parents in one of the ways that fit them.
fn dependency(edit rng: random.Rng, drafts: [Draft], parents: [Size], canceled: Set<Int>) -> Text {
  if rng.below(3) == 0 {
    return "of claim {parents.map(parent => "{drafts[parent].number}").join(" or ")}"
  }

  if parents.size == drafts.size and rng.below(2) == 0 { return "according to any preceding claim" }
  var spans = List<(Int, Int)>()
  for parent in parents {
    number = drafts[parent].number

    // A span may take in the canceled claims on either side.
    var first = number, last = number
    while canceled.has(first - 1) and rng.below(4) > 0 { first -= 1 }
    while canceled.has(last + 1) and rng.below(2) > 0 { last += 1 }
    if spans.last() is some(span) and span.1 >= first - 1 {
      spans[spans.size - 1].1 = last
    } else {
      spans.push((first, last))
    }
  }

  written =
    spans.map(((first, last)) => if first == last { "{first}" } else { "{first} to {last}" })
  "of any one of claims {written.join(", ")}"
}

const status_labels = [
  "(Original)",
  "(Currently amended)",
  "(previously presented)",
  "(NEW)",
  "(Withdrawn)",
  "(Not Entered)",
]

fn any_cancellation(edit rng: random.Rng, first: Int, last: Int) -> Text {
  numbers = if first == last { "{first}" } else { "{first}{["-", ".-", "–"][rng.below(3)]}{last}" }
  "{numbers}. {["(Canceled)", "(Canceled).", "(cancelled)"][rng.below(3)]}"
}

// Returns some claims and their text, which has a line for each phrase. An amended text also has
// labels and canceled claims, of which the drafts know nothing.
fn any_drafts(edit rng: random.Rng, mode: Mode, is_amended: Bool) -> (List<Draft>, Text) {
  var drafts = List<Draft>(), lines: List<Text> = [definitions], used = List<Text>(), number = 0
  var canceled = Set<Int>()
  for at in 0..2 + rng.below(7) {
    while is_amended and rng.below(3) == 0 {
      first = number + if rng.below(8) == 0 { 2 } else { 1 }
      number = first + rng.below(3)
      for gone in first..=number { canceled.add(gone) }
      lines.push(any_cancellation(edit rng, first, number))
    }

    number += if rng.below(8) == 0 { 2 } else { 1 }
    label = if is_amended and rng.below(4) > 0 { " {status_labels[rng.below(6)]}" } else { "" }
    var parents = List.filled_by(at, parent => Size(parent))
    parents.retain(parent => parent + 1 == at and rng.below(4) > 0 or rng.below(3) == 0)
    name = if parents.is_empty() { any_name(edit rng) } else { copy drafts[parents[0]].name }
    used.push(name)
    opening = if parents.is_empty() or rng.below(4) > 0 { name } else { any_ending(edit rng, name) }
    lines.push(
      if parents.is_empty() {
        "{number}.{label} A {opening}"
      } else {
        "{number}.{label} The {opening} {dependency(edit rng, drafts, parents, canceled)}"
      }
    )
    var draft = Draft { line: lines.size, number, name: opening, parents, phrases: [] }
    for _ in 0..rng.below(4) + (if mode == :owned and at == 0 { 2 } else { 0 }) {
      if mode == :owned and rng.below(8) == 0 {
        for (phrase, text) in any_stretch(edit rng, edit used, lines.size + 1) {
          draft.phrases.push(phrase)
          lines.push(text)
        }

        continue
      }

      (phrase, text) = if mode == :owned and rng.below(8) > 0 {
        any_owned_phrase(edit rng, edit used, lines.size + 1)
      } else {
        any_phrase(edit rng, edit used, lines.size + 1, mode == :measured)
      }

      draft.phrases.push(phrase)
      lines.push(text)
    }

    lines.push(".")
    drafts.push(draft)
  }

  (drafts, lines.join("\n"))
}

fn any_ending(edit rng: random.Rng, name: Str) -> Text {
  words = name.words().list()
  words[rng.below(words.size)..].join(" ")
}

fn any_phrase(
  edit rng: random.Rng,
  edit used: List<Text>,
  line: Int,
  is_measured: Bool,
) -> (Phrase, Text) {
  said = if is_measured { any_range(edit rng) } else { any_said(edit rng) }
  choice = if is_measured and rng.below(3) > 0 { 0 } else { rng.below(8) }
  if choice == 0 {
    return (Phrase { line, subject: :invention, said }, "; {said.text}")
  }

  if choice <= 2 {
    name = any_name(edit rng)
    used.push(name)
    if choice == 1 {
      return (Phrase { line, subject: :new(name), said: none }, "; further comprising a {name}")
    }

    return (Phrase { line, subject: :new(name), said }, "; further comprising a {name} {said.text}")
  }

  whole = used[rng.below(used.size)]
  name = any_ending(edit rng, whole.cut_text(" of the ").0)
  phrase = Phrase { line, subject: :known(name), said }
  if choice <= 4 and said.clause is some(clause) {
    return (phrase, "; wherein {clause.replace("PART", name)}")
  }

  (phrase, "; the {name} {said.text}")
}

const owned_names = ["tip", "tip", "red tip", "blue tip", "slot", "red rod"]

// Shortens the names in such words as "red tip of the blue rod", and may leave out the last owners.
fn any_shortening(edit rng: random.Rng, whole: Str) -> Text {
  var kept = List<Text>()
  for name in whole.split_text(" of the ") {
    kept.push(if rng.below(2) == 0 { copy name } else { any_ending(edit rng, name) })
    if rng.below(4) == 0 { break }
  }

  kept.join(" of the ")
}

fn any_owned_phrase(edit rng: random.Rng, edit used: List<Text>, line: Int) -> (Phrase, Text) {
  var said = any_said(edit rng)
  if said.aspect == :range and rng.below(4) > 0 {
    // Only ranges for one property can clash.
    while said.label != "diameter" { said = any_range(edit rng) }
  } else if not said.objects.is_empty() {
    said.objects = said.objects.map(_ => any_shortening(edit rng, used[rng.below(used.size)]))
    words = "{said.label} {said.objects.map(name => "the {name}").join(" and ")}"
    said = Said { ..said, text: "being {words}", clause: "the PART is {words}" }
  }

  whole = copy used[rng.below(used.size)]
  known = any_shortening(edit rng, whole)
  choice = rng.below(6)
  if choice <= 2 {
    name = owned_names[rng.below(owned_names.size)]
    used.push("{name} of the {whole}")
    text = match choice {
      0 => "; wherein the {known} {["has", "defines", "define"][rng.below(3)]} a {name} {said.text}"
      1 => "; wherein a {name} of the {known} {said.text}"
      else => "; further comprising a {name} of the {known} {said.text}"
    }

    return (Phrase { line, subject: :owned(name, known), said }, text)
  }

  phrase = Phrase { line, subject: :known(known), said }
  if choice == 3 and said.text.strip_prefix("being made of ") is some(list) {
    return (phrase, "; wherein the material of the {known} is {list}")
  }

  if choice == 4 and said.clause is some(clause) {
    return (phrase, "; wherein {clause.replace("PART", known)}")
  }

  (phrase, "; the {known} {said.text}")
}

// An item after a semicolon, and the parts that it lists. They're its own however they're joined.
fn any_stretch(edit rng: random.Rng, edit used: List<Text>, line: Int) -> List<(Phrase, Text)> {
  item = any_name(edit rng)
  used.push(item)
  said = any_range(edit rng)
  var stretch: List<(Phrase, Text)> = [
    (Phrase { line, subject: :new(item), said }, "; a {item} {said.text}"),
  ]
  for _ in 0..1 + rng.below(3) {
    name = owned_names[rng.below(owned_names.size)]
    used.push("{name} of the {item}")
    joint = [",", "and", ", and", "and further defining"][rng.below(4)]
    range = any_range(edit rng)
    phrase = Phrase { line: line + stretch.size, subject: :listed(name), said: range }
    stretch.push((phrase, "{joint} a {name} {range.text}"))
  }

  stretch
}

fn all_chains(drafts: [Draft], last: Size) -> List<List<Size>> {
  if drafts[last].parents.is_empty() { return [[last]] }
  drafts[last].parents.flat_map(parent => all_chains(drafts, parent).map(chain => chain + [last]))
}

// A range is stated under its property's full name.
data Stated { parts: List<Int>, said: Said, line: Int, number: Int }

// `owner` is a position among the chain's parts, where the invention is first.
data Piece { name: Text, owner: Int?, number: Int }

// One chain, as far as it's been read. `faults` and `adds` are about the latest claim. `clashes`
// has the line and kind of each conflict, and the number of the claim that it's with. `unclear`
// has the line and message of each duplicate, and of each part or property that's ambiguous.
data Reading {
  parts: List<Piece> = [],
  stated: List<Stated> = [],
  faults: Set<(Int, Text)> = Set(),
  clashes: Set<(Int, Text, Int)> = Set(),
  unclear: Set<(Int, Text)> = Set(),
  adds: Bool = false,
  inherits_fault: Bool = false,
}

fn Reading.resolve(edit self, words: Str, among: Int, line: Int) -> Int? {
  (name, rest) = words.cut_text(" of the ")
  var found =
    List.filled_by(among, at => at).filter(at => " {@parts[at].name}".ends_with(" {name}"))
  if rest is some(owner_words) {
    owner = try @resolve(owner_words, among, line)
    found.retain(at => @parts[at].owner == owner)
  }

  if found.size == 1 { return found[0] }
  @faults.add((line, if found.is_empty() { "missing" } else { "ambiguous" }))
  @unclear.add((line, "\"the {words}\" could be {found.map(at => @cite(at)).join(" or ")}"))
  none
}

fn Reading.cite(self, part: Int) -> Text {
  var text = "the {@parts[part].name}", at = part
  while @parts[at].owner is some(owner) and owner > 0 {
    text.add(" of the {@parts[owner].name}")
    at = owner
  }

  "{text} of claim {@parts[part].number}"
}

fn Reading.introduce(edit self, new: Piece, line: Int) -> Int {
  repeated = @parts.find_where(other => {
    other.name == new.name and (other.owner is none or [other.owner, none, 0].has(new.owner))
  })

  if repeated is some(at) {
    @faults.add((line, "duplicate"))
    @unclear.add((line, "\"{new.name}\" is introduced again, after {@cite(at)}"))
  }

  @parts.push(new)
  @adds = true
  @parts.size - 1
}

fn Reading.read_draft(edit self, draft: Draft) {
  @inherits_fault = @inherits_fault or not @faults.is_empty()
  @faults = Set()
  @adds = draft.parents.is_empty()
  number = draft.number
  if @adds { @parts.push(Piece { name: draft.name, owner: none, number }) }
  invention = @resolve(draft.name, min(@parts.size, 1), draft.line)
  var item: Int? = none
  for phrase in draft.phrases {
    subject: Int? = match phrase.subject {
      :invention => invention
      :known(name) => @resolve(name, @parts.size, phrase.line)
      :new(name) => @introduce(Piece { name, owner: invention, number }, phrase.line)
      :listed(name) => @introduce(Piece { name, owner: item, number }, phrase.line)
      :owned(name, words) => {
        owner = @resolve(words, @parts.size, phrase.line)
        @introduce(Piece { name, owner, number }, phrase.line)
      }
    }

    if phrase.subject is :new(_) { item = subject }
    said = phrase.said else continue
    var parts: List<Int?> = [subject]
    for name in said.objects { parts.push(@resolve(name, @parts.size, phrase.line)) }
    if said.aspect == :range and said.allowed.is_empty() {
      @faults.add((phrase.line, "contradictory"))
    }

    resolved = parts.filter_map(part => part)
    if resolved.size == parts.size and @full_label(resolved, said, phrase.line) is some(label) {
      in_full = Said { ..said, label }
      @state(
        Stated { parts: resolved, said: in_full, line: phrase.line, number: draft.number },
        draft.line,
      )
    } else {
      @adds = true
    }
  }
}

// "The diameter" is the one earlier property of its part that ends so, or a new one if none does.
fn Reading.full_label(edit self, parts: [Int], said: Said, line: Int) -> Text? {
  if not said.is_definite { return said.label }
  var first_named = Map<Text, Int>()
  for earlier in @stated {
    if earlier.parts == parts and " {earlier.said.label}".ends_with(" {said.label}") {
      _ = first_named.get_or_insert(earlier.said.label, earlier.number)
    }
  }

  if first_named.is_empty() { return said.label }
  if first_named.size == 1 { return first_named.keys()[0] }
  choices = first_named.map((label, number) => "the {label} of claim {number}")
  @unclear.add((line, "\"the {said.label}\" could be {choices.join(" or ")}"))
  @faults.add((line, "ambiguous"))
  none
}

fn Said.is_compared_with(self, other: Said) -> Bool {
  @aspect == other.aspect and @label == other.label
}

fn Reading.state(edit self, take new: Stated, claim_line: Int) {
  allowed = new.said.allowed
  var inherited = List<Said>()
  for earlier in @stated.filter(
    other => other.parts == new.parts and other.said.is_compared_with(new.said)
  ) {
    before = earlier.said
    is_inherited = earlier.line < claim_line
    if is_inherited and before.dimension == new.said.dimension { inherited.push(before) }

    // A feature conflicts with nothing, and an empty range has been reported already.
    if allowed.is_empty() { continue }
    kind: Text = if before.dimension != new.said.dimension {
      "incomparable"
    } else if not allowed.has_any(before.allowed) {
      "contradictory"
    } else if not before.allowed.has_all(allowed) and (is_inherited or before.aspect == :material) {
      "broader"
    } else {
      continue
    }

    @faults.add((new.line, kind))
    @clashes.add((new.line, kind, earlier.number))
  }

  limits = inherited.map(said => copy said.allowed)
  is_repeat = if new.said.aspect == :range {
    limits.any(values => values.all(value => allowed.any(low => low <= value)))
      and limits.any(values => values.all(value => allowed.any(high => value <= high)))
  } else {
    limits.any(values => allowed.has_all(values))
  }

  // If the inherited limits are known to agree, a repeat is just a limit that rules nothing out.
  do_agree = not @inherits_fault
  rules_nothing_out = limits.first() is some(first)
    and first.all(value => allowed.has(value) or limits.any(values => not values.has(value)))
  if do_agree and is_repeat != rules_nothing_out { panic("two views of a repeat differ") }

  if not is_repeat { @adds = true }
  @stated.push(new)

  // Limits are compared two at a time, which has to be enough to show that all can be met at once.
  if new.said.aspect != :feature and not @inherits_fault and @faults.is_empty() {
    all = @stated.filter(other => other.parts == new.parts and other.said.label == new.said.label)
    if not allowed.any(value => all.all(other => other.said.allowed.has(value))) {
      panic("limits that can't all be met have no fault")
    }
  }
}

fn read_chain(drafts: [Draft], chain: [Size]) -> Reading {
  var reading = Reading {}
  for at in chain { reading.read_draft(drafts[at]) }
  reading
}

// Compares one generated set of claims with the model, and returns the findings.
fn expect_agreement(
  edit rng: random.Rng,
  mode: Mode = :plain,
  is_amended: Bool = false,
) -> ignorable List<Finding> {
  (drafts, text) = any_drafts(edit rng, mode, is_amended)
  var faults = Set<(Int, Text)>(), reported = Set<(Int, Text)>()
  for at, draft in drafts {
    for chain in all_chains(drafts, at) { faults.add_all(read_chain(drafts, chain).faults) }
    for parent in draft.parents {
      if all_chains(drafts, parent).all(chain => not read_chain(drafts, chain + [at]).adds) {
        faults.add((draft.line, "it adds nothing to claim {drafts[parent].number}"))
      }
    }
  }

  set = parser.parse(text)
  expect (text, set.claims.map(parsed => parsed.number))
    == (text, drafts.map(draft => draft.number))
  expect (text, set.parents) == (text, drafts.map(draft => copy draft.parents))
  var listed = List<List<Size>>()
  set.each_chain(drafts.size - 1, chain => listed.push(copy chain))
  expect (text, listed.sorted()) == (text, all_chains(drafts, drafts.size - 1).sorted())

  found = check(set)
  for finding in found {
    if finding.kind == :redundant {
      reported.add((finding.place.line, finding.message))
    } else {
      fault: (Int, Text) = (finding.place.line, finding.kind.name)
      reported.add(fault)
      reading = read_chain(drafts, finding.chain)
      expect (text, reading.faults.has(fault)) == (text, true)
      if finding.kind is :ambiguous | :duplicate {
        expect (text, reading.unclear.has((fault.0, finding.message))) == (text, true)
      }

      if finding.kind == :duplicate {
        first = all_chains(drafts, finding.chain[finding.chain.size - 1])
          .find_where(chain => read_chain(drafts, chain).faults.has(fault))
        position = all_chains(drafts, finding.chain[finding.chain.size - 1]).find(finding.chain)
        expect (text, position) == (text, first)
      }

      if finding.message.cut_text(`" in claim `) is (_, some(number)) {
        clash: (Int, Text, Int) = (fault.0, fault.1, number.to_int() else panic("not a number"))
        expect (text, reading.clashes.has(clash)) == (text, true)
      }
    }
  }

  expect (text, reported) == (text, faults)
  found
}

test "the findings are those of a model that reads every chain" {
  set_time_limit(120s)
  var rng = random.new(1), seen = Map<Text, Int>()
  for _ in 0..3000 {
    for finding in expect_agreement(edit rng) { seen.increment(finding.kind.name) }
  }

  // Every kind came up often.
  expect seen.count((_, count) => count >= 100) == 7
}

test "the model agrees where a part has many properties" {
  set_time_limit(120s)
  var rng = random.new(2), unclear = 0
  for _ in 0..3000 {
    found = expect_agreement(edit rng, mode: :measured)
    unclear += found.count(finding => finding.message.contains(`diameter" could be`))
  }

  expect unclear >= 100
}

test "the model agrees where parts have owners" {
  set_time_limit(120s)
  var rng = random.new(3), seen = Map<Text, Int>()
  for _ in 0..3000 {
    for finding in expect_agreement(edit rng, mode: :owned) {
      if finding.message.count(" of the ") >= 2 { seen.increment(finding.kind.name) }
    }
  }

  // Each kind whose message names a part came up often with owners.
  expect seen.count((_, count) => count >= 50) == 6
}

test "the model agrees where claims are labeled or canceled" {
  set_time_limit(120s)
  var rng = random.new(4), seen = Map<Text, Int>()
  for _ in 0..1000 {
    for finding in expect_agreement(edit rng, is_amended: true) {
      seen.increment(finding.kind.name)
    }
  }

  expect seen.count((_, count) => count >= 30) == 7
}

test "removing or changing the labels changes no finding, apart from its column" {
  set_time_limit(120s)
  var rng = random.new(5)
  for round in 0..500 {
    (_, text) = any_drafts(edit rng, Mode.all[round % 3], true)
    var removed = copy text, changed = copy text
    for label in status_labels {
      removed = removed.replace(label, "")
      changed = changed.replace(label, status_labels[rng.below(6)])
    }

    expected = findings_by_line(removed)
    expect (text, findings_by_line(text)) == (text, expected)
    expect (changed, findings_by_line(changed)) == (changed, expected)
  }
}

// `stet test --for 5m` keeps giving this one new seeds.
test "the model agrees from any seed" (seed: u64) {
  var rng = random.new(seed)
  for _ in 0..5 { expect_agreement(edit rng) }
  for _ in 0..5 { expect_agreement(edit rng, mode: :measured) }
  for _ in 0..5 { expect_agreement(edit rng, mode: :owned) }
  for mode in Mode.all { expect_agreement(edit rng, mode, is_amended: true) }
}
