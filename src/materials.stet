// Materials, and which are kinds of which.
import ./names
import ./reader { Reader }
import ./words

// `kinds` has the name of everything that this material is, including its own.
pub data Material { name: Text, kinds: List<Text> }

// The common materials and those that the file has named so far, and what each is a kind of.
pub type Glossary { broader: Map<Text, List<Text>> }

// Every file is read as if it began with these. README.md lists them too.
const common_definitions = """
  Steel, iron, aluminum, copper, brass, bronze and titanium are kinds of metal.
  Nylon, polyethylene, polypropylene and polycarbonate are kinds of plastic.
  Rubber and silicone are kinds of elastomer.
  Plastic and elastomer are kinds of polymer.
  """

const common_without_family = ["wood", "glass", "ceramic"]

pub fn Glossary.new() -> Glossary {
  var glossary = Glossary { broader: Map() }, input = Reader(common_definitions)
  while not input.is_at_end() {
    glossary.read_definition(edit input) catch _ { panic("the common definitions are readable") }
  }

  for name in common_without_family { glossary.note(name) }
  glossary
}

pub fn Glossary.note(edit self, name: Str) {
  if not @broader.has(name) { @broader[name] = [] }
}

// Whether a material that's been named before, or a kind of one, comes next.
pub fn Glossary.recognizes(self, input: Reader) -> Bool {
  if words.is_preposition(input) { return false }  // A drill "for steel" isn't made of it.
  name = input.peek_keys(names.name_size(input)).join(" ")
  @material(respelled(name)).kinds.any(kind => @broader.has(kind))
}

fn respelled(name: Str) -> Text { name.replace("aluminium", "aluminum") }

// Whether the choice is one of the allowed materials, or a kind of one.
pub spec fn allows(allowed: [Material], choice: Material) -> Bool {
  any material in allowed { choice.kinds.has(material.name) }
}

// Whether one of the listed materials would meet both lists.
pub spec fn can_both_be_met(left: [Material], right: [Material]) -> Bool {
  (any choice in left { allows(right, choice) }) or any choice in right { allows(left, choice) }
}

pub fn are_within(choices: [Material], allowed: [Material]) -> Bool {
  claim result == every choice in choices { allows(allowed, choice) }

  choices.all(choice => choice.is_one_of(allowed))
}

pub fn overlap(left: [Material], right: [Material]) -> Bool {
  claim result == can_both_be_met(left, right)

  left.any(choice => choice.is_one_of(right)) or right.any(choice => choice.is_one_of(left))
}

fn Material.is_one_of(self, others: [Material]) -> Bool {
  others.any(other => @kinds.has(other.name))
}

// A material is also a kind of what its name ends with, as stainless steel is of steel.
fn Glossary.material(self, name: Str) -> Material {
  var kinds: List<Text> = [name], done = 0
  while done < kinds.size {
    kind = copy kinds[done]
    if kind.cut(' ') is (_, some(ending)) { kinds.push_unique(ending) }
    if @broader.get(kind) is some(families) {
      for family in families { kinds.push_unique(family) }
    }

    done += 1
  }

  Material { name, kinds }
}

// Reads "Nylon is a kind of plastic." or "Steel, brass and tin are kinds of metal."
pub fn Glossary.read_definition(edit self, edit input: Reader) {
  var members: List<Text> = [read_name(edit input)]
  while input.eat_any([", and", ",", "and"]) { members.push(read_name(edit input)) }
  if not input.eat_any(["is a kind of", "are kinds of"]) {
    fail input.expected(`a numbered claim, or a definition with "is a kind of"`)
  }

  family = read_name(edit input)
  if not input.eat(".") { fail input.expected("a period") }
  @note(family)
  for member in members { @broader.get_or_insert(member, []).push(family) }
}

// Reads "steel", "a metal or a plastic" or "steel, brass or tin".
pub fn Glossary.read_choices(self, edit input: Reader) -> List<Material> {
  has_articles = input.sees_any(articles)
  var choices = List<Material>()
  loop {
    input.eat_any(articles)
    choices.push(@material(read_name(edit input)))
    if not leads_to_or(input, has_articles) { return choices }
    input.eat_any([", or", ",", "or"])
  }
}

const articles = ["a", "an"]

// A comma only continues a list of materials that goes on to an "or".
fn leads_to_or(input: Reader, has_articles: Bool) -> Bool {
  var ahead = 0
  while input.sees(",", ahead) {
    ahead += if has_articles and input.sees_any(articles, ahead + 1) { 2 } else { 1 }
    ahead += names.name_size(input, ahead)
  }

  input.sees("or", ahead)
}

fn read_name(edit input: Reader) -> Text {
  // "Entirely steel" would be taken for a kind of steel.
  if input.sees_any(words.proportions) { fail input.expected("a material") }
  respelled(names.read_name(edit input, "a material").join(" "))
}
