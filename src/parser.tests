import ./checker
import ./forms
import ./helpers { errors }
import ./tokens

const four_pins = "1. A pin.\n2. A pin.\n3. A pin.\n5. A pin.\n"

fn parent_numbers(dependency: Str) -> List<Int> {
  set = parse("{four_pins}6. The pin {dependency}, further comprising a head.")
  set.parents[4].map(parent => set.claims[parent].number)
}

test "each way to name parents" {
  expect parent_numbers("of claim 5") == [5]
  expect parent_numbers("as claimed in claim 3 or claim 1") == [1, 3]
  expect parent_numbers("of claim 1, 2, or 2") == [1, 2]
  expect parent_numbers("of any one of claims 1-2 and 5") == [1, 2, 5]
  expect parent_numbers("of any of claims 1 to 3") == [1, 2, 3]
  expect parent_numbers("according to any preceding claim") == [1, 2, 3, 5]
  expect parent_numbers("of any one of the preceding claims") == [1, 2, 3, 5]
}

test "a dependent claim may open with `a`" {
  expect parse("1. A pin. 2. A pin according to claim 1.").parents[1] == [0]
}

test "a parent has to be one earlier claim" {
  (parents, error) = each(
    ("claim 6", "5:21: there is no claim 6 before this one"),
    ("claim 7", "5:21: there is no claim 7 before this one"),
    ("claim 4", "5:21: there is no claim 4 before this one"),
    ("claims 3 to 5", "5:24: this span includes a claim that isn't there"),
    ("claims 3 to 1", "5:24: this span of claims runs backward"),
    ("claims 1 and 2", `5:24: a claim inherits from one parent at a time: write "or"`),
    ("claim 1.5", `5:21: expected a claim number, but found "1.5"`),
  )
  expect errors("{four_pins}6. The pin of {parents}.\n7. A pin.") == [error]
  expect errors("1. The pin of any preceding claim.") == ["1:19: there is no preceding claim"]
}

test "each mention has its role" {
  set = parse(
    "1. A comb comprising a plurality of teeth. 2. The comb of claim 1, comprising said plurality of teeth."
  )
  mentions = set.claims.flat_map(parsed => copy parsed.mentions)
  expect mentions.map(mention => "{mention.role.name} {mention.name.join(" ")}")
    == ["invention comb", "introduction teeth", "preamble comb", "reference teeth"]
}

test "each unreadable claim is reported once" {
  expect errors("1. A.\n2. The pin of claim 1.\n3 A pin.\n3. A pin.") == [
    `1:5: expected the name of a part, but found "."`,
    `3:3: expected a period after the claim's number, but found "A"`,
    "4:1: claim 3 can't come after claim 3",
  ]
}

test "a text with no claims is refused" {
  expect errors("Tin is a kind of metal.")
    == ["1:24: expected a claim number, but found the end of the text"]
  expect errors(" \n") == ["1:1: expected a claim number, but found the end of the text"]
}

test "a claim has at most one label, which is a known one and follows its number" {
  (text, error) = each(
    ("1. (Draft) A pin.", `1:4: expected "a" or "the", but found "("`),
    ("1. (Amended) A pin.", `1:4: expected "a" or "the", but found "("`),
    ("1. (Withdrawn, new) A pin.", `1:4: expected "a" or "the", but found "("`),
    ("1. (New A pin.", `1:4: expected "a" or "the", but found "("`),
    ("1. (New) (New) A pin.", `1:10: expected "a" or "the", but found "("`),
    ("1. (New).", `1:9: expected "a" or "the", but found "."`),
    ("1 (New) A pin.", `1:3: expected a period after the claim's number, but found "("`),
    ("(New) 1. A pin.", `1:1: expected a claim number, but found "("`),
  )
  expect errors(text) == [error]
}

test "a canceled claim is left out, with or without its period" {
  canceled = each("(Canceled)", "(Canceled).", "(Cancelled)", "(CANCELLED).", "(canceled)")
  set = parse("1. {canceled} 2. A pin.\n3. {canceled}\n4. A nut.\n5. {canceled}")
  expect set.claims.map(parsed => parsed.number) == [2, 4]
}

test "a canceled claim has a rising number, and nothing but its label" {
  (text, error) = each(
    ("1. A pin.\n1. (Canceled)", "2:1: claim 1 can't come after claim 1"),
    ("2. (Canceled)\n2. A pin.", "2:1: claim 2 can't come after claim 2"),
    ("2. (Canceled)\n1. (Canceled)", "2:1: claim 1 can't come after claim 2"),
    ("0. (Canceled)", `1:1: expected a claim number, but found "0"`),
    ("1 (Canceled)", `1:3: expected a period after the claim's number, but found "("`),
    ("1. (Canceled) A pin.", `1:15: expected a claim number, but found "A"`),
    ("1. (Canceled) (New) A pin.", `1:15: expected a claim number, but found "("`),
    ("1. (New) (Canceled)", `1:10: expected "a" or "the", but found "("`),
    ("1. (Canceled)..", `1:15: expected a claim number, but found "."`),
    ("1. (Canceled)\nTin is a kind of metal.", `2:1: expected a claim number, but found "Tin"`),
  )
  expect errors(text) == [error]
}

test "a run cancels each claim from its first number to its last" {
  run = "{each("2", "2.")}{each("-", "–", " - ")}4. {each("(Canceled)", "(cancelled).")}"
  set = parse("1. A pin.\n{run}\n5. A pin.\n6. The pin of claims 1 to 5.")
  expect set.claims.map(parsed => parsed.number) == [1, 5, 6]
  expect set.parents[2] == [0, 1]

  number = each(2..=4)
  expect errors("1. A pin.\n{run}\n5. The pin of claim {number}.")
    == ["3:21: claim {number} is canceled"]
}

test "numbers rise through a run, and only canceled claims make one" {
  (text, error) = each(
    ("2. A pin.\n2-4. (Canceled)", "2:1: claim 2 can't come after claim 2"),
    ("2-4. (Canceled)\n3. A pin.", "2:1: claim 3 can't come after claim 4"),
    ("2-4. (Canceled)\n4.-6. (Canceled)", "2:1: claim 4 can't come after claim 4"),
    ("6-4. (Canceled)", "1:3: claim 4 can't come after claim 6"),
    ("4.-4. (Canceled)", "1:4: claim 4 can't come after claim 4"),
    ("2-4. A pin.", `1:2: expected a period after the claim's number, but found "-"`),
    ("2-4. (New) A pin.", `1:2: expected a period after the claim's number, but found "-"`),
    ("2-4 (Canceled)", `1:2: expected a period after the claim's number, but found "-"`),
    ("2-4-6. (Canceled)", `1:2: expected a period after the claim's number, but found "-"`),
    ("2.-4. A pin.", `1:3: expected "a" or "the", but found "-"`),
  )
  expect errors(text) == [error]
}

test "a run after an unreadable claim is still read" {
  expect errors("1. A ?.\n2-4. (Canceled)\n5. The pin of claims 1 to 4.")
    == [`1:6: expected the name of a part, but found "?"`]

  // With no label, the second line is just more of the first claim.
  expect errors("1. A ? of claims\n2-4.\n5. A pin.")
    == [`1:6: expected the name of a part, but found "?"`]
}

test "a run may be as long as numbers allow" {
  last = Int.max_value()
  set = parse("1. A pin.\n2-{last - 1}. (Canceled)\n{last}. The pin of claims 1 to {last - 1}.")
  expect set.parents[1] == [0]
  expect parse("1-{last}. (Canceled)").claims.is_empty()
  expect errors("1-{last}0. (Canceled)") == ["1:3: expected a claim number, but found \"{last}0\""]
}

// Claims 2 and 5 are left, and there never was a claim 7.
const amended = """
  1. (Canceled)
  2. A pin.
  3. (Canceled) 4. (Canceled)
  5. A pin.
  6. (Canceled) 8. (Canceled)
  """

test "a span and `any preceding claim` pass over canceled claims" {
  (dependency, expected): (Text, List<Int>) = each(
    ("any preceding claim", [2, 5]),
    ("any one of claims 2 to 5", [2, 5]),
    ("any one of claims 1 to 6", [2, 5]),
    ("any one of claims 1 to 3", [2]),
    ("claims 4-6", [5]),
    ("any one of claims 3 to 4 or 5", [5]),
    ("claim 5", [5]),
  )
  set = parse("{amended}\n9. The pin of {dependency}.")
  expect set.parents[2].map(parent => set.claims[parent].number) == expected
}

test "a canceled claim is never a parent, and doesn't fill a gap" {
  (parents, error) = each(
    ("claim 3", "6:21: claim 3 is canceled"),
    ("claim 2 or 4", "6:26: claim 4 is canceled"),
    ("any one of claims 2, 4 and 5", "6:36: claim 4 is canceled"),
    ("claims 3 to 4", "6:15: every claim that this one depends on is canceled"),
    ("claims 5 to 8", "6:24: this span includes a claim that isn't there"),
    ("claims 5 to 7", "6:27: there is no claim 7 before this one"),
    ("claims 8 to 9", "6:27: there is no claim 9 before this one"),
    ("claims 4 to 3", "6:24: this span of claims runs backward"),
    ("claim 10", "6:21: there is no claim 10 before this one"),
  )
  expect errors("{amended}\n9. The pin of {parents}.\n10. (Canceled)") == [error]
  expect errors("1. (Canceled)\n2. The pin of any preceding claim.")
    == ["2:19: every claim that this one depends on is canceled"]
}

const example: [u8] = embed "../examples/bicycle.txt"

test "a label on any one claim of the example only moves the findings on its line" {
  label = each(
    "(Original)",
    "(Currently amended)",
    "(Previously Presented)",
    "(new)",
    "(Withdrawn)",
    "(NOT ENTERED)",
  )
  text = example.utf8_lossy()
  plain = parse(text)
  labeled = plain.claims[each(0..8)]
  var expected = checker.check(plain)
  for edit finding in expected {
    if finding.place.line == labeled.place.line and finding.place != labeled.place {
      finding.place.column += label.size + 1
    }
  }

  set = parse(text.replace("\n{labeled.number}. ", "\n{labeled.number}. {label} "))
  expect set != plain
  expect checker.check(set).map(finding => finding.line(set))
    == expected.map(finding => finding.line(plain))
}

// The example's words, numbers and marks. The tests below put each on a line of its own, so that a
// place's line says which one is meant.
fn example_pieces() -> List<Text> { pieces_of(example.utf8_lossy()) }

fn pieces_of(text: Str) -> List<Text> {
  all = tokens.split(text)
  all[..all.size - 1].map(token => copy token.spelling)
}

// The example's words that only join others. Any other has to show up in what's parsed.
const joining = [
  ".", ",", ":", ";", "a", "an", "and", "any", "are", "between", "comprising", "defining",
  "further", "has", "having", "is", "made", "material", "of", "one", "or", "said", "the", "to",
  "wherein",
]

// The words of a claim's names, limits and features.
fn words_kept(parsed: Claim) -> List<Text> {
  names = parsed.mentions.map(mention => mention.name.join(" "))
  statements = parsed.facts.map(fact => match fact.statement {
    :measures(measurement) => "{measurement.property.join(" ")} {fact.wording.lower_ascii()}"
    :made_of(choices) => choices.map(choice => choice.name).join(" ")
    :feature(phrase) => phrase.join(" ")
  })

  (names + statements).join(" ").words().map(word => copy word)
}

// Returns the first piece that the parser let through without acting on it.
fn first_skipped(pieces: [Text], set: ClaimSet) -> Text? {
  for at, parsed in set.claims {
    end = set.claims.get(at + 1).map(next => next.place.line - 1) else pieces.size
    said = pieces[parsed.place.line..end].map(piece => piece.lower_ascii())
    kept = words_kept(parsed)
    parents = set.parents[at].map(parent => "{set.claims[parent].number}")
    for piece in said {
      is_kept = joining.has(piece)
        or parents.has(piece)
        or (not parents.is_empty() and piece is "claim" | "claims")
        or kept.has(piece)
        or kept.has(forms.stem(piece))
      if not is_kept { return "\"{piece}\" in claim {parsed.number}" }
    }

    // Each "the" starts a reference that will be resolved, or else names a property.
    definite = parsed.mentions.count(mention => pieces[mention.place.line - 1] is "the" | "The")
      + parsed.facts.count(fact => fact.statement is :measures(measured) and measured.is_definite)
    if said.count(piece => piece == "the") != definite
        or parsed.mentions.any(
          mention => mention.role.introduces and pieces[mention.place.line - 1] is "the" | "The"
        ) {
      return "a \"the\" in claim {parsed.number}"
    }
  }

  none
}

// Expects that the text is refused at one of its pieces or is read in full, and says if it's read.
fn expect_refused_or_read(pieces: [Text]) -> ignorable Bool {
  text = pieces.join("\n")
  set = parse(text) catch unreadable {
    expect not unreadable.errors.is_empty()
    for error in unreadable.errors {
      piece = pieces.get(error.place.line - 1) else ""
      is_at_end = error.place.line == pieces.size and error.place.column == piece.size + 1
      expect (text, error.place.column == 1 or is_at_end) == (text, true)
      expect 1 <= error.place.line <= max(pieces.size, 1)
    }

    return false
  }

  expect (text, first_skipped(pieces, set)) == (text, none)
  for finding in checker.check(set) {
    expect finding.line(set).starts_with("{finding.place.line}:1: claim ")
  }

  true
}

test "with its words shuffled, dropped or cut off, the example is refused or read in full" (
  edits: List<(u8, u8?)>,
  cut: u8?,
) {
  var pieces = example_pieces()
  for (at, source) in edits {
    if source is some(from) {
      pieces.insert(at % pieces.size, pieces[from % pieces.size])
    } else if pieces.size > 1 {
      pieces.remove(at % pieces.size)
    }
  }

  if cut is some(size) { pieces.truncate(size) }
  expect_refused_or_read(pieces)
}

const with_owners = """
  1. A valve comprising: a housing defining a bore; a shaft having a first end and a second end, a
     rod having a first end, and a nut.
  2. The valve of claim 1, wherein an outer surface of the shaft has a groove, and a depth of the
     groove of the surface is 1 mm.
  3. The valve of claim 2, wherein the first end of the rod is in the bore of the housing, and a
     material of the nut is brass.
  """

// Random damage is nearly always refused, but one small slip often isn't.
test "with any one word dropped or added, the example is refused or read in full" {
  set_time_limit(120s)
  whole = each(example_pieces(), pieces_of(with_owners))
  var read_count = 0
  for at in 0..whole.size {
    if expect_refused_or_read(whole[..at] + whole[at + 1..]) { read_count += 1 }
    for added in ["zork", "77", "the", "a", "and", "or", "to", ",", "."] {
      if expect_refused_or_read(whole[..at] + [added] + whole[at..]) { read_count += 1 }
    }
  }

  expect read_count >= 50
}

test "a word outside the language is refused wherever it's put" {
  set_time_limit(120s)
  foreign: Text = each("this", "it", "not", "without", "if", "?", "(")
  whole = example_pieces()
  for at in 0..=whole.size {
    pieces = whole[..at] + [foreign] + whole[at..]

    // The error is at the word, or shortly before, in the phrase that it interrupts.
    lines = errors(pieces.join("\n")).filter_map(error => error.cut(':').0.to_int())
    expect (at, lines.any(line => at - 3 <= line <= at + 1)) == (at, true)
  }
}

test "a reference of the example is refused without its `the`, and reported with another name" {
  whole = example_pieces()
  mentions = parse(whole.join("\n")).claims.flat_map(parsed => copy parsed.mentions)
  references = mentions.filter(mention => not mention.role.introduces)
  expect references.size == 16
  for reference in references {
    line = reference.place.line
    without_article = (whole[..line - 1] + whole[line..]).join("\n")
    if whole[line - 2] == "engaging" {
      // What's left is one name, as "a first locking pin" is.
      name = parse(without_article).claims[1].mentions[1].name
      expect name.join(" ") == "brake engaging rear wheel"
    } else {
      expect errors(without_article).size == 1
    }

    var renamed = copy whole
    renamed[line] = "zork"
    found = checker.check(parse(renamed.join("\n")))
    expect found.any(finding => finding.kind == :missing and finding.place.line == line)
  }
}

const negations_and_choices: List<Text> = [
  "lacking", "lacks", "excluding", "omitting", "absent", "devoid of", "free of", "free from", "non",
  "other than", "rather than", "instead of", "unlike", "and/or", "alternatively",
]

test "a negation or a choice is refused wherever it's put" {
  set_time_limit(120s)
  foreign = each(negations_and_choices)
  whole = example_pieces()
  for at in 0..=whole.size {
    text = (whole[..at] + [foreign] + whole[at..]).join("\n")
    expect (at, errors(text).is_empty()) == (at, false)
  }
}
