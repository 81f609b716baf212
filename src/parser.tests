import ./helpers { errors }

const four_pins = "1. A pin.\n2. A pin.\n3. A pin.\n5. A pin.\n"

fn parent_numbers(dependency: Str) -> List<Int> {
  set = parse("{four_pins}6. The pin {dependency}, further comprising a head.")
  set.parents[4].map(parent => set.claims[parent].number)
}

test "each way to name parents" {
  expect parent_numbers("of claim 5") == [5]
  expect parent_numbers("as claimed in claim 3 or claim 1") == [1, 3]
  expect parent_numbers("of claim 1, 2, or 2") == [1, 2]
  expect parent_numbers("of any one of claims 1-2 and 5") == [1, 2, 5]
  expect parent_numbers("of any of claims 1 to 3") == [1, 2, 3]
  expect parent_numbers("according to any preceding claim") == [1, 2, 3, 5]
  expect parent_numbers("of any one of the preceding claims") == [1, 2, 3, 5]
}

test "a dependent claim may open with `a`" {
  expect parse("1. A pin. 2. A pin according to claim 1.").parents[1] == [0]
}

test "a parent has to be one earlier claim" {
  (parents, error) = each(
    ("claim 6", "5:21: there is no claim 6 before this one"),
    ("claim 7", "5:21: there is no claim 7 before this one"),
    ("claim 4", "5:21: there is no claim 4 before this one"),
    ("claims 3 to 5", "5:24: this span includes a claim that isn't there"),
    ("claims 3 to 1", "5:24: this span of claims runs backward"),
    ("claims 1 and 2", `5:24: a claim inherits from one parent at a time: write "or"`),
    ("claim 1.5", `5:21: expected a claim number, but found "1.5"`),
  )
  expect errors("{four_pins}6. The pin of {parents}.\n7. A pin.") == [error]
  expect errors("1. The pin of any preceding claim.") == ["1:19: there is no preceding claim"]
}

test "each mention has its role" {
  set = parse(
    "1. A comb comprising a plurality of teeth. 2. The comb of claim 1, comprising said plurality of teeth."
  )
  mentions = set.claims.flat_map(parsed => copy parsed.mentions)
  expect mentions.map(mention => "{mention.role.name} {mention.name.join(" ")}")
    == ["invention comb", "introduction teeth", "preamble comb", "reference teeth"]
}

test "each unreadable claim is reported once" {
  expect errors("1. A.\n2. The pin of claim 1.\n3 A pin.\n3. A pin.") == [
    `1:5: expected the name of a part, but found "."`,
    `3:3: expected a period after the claim's number, but found "A"`,
    "4:1: claim 3 can't come after claim 3",
  ]
}

test "a text with no claims is refused" {
  expect errors("Tin is a kind of metal.")
    == ["1:24: expected a claim number, but found the end of the text"]
  expect errors(" \n") == ["1:1: expected a claim number, but found the end of the text"]
}
