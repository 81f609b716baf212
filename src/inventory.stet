// Lists the parts, materials and ranges that one chain gathers.
import ./chains { ClaimSet }
import ./claims { Fact, Mention }
import ./findings { chain_text }
import ./properties { Property }

data Entry { part: Mention, lines: Text, known: List<Property> = [] }

pub fn describe(set: ClaimSet, chain: [Size]) -> Text {
  var entries = List<Entry>(), unresolved = ""
  for at in chain {
    next = set.claims[at]
    source = "(claim {next.number})"
    for part in next.mentions {
      if part.role.introduces {
        entries.push(Entry { part, lines: "  {part.name.join(" ")} {source}\n" })
      }
    }

    for fact in next.facts {
      aspect = fact.statement.aspect() else continue
      part = "the {fact.parts[0].name.join(" ")}"
      limit = "{fact.wording} {source}\n"
      index = find_entry(entries, fact.parts[0]) else {
        unresolved.add("  \"{part}\", which doesn't resolve\n    {aspect}: {limit}")
        continue
      }

      edit entry = entries[index]
      if entry.resolve(fact, next.number) is some(name) {
        entry.lines.add("    {name}: {limit}")
      } else {
        unresolved.add("  \"the {aspect} of {part}\", which doesn't resolve\n    {aspect}: {limit}")
      }
    }
  }

  "chain {chain_text(set, chain)}\n{entries.map(entry => copy entry.lines).join("")}{unresolved}"
}

// Returns the full name of what the part's next limit is on, unless that's ambiguous.
fn Entry.resolve(edit self, fact: Fact, number: Int) -> Text? {
  :measures(measurement) = fact.statement else return fact.statement.aspect()
  [property] = properties.resolve(edit @known, measurement, number) else return none
  property.name.join(" ")
}

fn find_entry(entries: [Entry], mention: Mention) -> Size? {
  if entries.count(entry => mention.could_mean(entry.part)) != 1 { return none }
  entries.find_where(entry => mention.could_mean(entry.part))
}
