// Lists the parts, materials and ranges that one chain gathers.
import ./chains { ClaimSet }
import ./claims { Fact }
import ./findings { chain_text }
import ./parts
import ./properties { Property }

data Entry { lines: Text, known: List<Property> = [] }

pub fn describe(set: ClaimSet, chain: [Size]) -> Text {
  gathered = parts.gather(set, chain)
  var entries = List<Entry>(), unresolved = ""
  for at in chain {
    next = set.claims[at]
    source = "(claim {next.number})"
    for part in gathered[entries.size..] {
      if part.mention.place > next.end { break }
      entries.push(Entry { lines: "  {part.full_name()} {source}\n" })
    }

    for fact in next.facts {
      aspect = fact.statement.aspect() else continue
      part = "the {fact.parts[0].wording()}"
      limit = "{fact.wording} {source}\n"
      meant = parts.resolve(gathered, fact.parts[0]) else {
        unresolved.add("  \"{part}\", which doesn't resolve\n    {aspect}: {limit}")
        continue
      }

      edit entry =
        entries[gathered.partition_point(other => other.mention.place < meant.mention.place)]
      if entry.resolve(fact, next.number) is some(name) {
        entry.lines.add("    {name}: {limit}")
      } else {
        unresolved.add("  \"the {aspect} of {part}\", which doesn't resolve\n    {aspect}: {limit}")
      }
    }
  }

  "chain {chain_text(set, chain)}\n{entries.map(entry => copy entry.lines).join("")}{unresolved}"
}

// Returns the full name of what the part's next limit is on, unless that's ambiguous.
fn Entry.resolve(edit self, fact: Fact, number: Int) -> Text? {
  :measures(measurement) = fact.statement else return fact.statement.aspect()
  [property] = properties.resolve(edit @known, measurement, number) else return none
  property.name.join(" ")
}
