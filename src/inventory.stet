// Lists the parts, materials and ranges that one chain gathers.
import ./chains { ClaimSet }
import ./claims { Mention }
import ./findings { chain_text }

data Entry { part: Mention, lines: Text }

pub fn describe(set: ClaimSet, chain: [Size]) -> Text {
  var entries = List<Entry>(), unresolved = ""
  for at in chain {
    next = set.claims[at]
    source = "(claim {next.number})"
    for part in next.mentions {
      if part.role.introduces {
        entries.push(Entry { part, lines: "  {part.name.join(" ")} {source}\n" })
      }
    }

    for fact in next.facts {
      aspect = fact.statement.aspect() else continue
      line = "    {aspect}: {fact.wording} {source}\n"
      if find_entry(entries, fact.parts[0]) is some(index) {
        entries[index].lines.add(line)
      } else {
        unresolved.add("  \"the {fact.parts[0].name.join(" ")}\", which doesn't resolve\n{line}")
      }
    }
  }

  "chain {chain_text(set, chain)}\n{entries.map(entry => copy entry.lines).join("")}{unresolved}"
}

fn find_entry(entries: [Entry], mention: Mention) -> Size? {
  if entries.count(entry => mention.could_mean(entry.part)) != 1 { return none }
  entries.find_where(entry => mention.could_mean(entry.part))
}
