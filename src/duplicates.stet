// Finds each name that's introduced again, on any chain.
import ./chains { ClaimSet }
import ./findings { Finding }
import ./parts

pub fn check(set: ClaimSet, last: Size) -> List<Finding> {
  var found = List<Finding>()
  for mention in set.claims[last].mentions {
    if not mention.role.introduces { continue }
    outcomes = set.follow(last, 0, (count, next) => {
      min(count + next.mentions.count(other => mention.fits(other)), 2)
    })

    outcome = outcomes.first_where(each => each.state == 2) else continue
    earlier = parts.gather(set, outcome.chain).filter(part => mention.fits(part.mention))
    message = "\"{mention.name.join(" ")}\" is introduced again, after {earlier[0].citation(set)}"
    found.push(Finding { kind: :duplicate, place: mention.place, chain: outcome.chain, message })
  }

  found
}
