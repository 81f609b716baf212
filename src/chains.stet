// Follows every dependency chain of a claim, without listing the chains.
//
// Sixty claims that each depend on "any preceding claim" have 2^58 chains. But a check remembers
// very little as it reads along one, so the chains that reach a claim in the same state are merged,
// and one of them is kept as an example.
import ./claims { Claim, Fact }

// Claims are named here by their position in the file. A chain starts at an independent claim.
pub type Chain = List<Size>

// The claims, and the parents that each may inherit from. An independent claim has none.
pub type ClaimSet { pub readonly claims: List<Claim>, pub readonly parents: List<List<Size>> }
  claim @claims.size == @parents.size
  claim every child, alternatives in @parents {
    every parent in alternatives { parent < child }
  }
  claim every at, later in @claims {
    later.is_well_formed() and every before in 0..at { @claims[before].end < later.place }
  }
  // So a chain has just one invention.
  claim every at, dependent in @claims {
    @parents[at].size == 0 or every mention in dependent.mentions { mention.role != :invention }
  }

// A step's result is optional only for proofs, which take none to mean that it ran out of memory.
const always_some = "a step returns a state"

// A state in which some chains end, and one of those chains.
pub data Outcome<State> { state: State, chain: Chain }

pub fn ClaimSet.new() -> ClaimSet { ClaimSet { claims: [], parents: [] } }

pub fn ClaimSet.add(edit self, take added: Claim, take alternatives: List<Size>) {
  require every parent in alternatives { parent < @parents.size }
  require added.is_well_formed(), every earlier in @claims { earlier.end < added.place }
  require alternatives.is_empty() or every mention in added.mentions { mention.role != :invention }
  claim @claims == old @claims + [old added]
  claim @parents == old @parents + [old alternatives]

  @claims.push(added)
  @parents.push(alternatives)
}

// Whether `chain` leads from an independent claim to `last`, from parent to child at each step.
pub spec fn ClaimSet.is_chain_to(self, chain: [Size], last: Int) -> Bool {
  if chain.size == 0 or chain[chain.size - 1] != last or last >= @parents.size { return false }
  if chain.size == 1 { return @parents[last].size == 0 }
  parent = chain[chain.size - 2]
  @parents[last].has(parent) and @is_chain_to(chain[..chain.size - 1], parent)
}

// A chain has no claim that comes after its last.
pub proof fn chain_is_in_set(set: ClaimSet, chain: [Size], last: Int) {
  require set.is_chain_to(chain, last)
  claim every at in chain { at <= last < set.claims.size }

  if chain.size > 1 {
    chain_is_in_set(set, chain[..chain.size - 1], chain[chain.size - 2])
  }
}

// Every fact in the claims of this chain, and none from any other claim.
pub spec fn ClaimSet.facts_on(self, chain: [Size]) -> [Fact] {
  claim every fact in result {
    any at in chain { at < @claims.size and @claims[at].facts.has(fact) }
  }

  claim every at in chain {
    at >= @claims.size or every fact in @claims[at].facts { result.has(fact) }
  }

  last = chain.last() else return []
  @facts_on(chain[..chain.size - 1]) + if last < @claims.size { @claims[last].facts } else { [] }
}

// The state that reading just this one chain would end in, unless it runs out of memory.
pub spec fn ClaimSet.state_after<State: Copy>(
  self,
  chain: [Size],
  start: State,
  step: fn(State, Claim) -> State?,
) -> State? {
  last = chain.last() else return start
  if last >= @claims.size { return start }
  before = @state_after(chain[..chain.size - 1], start, step) else return none
  step(before, @claims[last])
}

pub spec fn has_state<State: Equal + Copy>(outcomes: [Outcome<State>], state: State) -> Bool {
  any outcome in outcomes { outcome.state == state }
}

// Each example is a chain of the claim `last`, and so holds no sibling, and it ends in its state.
pub spec fn ClaimSet.are_real<State: Equal + Copy>(
  self,
  outcomes: [Outcome<State>],
  last: Int,
  start: State,
  step: fn(State, Claim) -> State?,
) -> Bool {
  every outcome in outcomes {
    @is_chain_to(outcome.chain, last)
      and some(outcome.state) == @state_after(outcome.chain, start, step)
  }
}

// No chain of the claim `last` ends in a state that's left out.
pub spec fn ClaimSet.are_complete<State: Equal + Copy>(
  self,
  outcomes: [Outcome<State>],
  last: Int,
  start: State,
  step: fn(State, Claim) -> State?,
) -> Bool {
  every chain: Chain {
    if @is_chain_to(chain, last) {
      @state_after(chain, start, step) is some(state) and has_state(outcomes, state)
    }
  }
}

// Of the claims up to `last`, marks `ends` and each that's on one of their chains.
fn ClaimSet.ancestry(self, last: Size, ends: [Size]) -> List<Bool> {
  require last < @parents.size
  proved require every end in ends { end <= last }
  claim result.size == last + 1 and every end in ends { result[end] }
  claim every child in 0..=last {
    if result[child] {
      every parent in @parents[child] { result[parent] }
    }
  }

  var is_marked = List.filled(last + 1, false)
  for end in ends { is_marked[end] = true }
  for child in reverse 0..last + 1 {
    if not is_marked[child] { continue }
    for parent in @parents[child] { is_marked[parent] = true }
  }

  is_marked
}

// Reads each chain of the claim `last`, by calling `step` with the state so far and the next claim.
pub fn ClaimSet.follow<State: Key + Copy + Owned>(
  self,
  last: Size,
  start: State,
  step: fn(State, Claim) -> State?,
) -> List<Outcome<State>> {
  require last < @parents.size
  claim @are_real(result, last, start, step)
  claim @are_complete(result, last, start, step)

  @follow_ancestry(last, [last], start, step)[last]
}

// Like `follow`, but returns the outcomes of each claim in the ancestry of `ends`, by position.
pub fn ClaimSet.follow_ancestry<State: Key + Copy + Owned>(
  self,
  last: Size,
  ends: [Size],
  start: State,
  step: fn(State, Claim) -> State?,
) -> List<List<Outcome<State>>> {
  require last < @parents.size
  proved require every end in ends { end <= last }
  claim result.size == last + 1
  claim every at, outcomes in result { @are_real(outcomes, at, start, step) }
  claim every end in ends { @are_complete(result[end], end, start, step) }

  is_needed = @ancestry(last, ends)
  var table = List<List<Outcome<State>>>(), widest = Merger<State> {}
  for child in 0..last + 1 {
    // Each claim so far has only real outcomes, and all of them if it's needed.
    invariant every at, outcomes in table { @are_real(outcomes, at, start, step) }
    invariant every at, outcomes in table {
      if is_needed[at] { @are_complete(outcomes, at, start, step) }
    }

    // With "any preceding claim", each list of parents carries on from the longest one so far.
    parents = @parents[child]
    if not is_needed[child] {
      table.push([])
    } else if parents.size >= widest.parents.size {
      widest.merge(table, parents)
      table.push(@outcomes_of(child, widest.distinct, start, step))
    } else {
      var own = Merger<State> {}
      own.merge(table, parents)
      table.push(@outcomes_of(child, own.distinct, start, step))
    }
  }

  table
}

// Works out a claim's outcomes from those of its parents.
fn ClaimSet.outcomes_of<State: Key + Copy + Owned>(
  self,
  child: Size,
  inherited: [Outcome<State>],
  start: State,
  step: fn(State, Claim) -> State?,
) -> List<Outcome<State>> {
  require child < @parents.size
  proved require every kept in inherited {
    any parent in @parents[child] { @is_chain_to(kept.chain, parent) }
  }

  proved require every kept in inherited {
    some(kept.state) == @state_after(kept.chain, start, step)
  }

  proved require every parent in @parents[child] { @are_complete(inherited, parent, start, step) }

  claim @are_real(result, child, start, step)
  claim @are_complete(result, child, start, step)

  if @parents[child].is_empty() {
    return [Outcome { state: step(start, @claims[child]) else panic(always_some), chain: [child] }]
  }

  inherited.map(outcome => Outcome {
    state: step(outcome.state, @claims[child]) else panic(always_some),
    chain: outcome.chain + [child],
  })
}

// One outcome for each state that any of these parents can end in.
data Merger<State: Key + Copy + Owned> {
  parents: List<Size> = [],
  distinct: List<Outcome<State>> = [],
  states: Set<State> = Set(),
}

spec fn Merger.is_right(self, table: [List<Outcome<State>>]) -> Bool {
  (every parent in @parents {
    parent < table.size and every outcome in table[parent] { has_state(@distinct, outcome.state) }
  })
    and (every state in @states { has_state(@distinct, state) })
    and every kept in @distinct {
      any parent in @parents { parent < table.size and table[parent].has(kept) }
    }
}

// Switches to these parents, and only starts again if they don't begin with those that it has.
fn Merger.merge(edit self, table: [List<Outcome<State>>], parents: [Size]) {
  proved require @is_right(table) and every parent in parents { parent < table.size }
  claim @parents == parents and @is_right(table)

  if parents.first_items(@parents.size) != @parents { self = Merger {} }
  for done in @parents.size..parents.size {
    // It's right for the parents that it has so far.
    invariant @parents == parents[..done] and @is_right(table)

    @add(table, parents[done])
  }
}

fn Merger.add(edit self, table: [List<Outcome<State>>], parent: Size) {
  proved require @is_right(table) and parent < table.size
  claim @parents == old @parents + [parent] and @is_right(table)

  for outcome in table[parent] {
    if @states.has(outcome.state) { continue }
    @states.add(outcome.state)
    @distinct.push(outcome)
  }

  @parents.push(parent)
}

// Passes each chain of the claim `last` to `visit`, one at a time, since there may be very many.
pub fn ClaimSet.each_chain<E>(self, last: Size, visit: fn([Size]) fails E) {
  var unfinished: List<Chain> = [[last]]
  while unfinished.pop() is some(tail) {
    if @parents[tail[0]].is_empty() { visit(tail) }
    for parent in reverse @parents[tail[0]] { unfinished.push([parent] + tail) }
  }
}
