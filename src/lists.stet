// Keeps track of the lists of parts that a claim has opened, and of which one the next item is in.
import ./claims { Mention }
import ./tokens { Place }

// How a list was opened decides whether it outlasts the words that describe one of its parts.
pub table Kind | outlasts_prepositions: Bool | keeps_measurements: Bool {
  description  | true                        | true   // "having", "defining" or "with"
  statement    | false                       | true   // "has", "including" and the like
  enumeration  | false                       | false  // "comprising", or any verb and a colon
}

table kind_after(verb: Str) -> Kind {
  "having" or "defining" or "with"          => :description
  "comprising" or "comprises" or "comprise" => :enumeration
  else                                      => :statement
}

// The words that open a list.
pub data Opening { owner: Mention, kind: Kind, colon: Place? }

pub fn Opening.new(owner: Mention, verb: Str, colon: Place?) -> Opening {
  Opening { owner, kind: if colon is none { kind_after(verb) } else { :enumeration }, colon }
}

// A list is known by its `start`, which is its colon, or else its owner. It can only end before its
// clause does if it's inside another, and isn't the own list of an item between semicolons.
data Listing {
  owner: Mention,
  start: Place,
  has_colon: Bool,
  can_end: Bool,
  item: Mention? = none,  // what `Lists.item` is in this list
  items: Size = 0,
  has_ended: Bool = false,
}

// `described` is the owner of the list that a semicolon goes back to. If that list has ended, a
// part after the semicolon is in another, so `owner` differs. `list` is only known if an item comes
// next.
data Lead { described: Place, owner: Place, list: Place? = none }

// Where each of a claim's semicolons leads, and the lists that therefore use semicolons.
pub type Survey { leads: Map<Place, Lead> = Map(), lists: Set<Place> = Set() }

pub fn Survey.new() -> Survey { Survey {} }

// The innermost list is last. The first is the invention's, for a semicolon to go back to. `known`
// is what an earlier reading of the claim `found`.
pub type Lists {
  stack: List<Listing>,
  kinds: Map<Place, Kind> = Map(),  // of each owner's latest list, since the last semicolon
  pub readonly is_open: Bool = false,
  // The latest item of a list that uses semicolons, and the latest to have opened a list of its
  // own. Both are forgotten at a semicolon.
  latest: Mention? = none,
  pub readonly item: Mention? = none,
  semicolon: Place? = none,
  known: Survey,
  pub readonly found: Survey = Survey(),
}

pub fn Lists.new(invention: Mention, known: Survey) -> Lists {
  Lists { stack: [outer_list(invention)], known }
}

fn outer_list(owner: Mention) -> Listing {
  Listing { owner, start: owner.place, has_colon: true, can_end: false }
}

fn Lists.innermost(self) -> edit Listing { @stack[@stack.size - 1] }

pub fn Lists.invention(self) -> read Mention { @stack[0].owner }

// Whether the latest part went to a list that may end, and leave the next part to an outer one.
pub fn Lists.is_inner(self) -> Bool { @is_open and @innermost().can_end }

pub fn Lists.has_ended(self) -> Bool { @is_open and @innermost().has_ended }

// After a semicolon, any list that goes on is an enumeration.
pub fn Lists.kind_of(self, owner: Mention) -> Kind { @kinds.get(owner.place) else :enumeration }

// Whether this is an item between semicolons, or names one as in "a rod, the rod having".
pub fn Lists.is_item(self, part: Mention) -> Bool {
  is_plain_reference = not part.role.introduces and part.owner is none
  @item == part
    or (@latest is some(latest) and (latest == part or (is_plain_reference and part.fits(latest))))
}

// Starts a list and counts its first part. Returns the owner of the list that the part is in.
pub fn Lists.open_with_part(edit self, opening: Opening) -> Mention {
  @kinds[opening.owner.place] = opening.kind
  @open(opening.owner, opening.colon)
  @add_part(follows_and: false)
}

// In "a rod having a length of 5 mm, and a nut", the nut belongs to the enclosing list, unless that
// uses semicolons. So a measurement doesn't always start a list.
pub fn Lists.open_with_measurement(edit self, opening: Opening) {
  @kinds[opening.owner.place] = opening.kind
  if opening.colon is not none or not @is_open or @is_item(opening.owner) {
    @open(opening.owner, opening.colon)
    @add_measurement(opening.owner, follows_and: false)
  }
}

// Starts a list, in place of any that the owner or a later part has. One with a colon is kept,
// since a semicolon may go back to it.
fn Lists.open(edit self, owner: Mention, colon: Place?) {
  is_item = @is_item(owner)
  var start = owner.place
  if @stack.last_where(list => list.owner.place == owner.place) is some(earlier) {
    start = earlier.start
    @item = earlier.item
  }

  if is_item { @item = owner }

  var can_end = @is_open
  while not @innermost().has_colon and @innermost().owner.place >= owner.place {
    can_end = @innermost().can_end
    _ = @stack.pop()
  }

  can_end = can_end and @innermost().owner.place < owner.place and @item != owner
  has_colon = colon is not none
  @stack.push(Listing { owner, start: colon else start, has_colon, can_end, item: @item })
  @is_open = true
}

pub fn Lists.start_clause(edit self) { @is_open = false }

// Goes back to the list that a colon opened, or to the invention's, and returns its owner.
// `mentions` are the claim's so far.
pub fn Lists.pass_semicolon(edit self, place: Place, mentions: [Mention]) -> Mention {
  while not @innermost().has_colon { _ = @stack.pop() }
  @is_open = true
  @kinds.clear()
  @latest = none
  @item = none
  @semicolon = place
  if @known.leads.get(place) is some(lead) {
    @go_back_to(mention_at(mentions, lead.owner), lead.list)
    return mention_at(mentions, lead.described)
  }

  // A semicolon shows that the list goes on, whatever commas were in its first item.
  edit list = @innermost()
  if list.items == 1 { list.has_ended = false }
  @found.leads[place] = Lead { described: list.owner.place, owner: list.owner.place }
  list.owner
}

fn mention_at(mentions: [Mention], place: Place) -> Mention {
  mentions[mentions.partition_point(mention => mention.place < place)]
}

// Goes to the list that the survey did. It may not be here, if the words that opened it there went
// on with an item's list instead.
fn Lists.go_back_to(edit self, owner: Mention, start: Place?) {
  while @innermost().owner.place > owner.place { _ = @stack.pop() }
  if @innermost().owner != owner { @stack.push(outer_list(owner)) }

  // If the semicolon is in an item's own list, that item still keeps its parts.
  edit list = @innermost()
  list.start = start else return
  list.has_ended = false
  @item = list.item
}

// Notes that the latest semicolon leads straight to an item, unless its lead was known already.
pub fn Lists.note_item(edit self, is_part: Bool) {
  place = @semicolon else panic("a semicolon has just been passed")
  edit lead = @found.leads.get(place) else return
  while is_part and @innermost().has_ended { _ = @stack.pop() }
  list = @innermost()
  if list.has_ended { return }
  lead.owner = list.owner.place
  lead.list = list.start
  @found.lists.add(list.start)
}

// In "a rod having a tip having a hole, and", both lists end.
pub fn Lists.pass_comma_and(edit self) {
  if not @is_open { return }
  for at in reverse 0..@stack.size {
    edit list = @stack[at]
    if list.can_end and list.items == 1 { list.has_ended = true }
    if not list.has_ended { return }
  }
}

// Counts a part in the innermost list that hasn't ended, and returns that list's owner.
pub fn Lists.add_part(edit self, follows_and: Bool) -> Mention {
  while @innermost().has_ended { _ = @stack.pop() }
  @innermost().add_item(follows_and)
  @innermost().owner
}

// Says which part was counted, once it's been read.
pub fn Lists.name_part(edit self, part: Mention) {
  if @known.lists.has(@innermost().start) { @latest = part }
}

// The item whose own list the next part would be in, if there is one.
pub fn Lists.listing_item(self) -> Mention? {
  list = try @stack.last_where(list => not list.has_ended)
  if @is_open and @item == list.owner { @item } else { none }
}

// A measurement is an item too, if it's of the list's owner.
pub fn Lists.add_measurement(edit self, subject: Mention, follows_and: Bool) {
  if @is_open and @innermost().owner == subject { @innermost().add_item(follows_and) }
}

fn Listing.add_item(edit self, follows_and: Bool) {
  @items += 1
  if @can_end and follows_and { @has_ended = true }
}
