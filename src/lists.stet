// Keeps track of the lists of parts that a claim has opened, and of which one the next item is in.
import ./claims { Mention }

// Only a list that's inside another can end before its clause does.
data Listing {
  owner: Mention,
  has_colon: Bool,
  is_inner: Bool,
  items: Size = 0,
  has_ended: Bool = false,
}

// The innermost list is last. The first is the invention's, for a semicolon to go back to.
pub type Lists { stack: List<Listing>, pub readonly is_open: Bool = false }

pub fn Lists.new(invention: Mention) -> Lists {
  Lists { stack: [Listing { owner: invention, has_colon: true, is_inner: false }] }
}

fn Lists.innermost(self) -> edit Listing { @stack[@stack.size - 1] }

// Starts a list, in place of any that the owner or a later part has. One with a colon is kept,
// since a semicolon may go back to it.
pub fn Lists.open(edit self, owner: Mention, has_colon: Bool) {
  var is_inner = @is_open
  while not @innermost().has_colon and @innermost().owner.place >= owner.place {
    is_inner = @innermost().is_inner
    _ = @stack.pop()
  }

  is_inner = is_inner and @innermost().owner.place < owner.place
  @stack.push(Listing { owner, has_colon, is_inner })
  @is_open = true
}

pub fn Lists.start_clause(edit self) { @is_open = false }

// Goes back to the list that a colon opened, or to the invention's, and returns its owner.
pub fn Lists.pass_semicolon(edit self) -> Mention {
  while not @innermost().has_colon { _ = @stack.pop() }
  @is_open = true

  // A semicolon shows that the list goes on, whatever commas were in its first item.
  edit list = @innermost()
  if list.items == 1 { list.has_ended = false }
  list.owner
}

// In "a rod having a tip having a hole, and", both lists end.
pub fn Lists.pass_comma_and(edit self) {
  if not @is_open { return }
  for at in reverse 0..@stack.size {
    edit list = @stack[at]
    if list.is_inner and list.items == 1 { list.has_ended = true }
    if not list.has_ended { return }
  }
}

// Counts a part in the innermost list that hasn't ended, and returns that list's owner.
pub fn Lists.add_part(edit self, follows_and: Bool) -> Mention {
  while @innermost().has_ended { _ = @stack.pop() }
  @innermost().add_item(follows_and)
  @innermost().owner
}

// A measurement is an item too, if it's of the list's owner.
pub fn Lists.add_measurement(edit self, subject: Mention, follows_and: Bool) {
  if @is_open and @innermost().owner == subject { @innermost().add_item(follows_and) }
}

fn Listing.add_item(edit self, follows_and: Bool) {
  @items += 1
  if @is_inner and follows_and { @has_ended = true }
}
