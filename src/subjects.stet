// Refuses a clause's subject that would be misread: two parts that share a verb, or a name that has
// taken in a verb that isn't in the word lists.
import ./forms
import ./lookahead
import ./names
import ./reader { Reader }
import ./verbs
import ./words

const modals = ["can", "could", "do", "may", "might", "must", "shall", "should", "will", "would"]

// Refuses words such as ", the rod and the pin are". The rod would pass as an item in a list.
pub fn check_single(input: Reader) {
  if lookahead.follows_mark(input) and shares_verb(input) {
    fail input.error("two parts can't share a verb: give each a clause of its own")
  }
}

fn shares_verb(input: Reader) -> Bool {
  joint = names.owners_end(input, 0) else return false
  are_two = input.sees("and", joint)
    and input.sees_any(words.definite_articles)
    and input.sees_any(words.definite_articles, joint + 1)
  if not are_two { return false }

  end = names.owners_end(input, joint + 1) else return false
  if input.sees("with", end) { return lookahead.starts_measurement(input, end + 1) }
  lookahead.starts_clause(input, joint + 1) or verbs.starts_verb(input, end)
}

// Refuses words such as "the rod interlocks with". Unless `is_subject`, they could be an item in a
// list, as "two side plates with" is. `fits_part` says whether a name fits an earlier part.
pub fn check_name(input: Reader, is_subject: Bool, fits_part: fn([Text]) -> Bool) {
  end = names.owners_end(input, 0) else return
  is_with = input.sees("with", end)
  if not is_with and not verbs.starts_complement(input, end) { return }

  // After any owners, it's the last of those that the verb would join.
  var article = 0
  while names.mention_end(input, article) is some(next) and next < end { article = next + 1 }
  start = names.name_start(input, article) else return
  name = input.peek_keys(end - start, start)
  if name.size < 2 { return }

  is_suspect = name.any(word => forms.is_plural([word])) or has_modal(name)
  has_verb = if input.sees_any(words.definite_articles, article) {
    fits_start = any size in 1..name.size { fits_part(name[..size]) }
    not fits_part(name) and (fits_start or (is_suspect and (is_subject or is_with)))
  } else if is_subject {
    is_suspect
  } else {
    is_single = input.sees_any(["a", "an", "one"], start - 1)
    is_unlike_item(name, is_single, is_with and input.sees_any(words.definite_articles, end + 1))
  }

  if has_verb {
    fail input.error(
      "a word in \"{name.join(" ")}\" could be a verb: write it as in \"is meshing\", or join the nouns with hyphens"
    )
  }
}

fn has_modal(name: [Text]) -> Bool { name[1..name.size - 1].any(word => modals.has(word)) }

// "A rod interlocks" and "two rods interlock" don't agree with their articles. "A rod makes
// contact" is as likely a name as "a first parts bin" is, unless "with the" follows.
fn is_unlike_item(name: [Text], is_single: Bool, is_before_known_part: Bool) -> Bool {
  inner = name[(if is_single { 1 } else { 0 })..name.size - 1]
  has_inner_s = inner.any(word => forms.is_plural_or_verb(word))
  disagrees = if is_single {
    forms.is_plural_or_verb(name[name.size - 1])
  } else {
    has_inner_s and not forms.is_plural(name)
  }

  disagrees or (is_before_known_part and (has_inner_s or has_modal(name)))
}
