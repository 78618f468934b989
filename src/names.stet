// Names of customers, keys, stations and locksmiths.

// A name is one word, so that it can't break up a line of the protocol. It has no capitals, so that
// "Ada" and "ada" can't become two customers with an allowance each.
pub type Name = Text where is_name(it)

fn is_name(text: Str) -> Bool {
  1 <= text.size <= 64 and text.bytes.all(c => c is 'a'..='z' | '0'..='9' | '-' | '_' | '.')
}
