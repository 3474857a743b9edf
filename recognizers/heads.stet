// Looks ahead for a shape's first three bytes, so that text which has none can be skipped.

import ./bearer
import ./jwt
import ./prefixed { Prefix }

pub const head_size = 3

pub type Heads {
  // In lower case, since "Bearer" may be in any.
  heads: List<(u8, u8, u8)> = [],
  // Whether any starts with these two bytes, by their `pair_code`. That rules out most text.
  has_pair: [Bool; 1024] = [false; 1024],
}

fn pair_code(first: u8, second: u8) -> Int { Int(first % 32) * 32 + Int(second % 32) }

fn head_at(text: [u8], at: Size) -> (u8, u8, u8) {
  require at + head_size <= text.size

  (text[at].lower_ascii(), text[at + 1].lower_ascii(), text[at + 2].lower_ascii())
}

pub fn Heads.new(prefixes: [Prefix]) -> Heads {
  var heads = Heads {}
  for prefix in prefixes { heads.add(prefix) }
  heads.add(jwt.head)
  heads.add(bearer.word)
  heads
}

fn Heads.add(edit self, word: [u8]) {
  require word.size >= head_size

  @heads.push(head_at(word, 0))
  @has_pair[pair_code(word[0], word[1])] = true
}

// Where the first one is that lies wholly in the text.
pub fn Heads.find(self, text: [u8]) -> Size? {
  for at in 0..text.size - 2 {
    if @has_pair[pair_code(text[at], text[at + 1])] and @heads.has(head_at(text, at)) { return at }
  }

  none
}
