// Draws at random from a list or an alphabet.

import random

pub fn one_of<T: Copy>(items: [T], edit rng: random.Rng) -> T { items[rng.below(items.size)] }

pub fn drawn_from(alphabet: [u8], size: Size, edit rng: random.Rng) -> Text {
  var text = ""
  for _ in 0..size { text.push(one_of(alphabet, edit rng)) }
  text
}
