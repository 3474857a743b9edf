// Keeps what it takes to say whether a name is sensitive, however long the name is.

part proofs/letters

import ../rules/ends { ends_in_any_case, ends_with }
import ../rules/field_name as rules
import ./sensitive_names { Ending, Kind, harmless_words, password_part }

// More than any ending has.
pub const letters_kept = 32

// What kind of secret a sensitive name is for, and whether it's a header's.
pub data Meaning { kind: Kind, is_header: Bool }

pub type Letters {
  // The name's last letters, in lower case.
  last: List<u8> = [],
  // How many letters its last word has, and whether a capital would start another.
  word_size: Size = 0,
  ends_in_small_letter: Bool = false,
  // How many of the first bytes of "password_" the name ends with, and whether it has had
  // them all since its last ".".
  part_size: Size = 0,
  pub readonly has_part: Bool = false,
}

pub fn Letters.new() -> Letters { Letters {} }

pub inline fn Letters.clear(edit self) {
  @last.clear()
  (@word_size, @ends_in_small_letter, @part_size, @has_part) = (0, false, 0, false)
}

// Takes the name's next byte. `before` is all that has been read so far, for the proofs.
pub inline fn Letters.add(edit self, byte: u8, before: ProofOnly<List<u8>>) {
  claim if (old self).has_read(before) and rules.ends_in_name(before + [byte]) {
    @has_read(before + [byte])
  }

  proof part_after_byte(before, byte)
  @part_size = part_size_after(@part_size, byte.lower_ascii())
  @has_part = (@has_part and byte != '.') or @part_size == password_part.size
  if not byte.is_letter() or (@ends_in_small_letter and byte is 'A'..='Z') { @word_size = 0 }
  @ends_in_small_letter = byte is 'a'..='z'
  if not byte.is_letter() { return }

  @word_size += 1
  if @last.size == 2 * letters_kept { @last.remove_range(0, letters_kept) }
  @last.push(byte.lower_ascii())
}

fn part_size_after(size: Size, byte: u8) -> Size {
  if password_part.get(size) == byte { size + 1 } else { Int(byte == password_part[0]) }
}

// It's none unless the name is sensitive. `text` ends with the name and its gap, for the proofs.
pub fn Letters.meaning(self, text: ProofOnly<List<u8>>) -> Meaning? {
  claim if @has_read(rules.before_gap(text)) { result == meaning_in(text) }

  spec named = rules.before_gap(text)
  proof if @has_read(named) { same_endings(@last, rules.name_letters(named)) }
  if @ending() is some(ending) and not @ends_in_harmless_word() {
    return Meaning { kind: ending.kind, is_header: ending.is_header }
  }

  if @has_part { Meaning { kind: :password, is_header: false } } else { none }
}

fn Letters.ending(self) -> Ending? {
  claim (result is not none) == rules.is_sensitive(@last)
  claim if result is some(ending) {
    (ending.kind is :password) == rules.names_password(@last)
      and ending.is_header == not (rules.names_password(@last) or rules.names_token(@last))
  }

  Ending.all.first_where(ending => @last.ends_with(ending.name))
}

fn Letters.ends_in_harmless_word(self) -> Bool {
  harmless_words.any(word => @word_size == word.size and @last.ends_with(word))
}
