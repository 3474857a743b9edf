// Follows the values that were unfinished on their field's line. Each goes on until a line that
// isn't indented further than that one. This takes the same room however deeply they're nested.

import ./field_name { Kind }

pub data Unfinished { kind: Kind, indent: Size }

pub type LaterLines {
  // The indent of the outermost value's line. That value outlasts all the others.
  margin: Size? = none,
  // The values that have had no secret byte yet. The next line that isn't blank settles them.
  uncounted: List<Unfinished> = [],
}

pub fn LaterLines.new() -> LaterLines { LaterLines {} }

pub fn LaterLines.is_at_rest(self) -> Bool { @margin is none }

// Whether a line with this indent is part of a value.
pub fn LaterLines.covers(self, indent: Size) -> Bool { @margin is some(margin) and margin < indent }

pub fn LaterLines.add(edit self, value: Unfinished, has_secret: Bool) {
  if not @covers(value.indent) { @margin = value.indent }
  if not has_secret { @uncounted.push(value) }
}

// Comes to the first byte after a line's indent, and returns the values that begin there.
pub fn LaterLines.start_line(edit self, indent: Size) -> List<Unfinished> {
  if not @covers(indent) { @margin = none }
  replace(edit @uncounted, []).filter(value => value.indent < indent)
}
