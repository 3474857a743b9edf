part of shape

pub spec fn Shapes.prefixes(self) -> [Prefix] { @prefixed.prefixes }

// Whether the first start that fits, from `from` on, is `size` before `end`. With 0, none fits.
pub spec fn is_longest(size: Int, from: Int, end: Int, fits: fn(Int) -> Bool) -> Bool {
  0 <= size <= end - from
    and (size == 0 or fits(end - size))
    and every start in from..end - size { not fits(start) }
}
