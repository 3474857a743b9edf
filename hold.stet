// The last stop before bytes leave. It keeps back the ones that are in doubt, and writes one mask
// in place of each run of secret ones. It doesn't know what a secret looks like.

pub const mask = "[REDACTED]"

data Held { byte: u8, is_secret: Bool }

pub type Hold {
  pub readonly limit: Size,
  // How many of the stream's last bytes may still turn out to be secret.
  pub readonly doubt: Size = 0,
  // How many stretches of doubtful text have outgrown the limit.
  pub readonly overflows: Int = 0,
  // The end of the stream, from the first doubtful byte that isn't known to be secret anyway.
  held: List<Held> = [],
  ends_in_mask: Bool = false,
  is_overflowing: Bool = false,
}

pub fn Hold.new(limit: Size) -> Hold { Hold { limit } }

pub fn Hold.size(self) -> Size { @held.size }

// Marks the stream's last `count` bytes as secret. Any that are no longer held went out as a mask.
pub fn Hold.mask_last(edit self, count: Size) {
  require count <= @doubt

  for at in max(@held.size - count, 0)..@held.size { @held[at].is_secret = true }
}

// Takes the stream's next byte, and writes what's now settled to `out`. `doubt` counts this byte.
pub fn Hold.push(edit self, byte: u8, is_secret: Bool, doubt: Size, edit out: List<u8>) {
  require doubt <= @doubt + 1

  // Doubt that has outgrown the limit is masked to its end, and not just up to the limit.
  @is_overflowing = @is_overflowing and doubt > 1
  @held.push(Held { byte, is_secret: is_secret or @is_overflowing })
  @doubt = doubt
  @release(edit out)

  if @held.size > @limit {
    @is_overflowing = true
    @overflows += 1
    @mask_last(@held.size)
    @release(edit out)
  }
}

// Takes a run of bytes that are neither secret nor in doubt.
pub fn Hold.pass(edit self, bytes: [u8], edit out: List<u8>) {
  require @doubt == 0

  if bytes.is_empty() { return }
  out.extend(bytes)
  (@ends_in_mask, @is_overflowing) = (false, false)
}

// Gives up the remaining doubt, and writes all that's held to `out`.
pub fn Hold.finish(edit self, edit out: List<u8>) {
  @doubt = 0
  @release(edit out)
}

fn Hold.release(edit self, edit out: List<u8>) {
  var settled: Size = 0
  for held in @held {
    if held.is_secret {
      if not @ends_in_mask { out.extend(mask) }
    } else if settled < @held.size - @doubt {
      out.push(held.byte)
    } else {
      break
    }

    @ends_in_mask = held.is_secret
    settled += 1
  }

  @held.remove_range(0, settled)
}
