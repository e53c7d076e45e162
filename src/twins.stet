// Finds a visitor whose badge was probably mistyped. Badges match exactly, so their reads would
// pass for a stranger's, and the report would give them an all-clear.
import ./escort { BadgeRead, Pairing }

// Whether two badges are the same but for the case of A to Z, and zeros at the very start.
spec fn are_alike(one: [u8], other: [u8]) -> Bool {
  any skipped in 0..=one.size {
    any other_skipped in 0..=other.size {
      (every at in 0..skipped { one[at] == '0' })
        and (every at in 0..other_skipped { other[at] == '0' })
        and one[skipped..].lower_ascii() == other[other_skipped..].lower_ascii()
    }
  }
}

// The visitor has no read, and yet the log has a badge like theirs.
pub spec fn is_mistyped(visitor: Str, log: [BadgeRead]) -> Bool {
  (every entry in log { entry.badge != visitor })
    and any entry in log { are_alike(visitor.bytes, entry.badge.bytes) }
}

// What a badge has in common with its twins.
fn stem(badge: Str) -> Text { badge.trim_start_chars("0").lower_ascii() }

// If two badges agree after some of their leading zeros, they agree after all of them.
proof fn more_zeros_match(one: [u8], other: [u8], skipped: Int, other_skipped: Int) {
  require 0 <= skipped <= one.skip(0, "0"), 0 <= other_skipped <= other.skip(0, "0")
  require one[skipped..].lower_ascii() == other[other_skipped..].lower_ascii()
  claim one.trim_start_chars("0").lower_ascii() == other.trim_start_chars("0").lower_ascii()

  (left, right) = (one[skipped..].lower_ascii(), other[other_skipped..].lower_ascii())
  (zeros, other_zeros) = (one.skip(0, "0") - skipped, other.skip(0, "0") - other_skipped)
  prove zeros >= other_zeros by {
    if zeros < other_zeros { prove left[zeros] == right[zeros] }
  }

  prove zeros <= other_zeros by {
    if zeros > other_zeros { prove left[other_zeros] == right[other_zeros] }
  }
}

proof fn twins_share_a_stem(one: Str, other: Str) {
  claim are_alike(one.bytes, other.bytes) == (stem(one) == stem(other))

  prove every skipped in 0..=one.bytes.skip(0, "0") {
    every other_skipped in 0..=other.bytes.skip(0, "0") {
      if one.bytes[skipped..].lower_ascii() == other.bytes[other_skipped..].lower_ascii() {
        stem(one) == stem(other)
      }
    }
  } by {
    more_zeros_match(one.bytes, other.bytes, skipped, other_skipped)
  }
}

// A visitor's row in the pairings, and the badge in the log that it may have meant.
pub data Twin { pairing: Pairing, logged: Text }

// Returns the first mistyped visitor in the pairings, with the first of their twins in the log.
pub fn find(log: [BadgeRead], pairings: [Pairing]) -> Twin? {
  claim (result is none) == every pairing in pairings { not is_mistyped(pairing.visitor, log) }

  prove every one: Str, other: Str {
    are_alike(one.bytes, other.bytes) == (stem(one) == stem(other))
  } by {
    twins_share_a_stem(one, other)
  }

  badges = Set.of(log.map(entry => entry.badge))
  by_stem = badges.keys().group_by(badge => stem(badge))
  for pairing in pairings {
    if not badges.has(pairing.visitor) and by_stem.get(stem(pairing.visitor)) is some(alike) {
      return Twin { pairing, logged: alike[0] }
    }
  }

  none
}
