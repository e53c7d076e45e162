// Finds a visitor whose badge was probably mistyped. Badges match exactly, so their reads would
// pass for a stranger's, and the report would give them an all-clear.
import ./escort { BadgeRead }

// Whether two badges are the same but for the case of A to Z, and zeros at the very start.
spec fn are_alike(one: [u8], other: [u8]) -> Bool {
  any skipped in 0..=one.size {
    any other_skipped in 0..=other.size {
      (every at in 0..skipped { one[at] == '0' })
        and (every at in 0..other_skipped { other[at] == '0' })
        and one[skipped..].lower_ascii() == other[other_skipped..].lower_ascii()
    }
  }
}

// The visitor has no read, and yet the log has a badge like theirs.
pub spec fn is_mistyped(visitor: Str, log: [BadgeRead]) -> Bool {
  (every entry in log { entry.badge != visitor })
    and any entry in log { are_alike(visitor.bytes, entry.badge.bytes) }
}
