// Works out where a run leaves a Finder's level, or which of its items overflows. A single score is
// a run of length 1. proofs/runs.stet says why this is right.

part of streaks

type RunLength = Int where it >= 1

// The running total after a run, still counted from the lowest point before it. At or below 0, it's
// a new lowest point, and so the Finder's level becomes 0.
type SignedLevel = Int

// Returns the level after a run that starts at this position and level, or fails if the run
// overflows either of them.
inline fn level_after_or_fail(
  position: Size,
  level: Level,
  score: Int,
  length: RunLength,
) -> SignedLevel fails Overflow {
  after = level_after(level, score, length) else fail first_overflow(position, level, score)
  if position > Size.largest() - length { fail first_overflow(position, level, score) }
  after
}

// The level after a run, or none if that's too large.
fn level_after(level: Level, score: Int, length: RunLength) -> SignedLevel? {
  // A loss that doesn't fit in an Int outweighs any level.
  total = score.checked_mul(length) else return if score < 0 { 0 } else { none }
  level.checked_add(total)
}

// Names the first item that would be refused, if every one from position on had this score. As a
// method, this would stop the compiler from keeping a Finder in registers, and slow every push.
fn first_overflow(position: Size, level: Level, score: Int) -> Overflow {
  var room = Size.largest() - position
  if score > 0 { room = min(room, (Int.max_value() - level) / score) }
  Overflow { position: position + room }
}
