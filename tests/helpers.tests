// What the files of tests share.
import streaks { Streak }

pub const most = Int.max_value()
pub const least = Int.min_value()
pub const last_position = Size.largest()

// Returns each streak as (start, end, total).
pub fn as_tuples(all: [Streak]) -> List<(Int, Int, Int)> {
  all.map(streak => (streak.start, streak.end, streak.total))
}
