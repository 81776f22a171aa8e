// Where everyone is, and what they're doing.
import ../rules/coat { Coat }
import ../rules/puzzle { Puzzle }
import ./pose { Pose }

pub const pavement = 15.3
pub const keeper_height = 6.8

const behind_corner = -9.6
const past_corner = -5.8

pub data Scene { pose: Pose, keeper_x: F64, is_startled: Bool = false }

// The keeper edges round the corner as the coat fills in. He never arrives before it's finished, so
// that a matching coat wins however long it took.
pub fn approach(puzzle: Puzzle, coat: Coat) -> Scene {
  still_open = coat.marks.count(mark => mark.is_open())
  whole = coat.marks.count(mark => mark != :outside)
  Scene {
    pose: Pose { is_upright: puzzle.uses_neck() },
    keeper_x: between(past_corner, behind_corner, F64(still_open) / F64(whole)),
    is_startled: puzzle.judge(coat) == :spotted,
  }
}

fn between(from: F64, to: F64, fraction: F64) -> F64 { from + (to - from) * fraction }
