// Where everyone is, and what they're doing.
import ../rules/coat { Coat }
import ../rules/puzzle { Puzzle }
import ./pose { Point, Pose }

pub const pavement = 15.3
const hat_level = pavement - 6.8

// The places along the street where the keeper stands.
const behind_corner = -9.6
const past_corner = -5.8
const out_in_front = 16.2

// The beats of the getaway, each from one second to another.
data Beat { from: F64, to: F64 }

const remark = Beat { from: 0.7, to: 3.2 }
const walk = Beat { from: 3.2, to: 5.4 }
const turn = Beat { from: 5.1, to: 5.5 }
const lick = Beat { from: 5.7, to: 6.0 }
const reel = Beat { from: 6.15, to: 6.65 }
const munch = Beat { from: 6.9, to: 8.6 }

pub const getaway_seconds = munch.to

pub data Scene {
  pose: Pose,
  keeper_x: F64,
  hat: Point,
  hat_size: F64 = 1.0,
  tongue_tip: Point? = none,
  is_disguised: Bool = false,
  is_chewing: Bool = false,
  is_speaking: Bool = false,
  is_walking: Bool = false,
  is_startled: Bool = false,
}

// The keeper edges round the corner as the coat fills in. He never arrives while it's growing, so
// that a matching coat wins however long it took.
pub fn approach(puzzle: Puzzle, coat: Coat) -> Scene {
  still_open = coat.marks.count(mark => mark.is_open())
  whole = coat.marks.count(mark => mark != :outside)
  is_spotted = puzzle.judge(coat) == :spotted
  way_to_go = if is_spotted { 0.0 } else { F64(still_open) / F64(whole) }
  keeper_x = between(past_corner, behind_corner, way_to_go)
  Scene {
    pose: Pose { is_upright: puzzle.uses_neck(), nod: if is_spotted { -12.0 } else { 0.0 } },
    keeper_x,
    hat: Point { x: keeper_x, y: hat_level },
    is_speaking: is_spotted,
    is_startled: is_spotted,
  }
}

// She becomes the sign, he admires it and splashes past, and she helps herself to his hat.
pub fn getaway(is_upright: Bool, seconds: F64) -> Scene {
  pose = Pose {
    is_upright,
    facing: between(-1.0, 1.0, turn.progress(seconds)),
    nod: 40.0 * (turn.progress(seconds) - reel.progress(seconds)),
  }

  keeper_x = between(past_corner, out_in_front, walk.progress(seconds))
  hat = toward(Point { x: keeper_x, y: hat_level }, pose.mouth(), reel.progress(seconds))
  is_licking = lick.from <= seconds < reel.to

  Scene {
    pose,
    keeper_x,
    hat,
    hat_size: 1.0 - munch.progress(seconds),
    tongue_tip: if is_licking { toward(pose.mouth(), hat, lick.progress(seconds)) } else { none },
    is_disguised: seconds < turn.from,
    is_chewing: seconds >= reel.to,
    is_speaking: remark.includes(seconds),
    is_walking: walk.includes(seconds),
    is_startled: seconds >= reel.from,
  }
}

fn Beat.includes(self, seconds: F64) -> Bool { @from <= seconds < @to }

// This eases from 0 to 1 during the beat.
fn Beat.progress(self, seconds: F64) -> F64 {
  fraction = ((seconds - @from) / (@to - @from)).clamp(0.0, 1.0)
  fraction * fraction * (3.0 - 2.0 * fraction)
}

fn between(from: F64, to: F64, fraction: F64) -> F64 { from + (to - from) * fraction }

fn toward(from: Point, to: Point, fraction: F64) -> Point {
  Point { x: between(from.x, to.x, fraction), y: between(from.y, to.y, fraction) }
}
