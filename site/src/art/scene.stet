// Where everyone is, and what they're doing.
import ../rules/coat { Coat }
import ../signs/sign { Street }
import ./point { Point }
import ./pose { Pose }

pub const pavement = 15.3
const hat_level = pavement - 6.8

// The places along the street where the keeper stands.
const behind_corner = -9.6
const past_corner = -5.8
const out_in_front = 16.2

// The beats of the getaway, each from one second to another.
data Beat { from: F64, to: F64 }

const remark = Beat { from: 0.7, to: 3.2 }
const walk = Beat { from: 3.2, to: 5.4 }
const turn = Beat { from: 5.1, to: 5.5 }
const munch = Beat { from: 6.9, to: 8.6 }

// Each gag has two beats of its own, and has the hat in her mouth by this second.
const caught = 6.65
const lick = Beat { from: 5.7, to: 6.0 }
const reel = Beat { from: 6.15, to: caught }
const slip = Beat { from: walk.to, to: 6.0 }
const toss = Beat { from: walk.to, to: caught }
const gust = Beat { from: walk.to, to: caught }
const drop = Beat { from: caught, to: 7.3 }

pub const getaway_seconds = munch.to

pub data Scene {
  pose: Pose,
  keeper_x: F64,
  keeper_lift: F64 = 0.0,
  keeper_tilt: F64 = 0.0,
  hat: Point,
  hat_size: F64 = 1.0,
  hat_spin: F64 = 0.0,
  tongue_tip: Point? = none,
  is_disguised: Bool = false,
  is_chewing: Bool = false,
  is_speaking: Bool = false,
  is_walking: Bool = false,
  is_startled: Bool = false,
  is_inside_out: Bool = false,
}

// The keeper edges round the corner as the coat fills in. He never arrives while it's growing, so
// that a matching coat wins however long it took.
pub fn approach(is_upright: Bool, coat: Coat, is_spotted: Bool) -> Scene {
  still_open = coat.marks.count(mark => mark.is_open())
  whole = coat.marks.count(mark => mark != :outside)
  way_to_go = if is_spotted { 0.0 } else { F64(still_open) / F64(whole) }
  keeper_x = between(past_corner, behind_corner, way_to_go)
  Scene {
    pose: Pose { is_upright, nod: if is_spotted { -12.0 } else { 0.0 } },
    keeper_x,
    hat: Point { x: keeper_x, y: hat_level },
    is_speaking: is_spotted,
    is_startled: is_spotted,
  }
}

// She becomes the sign, he admires it and splashes past, and she gets his hat by the street's gag.
pub fn getaway(street: Street, is_upright: Bool, seconds: F64) -> Scene {
  keeper_x = between(past_corner, out_in_front, walk.progress(seconds))
  var scene = Scene {
    pose: Pose { is_upright, facing: between(-1.0, 1.0, turn.progress(seconds)) },
    keeper_x,
    hat: Point { x: keeper_x, y: hat_level },
    hat_size: 1.0 - munch.progress(seconds),
    is_disguised: seconds < turn.from,
    is_chewing: seconds >= caught,
    is_speaking: remark.includes(seconds),
    is_walking: walk.includes(seconds),
  }

  match street {
    :dry => scene.lick_it_off(seconds)
    :wet => scene.slip_in_a_puddle(seconds)
    :tall => scene.blow_him_up_to_her(seconds)
  }

  scene
}

// She takes it with her tongue, like the top of an ice cream.
fn Scene.lick_it_off(edit self, seconds: F64) {
  @pose.nod = 40.0 * (turn.progress(seconds) - reel.progress(seconds))
  @hat = toward(@hat, @pose.mouth(), reel.progress(seconds))
  @is_startled = seconds >= reel.from
  if lick.from <= seconds < reel.to {
    @tongue_tip = toward(@pose.mouth(), @hat, lick.progress(seconds))
  }
}

// His feet go from under him, and she catches the hat as it comes spinning down.
fn Scene.slip_in_a_puddle(edit self, seconds: F64) {
  (fallen, flown) = (slip.progress(seconds), toss.progress(seconds))
  @keeper_x += 2.6 * fallen
  @keeper_tilt = -84.0 * fallen
  @keeper_lift = 1.0 * fallen + 3.0 * arc(fallen)
  @pose.nod = -30.0 * arc(flown)
  @hat = toward(@hat, @pose.mouth(), flown)
  @hat.x += 2.5 * arc(flown)
  @hat.y -= 9.0 * arc(flown)
  @hat_spin = 720.0 * flown
  @is_startled = seconds >= slip.from
}

// A gust lifts him by the umbrella until his hat is at her lips. Then it blows inside out.
fn Scene.blow_him_up_to_her(edit self, seconds: F64) {
  risen = gust.progress(seconds)
  @hat = toward(@hat, @pose.mouth(), risen)
  @keeper_x = between(@hat.x, @keeper_x, drop.progress(seconds))
  @keeper_lift = (hat_level - @hat.y) * (1.0 - drop.progress(seconds))
  @is_inside_out = seconds >= drop.from
  @is_startled = seconds >= gust.from
}

// This rises from 0 to 1 and falls again, like something thrown.
fn arc(fraction: F64) -> F64 { 4.0 * fraction * (1.0 - fraction) }

fn Beat.includes(self, seconds: F64) -> Bool { @from <= seconds < @to }

// This eases from 0 to 1 during the beat.
fn Beat.progress(self, seconds: F64) -> F64 {
  fraction = ((seconds - @from) / (@to - @from)).clamp(0.0, 1.0)
  fraction * fraction * (3.0 - 2.0 * fraction)
}

fn between(from: F64, to: F64, fraction: F64) -> F64 { from + (to - from) * fraction }

fn toward(from: Point, to: Point, fraction: F64) -> Point {
  Point { x: between(from.x, to.x, fraction), y: between(from.y, to.y, fraction) }
}
