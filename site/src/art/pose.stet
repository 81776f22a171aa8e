// How she holds her head.
import ./point { Point }

// `facing` runs from -1, where she looks left, to 1. `nod` is in degrees, downward.
pub data Pose { is_upright: Bool, facing: F64 = -1.0, nod: F64 = 0.0 }

// She leans her neck out of the way, unless the sign runs up it.
fn Pose.top_of_neck(self) -> Point {
  if @is_upright { Point { x: 10.8, y: -8.2 } } else { Point { x: 13.9, y: -7.2 } }
}

pub fn Pose.head_transform(self) -> Text {
  neck = @top_of_neck()
  "translate({neck.x} {neck.y}) scale({@facing} 1) rotate({@nod})"
}

// This is where `head_transform` puts her lips.
pub fn Pose.mouth(self) -> Point {
  lips = Point { x: 2.7, y: 1.15 }
  (sine, cosine) = (@nod.to_radians().sin(), @nod.to_radians().cos())
  neck = @top_of_neck()
  Point {
    x: neck.x + @facing * (lips.x * cosine - lips.y * sine),
    y: neck.y + lips.x * sine + lips.y * cosine,
  }
}
