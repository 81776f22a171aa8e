// The parts of each sign that stick out from behind her. They start where the plan's tubes leave
// off.
import ../signs/sign { Sign }

pub table Gas | color: Literal {
  pink        | "#ff5fb0"
  blue        | "#45d5ff"
  green       | "#5cf28c"
  yellow      | "#ffe14d"
  orange      | "#ff9147"
  violet      | "#b98cff"
}

// The gas in the tubes that cross her flank.
pub table main_gas(sign: Sign) -> Gas {
  :lollipop or :tulip or :flamingo or :bow_tie => :pink
  :cocktail or :fish or :note                  => :blue
  :palm or :lighthouse                         => :green
  :ice_cream or :boot                          => :yellow
  :rocket                                      => :violet
}

pub fn tubes_around(sign: Sign) -> List<(Gas, Text)> {
  match sign {
    :lollipop => [
      (:pink, ring(6.0, -5.4, 4.0) + "M6 -1V-1.4M6 9V12.8"),
      (
        :blue,
        "M6 -5.4a.55 .55 0 0 1 1.1 0a1.15 1.15 0 0 1 -2.3 0a1.75 1.75 0 0 1 3.5 0a2.35 2.35 0 0 1 -4.7 0a2.9 2.9 0 0 1 5.2 -1.8",
      ),
      (:yellow, twinkle(0.2, -8.0) + twinkle(-1.4, -4.2)),
    ]
    :cocktail => [
      (:blue, "M1 -1L0 -2H12L11 -1M6 9V11.8L3.9 12.9H8.1L6 11.8"),
      (:yellow, "M2.4 -2A2.4 2.4 0 1 0 -1.7 -.3L0 -2L-2.2 -2.6M0 -2L-.9 -4.1M0 -2L1.2 -3.9"),
      (:pink, "M5.6 -2L6.4 -3.6M7.5 -5.8L8.6 -8"),
      (:green, ring(6.95, -4.7, 1.2) + ring(4.0, -5.6, 0.35) + ring(4.9, -7.6, 0.5)),
    ]
    :ice_cream => [
      (
        :pink,
        "M2 -1C.4 -1.4 .8 -3 2 -3C2 -7.4 10 -7.4 10 -3C11.2 -3 11.6 -1.4 10 -1q-1 -1.2 -2 -.3q-1 -1.2 -2 0q-1 -1.2 -2 0q-1 -.9 -2 .3",
      ),
      (:green, "M3.4 -5.6C2.8 -10 9.2 -10 8.6 -5.6"),
      (:orange, ring(6.0, -9.7, 0.75) + "M6.1 -10.5q.2 -.8 1 -1"),
      (:blue, "M4 -3.6l.5 -.5M6 -4.7l.6 .2M7.7 -3.3l.4 -.6"),
    ]
    :bow_tie => [
      (:pink, "M0 -1C-4 -4.4 -2.2 2 -2.2 4S-4 12.4 0 9M12 -1C16 -4.4 14.2 2 14.2 4S16 12.4 12 9"),
      (
        :blue,
        "M1.8 -6.4Q6 -4.4 10.2 -6.4M3.5 -5.8L3.1 -10.8H8.9L8.5 -5.8M3.4 -7.2H8.6"
          + ring(6.0, 10.4, 0.4)
          + ring(6.0, 12.3, 0.4),
      ),
      (
        :yellow,
        "M6 -3C4.6 -4.6 3.8 -1.8 2.4 -3.4C2.8 -1.2 5.2 -1.4 6 -2.5C6.8 -1.4 9.2 -1.2 9.6 -3.4C8.2 -1.8 7.4 -4.6 6 -3",
      ),
    ]
    :palm => [
      (:green, "M5 -1V-5.5M7 9V11"),
      (
        :green,
        "M5 -5.5Q1 -6.6 -.4 -2.2Q2 -4.8 5 -5.5Q2.6 -10 -.8 -7.4Q2.4 -7.8 5 -5.5Q3.4 -9.4 6.2 -11Q5.2 -8.4 5 -5.5Q7.4 -10 10.4 -7.8Q7.6 -7.8 5 -5.5Q9 -6.6 10 -2.4Q8 -4.8 5 -5.5",
      ),
      (:orange, ring(4.2, -4.4, 0.5) + ring(5.8, -4.3, 0.5)),
      (:yellow, "M3.6 12.8Q7 9.2 10.4 12.8"),
      (:blue, waves(-2.0, 13.0, 8)),
    ]
    :tulip => [
      (
        :pink,
        "M2 -1Q2 -2.4 1.4 -3.6L4 -1M10 -1Q10 -2.4 10.6 -3.6L8 -1M3.7 -1.3Q4.2 -3.6 6 -5Q7.8 -3.6 8.3 -1.3",
      ),
      (
        :green,
        "M6 8V13.4C4 10 -1 12 -3 7C-3.6 13 2 13.4 6 13.4C8 10 13 12 15 7C15.6 13 10 13.4 6 13.4",
      ),
      (:yellow, "M1 -7.6a1.2 .8 0 1 0 2.4 0a1.2 .8 0 1 0 -2.4 0M2.2 -8.4v1.6"),
      (:blue, "M2.2 -8.4c-2 -1.8 -.2 -2.4 0 0c.2 -2.4 2 -1.8 0 0M0 -7.2l-.6 .3M-1.4 -6.3l-.4 .5"),
    ]
    :rocket => [
      (:violet, "M3 -1Q3 -7 6 -10.6Q9 -7 9 -1M4.1 -7.3H7.9M-1 7V11.4L4 9H8L13 11.4V7"),
      (:blue, ring(6.0, -3.8, 1.4)),
      (:orange, "M4.5 9.5Q4.2 11.6 6 13.4Q7.8 11.6 7.5 9.5"),
      (:yellow, "M5.5 9.6L6 11.4L6.5 9.6" + twinkle(0.4, -8.0) + twinkle(-1.6, -3.6)),
    ]
    :fish => [
      (
        :blue,
        "M-1 0L-3 -2Q-.6 4 -3 10L-1 8M6 -1C9 -4 15 -.4 16.4 3.4L15 4.2L16.2 5C15 8.4 9 12 6 9M8 -1V-2M8 9V10",
      ),
      (
        :green,
        "M6.4 -1.4Q5.6 -3.4 4 -4.6Q8.6 -5.4 10.6 -1.9M6.4 9.4Q6 11 4.6 12.2Q7.6 12.4 9 10.1",
      ),
      (:yellow, ring(13.8, 2.2, 0.45)),
      (:violet, ring(16.4, 0.2, 0.35) + ring(15.8, -2.0, 0.55) + waves(-2.0, -8.0, 6)),
    ]
    :lighthouse => [
      (:green, "M8 -1L8.4 -6.8M13 -1L12.6 -6.8M7.6 -6.8H13.4M13 -1V1L14.6 3V6L16.4 9M-1 5H-3.4"),
      (:pink, "M8.9 -6.8V-9.7M12.1 -6.8V-9.7M8.2 -9.7H12.8L10.5 -11.5Z"),
      (
        :yellow,
        "M6.6 -9L-1 -11M6.4 -8.2H-2M6.6 -7.4L-1 -5M13.4 -8.8L16.2 -9.8M13.4 -7.7L16.2 -6.7",
      ),
      (:blue, waves(-2.0, 10.0, 9) + waves(-1.0, 12.0, 8)),
    ]
    :note => [
      (
        :blue,
        "M4 9C4 11 6 11 8 9M9 -7V-11H11C11.6 -8.4 17.6 -8 15.2 -1.6C15.6 -5.4 13 -6.8 11 -7.6V-7",
      ),
      (
        :pink,
        ring(-0.6, -4.0, 0.8) + ring(2.8, -4.8, 0.8) + "M.2 -4V-8.4L3.6 -9.2V-4.8M.2 -7.4L3.6 -8.2",
      ),
      (:yellow, twinkle(6.0, -4.0) + twinkle(15.0, 4.0)),
    ]
    :boot => [
      (:yellow, "M8 -1L7.6 -7.8Q10.5 -5.8 13.4 -7.8L13 -1V4L12.4 9H9M-1 3Q-2.8 3 -4 1.8Q-4 6 -1 6"),
      (:blue, "M13 3H14.4" + twinkle(15.2, 3.0)),
      (:pink, "M3.6 -5.2C-4 -3 -4 -10 2 -9.6C7 -9.2 6.4 -6 3.6 -5.2C1 -4 6 -3.4 4.4 -1.8"),
    ]
    :flamingo => [
      (
        :pink,
        "M9 -7C8.4 -12 13.4 -12.2 13.9 -9.8L13.2 -8.2Q11 -8.8 11 -7M-1 2L-3 .6M-1 2L-3.4 2.2M-1 2L-2.6 3.6",
      ),
      (:pink, "M8 9V13.2H9.2M5 9L4.2 10.8L9 11.2L9.2 12.1"),
      (:yellow, "M13.9 -9.8Q16.6 -8.8 15.3 -5.6Q14.9 -7.8 13.2 -8.2"),
      (:orange, "M-1 -4.6A3.6 3.6 0 1 1 5 -4.6M-2 -4.6H6M-.4 -3.5H4.4M1 -2.4H3"),
      (:blue, waves(-2.0, 13.1, 8)),
    ]
  }
}

fn ring(x: F64, y: F64, radius: F64) -> Text {
  arc = "a{radius} {radius} 0 1 0"
  "M{x - radius} {y}{arc} {2.0 * radius} 0{arc} {-2.0 * radius} 0"
}

fn twinkle(x: F64, y: F64) -> Text {
  "M{x} {y}m0 -.9q0 .9 .9 .9q-.9 0 -.9 .9q0 -.9 -.9 -.9q.9 0 .9 -.9"
}

fn waves(x: F64, y: F64, count: Size) -> Text { "M{x} {y}" + "q1 .9 2 0".repeat(count) }
