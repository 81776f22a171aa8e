// The keeper turns up at each sign in a new hat, since she ate the last one.
import ../signs/sign { Sign }

// A hat is a shape with a trim, and its brim is centered on the origin.
pub table Hat | title: Str     | color: Literal | trim_color: Literal {
  cap         | "best cap"     | "#4f9a62"      | "#24563a"
  bowler      | "bowler"       | "#8a6a55"      | "#3c2a22"
  toque       | "chef's hat"   | "#f4f0fa"      | "#bdb4d4"
  top_hat     | "top hat"      | "#686288"      | "#e5485a"
  sun_hat     | "sun hat"      | "#eacb7a"      | "#e2574c"
  beret       | "beret"        | "#dd4a5c"      | "#8e2635"
  party_hat   | "party hat"    | "#45b8f0"      | "#ffe14d"
  sailor_cap  | "sailor's cap" | "#f4f0fa"      | "#3f68c9"
  bobble_hat  | "bobble hat"   | "#e8763c"      | "#ffe9cf"
  fedora      | "fedora"       | "#8494b3"      | "#2b3350"
  stetson     | "cowboy hat"   | "#c08a52"      | "#5c3519"
  cone        | "traffic cone" | "#ff7a2e"      | "#ffffff"
  paper_hat   | "paper hat"    | "#e9e4d4"      | "#b9b29c"
}

// The paper hat comes after the twelve, and is for the signs that players make.
pub fn hat_at(sign: Sign) -> Hat { Hat.all[Int(sign)] }

pub table shape(hat: Hat) -> Str {
  :cap        => "M-1 0L-1.3 -.9Q0 -1.5 1.3 -1.1L1 0Z"
  :bowler     => "M-1.5 -.3H-1C-1.1 -1.9 1.1 -1.9 1 -.3H1.5Q1.4 .1 0 .1T-1.5 -.3"
  :toque      => "M-.85 0V-.9C-2 -1.3 -1.2 -2.3 -.6 -1.8C-.4 -2.4 .4 -2.4 .6 -1.8C1.2 -2.3 2 -1.3 .85 -.9V0Z"
  :top_hat    => "M-1.5 0V-.25H-.85L-1 -2H1L.85 -.25H1.5V0Z"
  :sun_hat    => "M-2.1 -.6Q-1.4 -.2 -.8 -.4C-.6 -2 .6 -2 .8 -.4Q1.4 -.2 2.1 -.6Q1.9 .15 0 .15T-2.1 -.6"
  :beret      => "M-.9 0C-2.4 -.2 -1 -1.3 .3 -1.1S1.5 -.2 .9 0Z"
  :party_hat  => "M-.8 0L0 -1.9L.8 0Z"
  :sailor_cap => "M-1 0L-1.3 -.8H-.8Q0 -1.6 .8 -.8H1.3L1 0Z"
  :bobble_hat => "M-1 0C-1.1 -2 1.1 -2 1 0Z"
  :fedora     => "M-1.6 -.35L-.95 -.25L-.75 -1.35Q0 -1 .7 -1.4L.95 -.25L1.7 .05Q-1 .25 -1.6 -.35"
  :stetson    => "M-2 -1Q-1.5 -.3 -.9 -.4L-.7 -1.7Q0 -1.2 .7 -1.7L.9 -.4Q1.5 -.3 2 -1Q1.9 .15 0 .15T-2 -1"
  :cone       => "M-1.3 0V-.3H-.85L-.2 -2.3H.2L.85 -.3H1.3V0Z"
  :paper_hat  => "M-1.3 -.3L0 -1.9L1.3 -.3Z"
}

pub table trim(hat: Hat) -> Str {
  :cap                 => "M-1.1 -.3H1.1L2 .1H-1Z"
  :bowler              => "M-1 -.3V-.6H1V-.3Z"
  :toque               => "M-.85 0V-.35H.85V0Z"
  :top_hat or :fedora  => "M-.88 -.25V-.65H.88V-.25Z"
  :sun_hat or :stetson => "M-.85 -.35L-.76 -.7H.76L.85 -.35Z"
  :beret               => "M-.95 .05V-.15H.95V.05ZM-.1 -1.1V-1.45H.1V-1.1Z"
  :party_hat           => "M-.63 -.4L-.48 -.75H.48L.63 -.4ZM-.25 -1.9a.25 .25 0 1 0 0 -.01Z"
  :sailor_cap          => "M-1.1 -.25L-1.18 -.5H1.18L1.1 -.25Z"
  :bobble_hat          => "M-1.1 .05V-.45H1.1V.05ZM-.38 -1.7a.38 .38 0 1 0 0 -.01Z"
  :cone                => "M-.65 -.9L-.49 -1.4H.49L.65 -.9Z"
  :paper_hat           => "M-1.3 .05L-1.6 -.45H1.6L1.3 .05Z"
}
