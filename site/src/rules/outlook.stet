// Works out from the arrivals whether a tube will light, if no other flaw comes first.
part of survey

// A tube that's `:unlit` will be covered on that turn, but a dot in an empty space might yet save
// it. No dot can save one that's `:lost`, though one could still spoil one that's `:lit`.
pub type Outlook = unreached | lit | unlit(turn: Int) | lost

// The turn on which a tube is covered, and the dot of the first patch there.
data Covering { turn: Int, dot: Cell, is_tie: Bool }

fn Survey.covering(self, tube: Cell, dots: [Planting]) -> Covering? {
  var first: Covering? = none
  for dot in dots {
    arrival = @arrival_at(tube, dot) else continue
    turn = arrival.turn + delay_at(@puzzle, tube)
    first = match first {
      none => Covering { turn, dot: dot.cell, is_tie: false }
      some(other) if turn < other.turn => Covering {
        turn,
        dot: dot.cell,
        is_tie: other.turn - delay_at(@puzzle, tube) <= turn,
      }
      some(other) => Covering { ..other, is_tie: other.is_tie or arrival.turn <= other.turn }
    }
  }

  first
}

pub fn Survey.outlook(self, tube: Cell, dots: [Planting]) -> Outlook {
  covering = @covering(tube, dots) else return :unreached
  if covering.is_tie { return :lit }

  // A rival that spreads right beside the tube on that turn leaves a seam in its own space.
  var meets_dot = false, makes_stray = false
  for dot in dots {
    if dot.cell != covering.dot and @arrival_at(tube, dot)?.turn == covering.turn + 1 {
      if dot.turn == covering.turn { meets_dot = true } else { makes_stray = true }
    }
  }

  around = @surroundings[tube]
  if not makes_stray {
    if meets_dot or around.facing.any(other => @meets_across(covering, other, dots)) { return :lit }
    if around.facing.any(other => @may_meet_across(covering, other, dots)) {
      return :unlit(covering.turn)
    }
  }

  if @has_empty_side(tube, dots) { :unlit(covering.turn) } else { :lost }
}

// Whether a rival comes to the facing tube on the same turn, and alone.
fn Survey.meets_across(self, covering: Covering, facing: Cell, dots: [Planting]) -> Bool {
  other = @covering(facing, dots) else return false
  other.turn == covering.turn and other.dot != covering.dot and not other.is_tie
}

// Whether one that's still to be planted might, with no other patch close behind it.
fn Survey.may_meet_across(self, covering: Covering, facing: Cell, dots: [Planting]) -> Bool {
  @has_empty_side(facing, dots) and not dots.any(dot => {
    @arrival_at(facing, dot) is some(arrival)
      and arrival.turn <= covering.turn + 1
      and dot.turn != covering.turn
  })
}

fn Survey.has_empty_side(self, tube: Cell, dots: [Planting]) -> Bool {
  @surroundings[tube].sides.any(space => not @has_dot(space, dots))
}

// How many turns late a dot is for meeting the first of its rivals on the tube itself, if both come
// there. It's negative if the dot is early.
pub fn Survey.lateness_on_tube(self, tube: Cell, rivals: [Planting], dot: Planting) -> Int? {
  first = try rivals.filter_map(rival => @arrival_at(tube, rival)).min_by(it => it.turn)
  (try @arrival_at(tube, dot)).turns_behind(first)
}

// A dot might have met its rivals on a tube, or head on across it. This is its lateness for each of
// those meetings that it misses, so there are none if its timing isn't to blame for a lost tube.
pub fn Survey.misses(self, tube: Cell, rivals: [Planting], dot: Planting) -> List<Int> {
  var gaps = List<Int>()
  if @lateness_on_tube(tube, rivals, dot) is some(gap) { gaps.push(gap) }
  for facing in @surroundings[tube].facing {
    for (near, far) in [(tube, facing), (facing, tube)] {
      if @covering(near, [dot]) is some(mine) and @covering(far, rivals) is some(theirs) {
        gaps.push(mine.turn - theirs.turn)
      }
    }
  }

  gaps.filter(gap => gap != 0)
}

// The smallest of those misses, preferring one that would light the tube if it were made up.
pub fn Survey.nearest_miss(
  self,
  tube: Cell,
  rivals: [Planting],
  dot: Planting,
  misses: [Int],
) -> Int {
  nearest = misses.min_by(gap => {
    retimed = Planting { ..dot, turn: dot.turn - gap }
    (@outlook(tube, rivals + [retimed]) != :lit, gap.abs())
  })

  nearest else panic("the dot misses no meeting")
}

// Whether the only way to light a tube is for its two spaces' patches to meet on it.
pub fn Survey.is_plain_border(self, tube: Cell) -> Bool {
  @borders.has(tube) and @surroundings[tube].facing.is_empty()
}

// The empty spaces whose dots could change a tube's outlook.
pub fn Survey.helpers(self, tube: Cell, dots: [Planting]) -> List<Space> {
  @surroundings[tube].nearby.filter(space => not @has_dot(space, dots))
}

// The tubes whose outlook a dot in this space could change.
pub fn Survey.tubes_near(self, space: Space) -> List<Cell> {
  @puzzle.tubes.filter(tube => @surroundings[tube].nearby.has(space))
}

// The last turn on which a dot here could do anything for a tube that's covered on `turn`.
pub fn Survey.last_chance(self, cell: Cell, tube: Cell, turn: Int) -> Int {
  journeys = ([tube] + @surroundings[tube].facing).filter_map(it => @journeys[cell][it]?.turn)
  turn + 1 - (journeys.min() else panic("the cell isn't in a space near the tube"))
}
