// The part of each sign that she stands in front of. `puzzle.from_plan` says how to read these.
import ../rules/puzzle { Puzzle, from_plan }
import ./sign { Sign }

pub fn puzzle_of(sign: Sign) -> Puzzle { from_plan(plan_of(sign)) }

table plan_of(sign: Sign) -> Str {
  :lollipop   => lollipop
  :cocktail   => cocktail
  :ice_cream  => ice_cream
  :bow_tie    => bow_tie
  :palm       => palm
  :tulip      => tulip
  :rocket     => rocket
  :fish       => fish
  :lighthouse => lighthouse
  :note       => note
  :boot       => boot
  :flamingo   => flamingo
}

const lollipop = """
    . . . . . # . . . . .
  . . . . . . # . . . . . .
  . . . . . . # . . . . . .
  . . . . . . # . . . . . .
  . . 1 . . . # . . 2 . . .
  . . . . . . # . . . . . .
  . . . . . . # . . . . . .
  . . . . . . # . . . . . .
    . . . . . # . . . . .
  """

const cocktail = """
    . # . . . 3 . . . # .
  . . . # . . . . . # . . .
  . . . . # . . . # . . . .
  . . . . . # . # . . . . .
  1 . . . . . # . . . . 2 .
  . . . . . . # . . . . . .
  . . . . . . # . . . . . .
  . . . . . . # . . . . . .
    . . . . . # . . . . .
  """

const ice_cream = """
    . # . . . . . . . # .
  . . # . . . 5 . . . # . .
  . . . # # # # # # # . . .
  . . . # . . . . . # . . .
  . . . # . . . . . # . . .
  . . . # . . 3 . . # . . .
  . . . . # . . . # . . . .
  . 2 . . . # . # . . . . .
    . . . . . # . . . . 1
  """

const bow_tie = """
    # . . . . . . . 2 . #
  . . # . . . . . . . # . .
  . . . # . . . . . # . . 1
  . . . . # # # # # . . . .
  5 . . . # . . 6 # . . . .
  . . . . # # # # # . . . .
  . . . # . . . . . # . . .
  . . # . . . . . . . # . .
    # . . . . . 4 . . . #
  """

const palm = """
    . . . . # . . . ~ . .
  . . . . . # . . . ~ . . .
  . . . . . # . . . ~ . . .
  . . . . . # . . . ~ . 1 .
  . . . . . . # . . ~ . . .
  . 2 . . . . . # . . ~ . .
  . . . . . . . # . . ~ . .
  . . . . . . . # . . ~ . .
    . . . . . . # . . ~ .
  """

const tulip = """
    . # . . # 7 # . . # .
  . . # . . . # . . . # . .
  . . # . . . ~ . . . # . .
  . . # . . . . . . . # . .
  . . # . . . 3 . . . # . .
  ~ . . # . . . . . # . . .
  . ~ . . # . . . # . . . .
  1 ~ . . . # . # . . . . .
    ~ . . . . # . . . . 2
  """

const rocket = """
    . . # . . ~ . . # . .
  . . . # . . ~ . . # . . .
  . . 5 # . . ~ 1 . # 2 . .
  . . . # . . ~ . . # . . .
  . . # 6 # . . . # 3 # . .
  . # . . # ~ . . # . . # .
  # . . . # ~ . . # . . . #
  . . . . # ~ . . # . . . .
    . . . # ~ . . # . . .
  """

const fish = """
    . . . 6 # . . # . . .
  # . . . # . . 3 # . . 1 .
  . # . # . ~ . . # . . . .
  9 . # . . ~ . . # . . . .
  . . # . . ~ . . # . . . .
  . . # . . ~ . . # . . . .
  . # . # . ~ . . # . . . .
  # . . . # . ~ . # . . . .
    . a . . # ~ . # . . .
  """

const lighthouse = """
                    . . . .
                    7 . . .
                    . . # .
                    . # . #
                    # . . .
                    . . . .
    . . . . . . . # . . . .
  . . 2 . . . . . # . . . .
  . . . . . . . # . . . . .
  . . . . . . # . . . . . .
  . . . . . # . . . . . . .
  # # # # # . . . . . . 1 .
  . . . . . # . . . . . . .
  . . . . . . # . . . . . .
    . 3 . . . . # . . . .
  """

const note = """
                    # . # .
                    # . # .
                    # . # .
                    # . # .
                    # . # .
                    # . # .
    . . . . . . . . # . # .
  . 1 . . . . . . . # . # .
  . . . . . . . . # . . # .
  . . . . . . . # . . . # .
  . . . . . . # . . . . # .
  . . . . . # . . . . . # .
  . . . . # . . . . . 3 # .
  . . . . # . . . . . # . 2
    . . . # . . . . # . .
  """

const boot = """
                    . . . .
                    % . . .
                    ~ # a #
                    . . # .
                    . . . .
                    . . . .
    . 1 . . . . . # . . . .
  . . . . . . . # . 5 . . .
  . . . . . . . # . . . . .
  # # # # # # # # . . . . .
  . . 3 . . . . . # . . # #
  . . . . . . . . # . # . .
  # # # # # # # # . # . 8 .
  . . 4 . . . . . . # . . .
    . . . . . . . . # . .
  """

const flamingo = """
                    # . # .
                    # . # .
                    # . # .
                    # . # .
                    # . # .
                    # . # .
    . . . . . . . 5 # . # .
  . . # # # # # # # . . # .
  % # . . . . . . . . . # .
  ~ . # . . . . . . . 2 # .
  . . . # . . . . . . # . 1
  . . . . # . . . . # . . .
  . . . . . # # # # . . . .
  . . 6 . . # . 7 # . . . .
    . . . . # . . # . . .
  """
