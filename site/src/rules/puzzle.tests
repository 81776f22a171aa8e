import ./pictures { at, picture, plant }
import ./playing { grow_out }

const strip = from_plan("1 . . . # . . 2 .")

test "a plan gives the hide, the drips, the tubes and a solution" {
  puzzle = from_plan("  1 # ~\n. . % 3")
  expect picture(puzzle.start) == ["..~", "..~."]
  expect puzzle.tubes == [at(2, 7), at(2, 8)]
  expect puzzle.solution == [plant(1, 7), :wait, plant(3, 8)]
  expect not puzzle.uses_neck()
}

test "any matching coat wins, and not only the planned one" {
  expect strip.judge(grow_out(strip.start, strip.solution).coat) == :hidden
  expect strip.judge(grow_out(strip.start, [plant(8, 8), :wait, plant(2, 8)]).coat) == :hidden
}

test "a seam beside the tube is two flaws" {
  coat = grow_out(strip.start, [plant(0, 8), plant(5, 8)]).coat
  expect strip.judge(coat) == :spotted
  expect strip.flaws(coat) == [at(3, 8), at(4, 8)]
  expect strip.flaw_at(coat, at(3, 8)) == :stray_seam
  expect strip.flaw_at(coat, at(4, 8)) == :buried_tube
}

test "lighting every tube isn't enough, if there's a seam to spare" {
  coat = grow_out(strip.start, [plant(2, 8), plant(5, 8), plant(8, 8)]).coat
  expect picture(coat) == ["aaaa#bb#c"]
  expect strip.judge(coat) == :spotted
}

test "a coat isn't judged until it's finished" {
  expect strip.judge(strip.start.after(plant(4, 8))) == :unfinished
}
