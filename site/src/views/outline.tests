// Seams and tubes where they come to her outline.
import test_tabs { BrowserTab, css }
import ../art/tracing { fault_in_patches, fault_in_tubes }
import ../player {
  click_cells, grow, hang_as, is_hidden_on, open_shop, places, status, turn_counts,
}
import ../rules/pictures { at, plant }
import ../signs/made { MadeSign }
import ../signs/samples { dry_flank, grown_sign }

with test_tabs

fn path_of(tab: BrowserTab, selector: Str) -> Text {
  tab.attribute(css(selector), "d") else panic("{selector} has no path")
}

fn expect_patches_parted(tab: BrowserTab, sign: MadeSign, dots: [(Int, Int)]) {
  coat = sign.puzzle.start.after_all(sign.puzzle.solution) else panic("a move was refused")
  fillings = List.filled_by(dots.size, index => {
    (at(dots[index].0, dots[index].1), path_of(tab, ".shade-{index} > path"))
  })

  (bed, broad_bed) = (path_of(tab, ".seam-bed:not(.broad)"), path_of(tab, ".seam-bed.broad"))
  expect fault_in_patches(coat, fillings, bed, broad_bed) == none
  (lit, broad_lit) = (path_of(tab, ".seams .glass"), path_of(tab, ".board .broad .glass"))
  expect fault_in_tubes(sign.puzzle, lit, broad_lit) == none
}

// This looks at the board, and at the sign's tile.
fn expect_spaces_parted(tab: BrowserTab, sign: MadeSign) {
  (unlit, broad_unlit) = (path_of(tab, ".tubes"), path_of(tab, ".unlit .broad"))
  expect fault_in_tubes(sign.puzzle, unlit, broad_unlit) == none
  tab.click("Signs")
  thin = path_of(tab, ".made .neon:not(.broad) .glass")
  expect fault_in_tubes(sign.puzzle, thin, path_of(tab, ".made .broad .glass")) == none
  tab.click("Close")
}

test "a broad seam reaches her outline at each corner, and so does its tube" {
  set_time_limit(120s)
  dots = each([(9, 6), (2, 1)], [(3, 6), (10, 1)], [(9, 2), (2, 7)], [(3, 2), (10, 7)])
  sign = grown_sign("Gap", dry_flank, dots.map(((x, y)) => plant(x, y)))
  tab = open_shop()
  click_cells(tab, dots)
  grow(tab)
  expect turn_counts(tab) == (11, 0)
  expect_patches_parted(tab, sign, dots)
  hang_as(tab, "Gap")
  expect tab.count(css(".tube")) == 16 and status(tab).starts_with("2 spaces need a dot.")
  expect_spaces_parted(tab, sign)
}

test "a thin tube closes off a single cell at her corner" {
  set_time_limit(120s)
  dots = [(2, 2), (0, 1)]
  sign = grown_sign("Nook", dry_flank, dots.map(((x, y)) => plant(x, y)))
  tab = open_shop()
  tab.set_frame_rate(4)
  click_cells(tab, dots)
  grow(tab)
  hang_as(tab, "Nook")
  expect places(tab, "tube") == [(1, 1), (0, 2)]
  expect_spaces_parted(tab, sign)
  click_cells(tab, dots)
  grow(tab)
  expect is_hidden_on(tab, 16)
  expect_patches_parted(tab, sign, dots)
}
