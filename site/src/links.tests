import test_tabs { BrowserTab, css }
import ./player {
  choose, click_cell, click_cells, grow, hang_as, muted_tab, open_shop, places, status, take_down,
  title, turn_counts, your_signs,
}
import ./rules/coat { Move }
import ./rules/pictures { plant }
import ./signs/code { forged_code }
import ./signs/samples { dry_flank, scarf }

with test_tabs

// Another browser, which has only the Lollipop's hat.
fn friend_at(address: Str) -> BrowserTab {
  tab = muted_tab(browser: "friend")
  tab.store(:local, "passed", `{"signs":["lollipop"]}`)
  tab.visit(address)
  tab.set_frame_rate(4)
  tab
}

test "a link gives a friend the same sign, bare, and just once" {
  set_time_limit(120s)
  maker = open_shop()
  for switch in ["Use her neck", "Set drips"] { maker.click(switch) }
  click_cell(maker, 9, -3)
  maker.click("Set drips")
  click_cells(maker, [(9, -1), (11, -5)])
  grow(maker)
  hang_as(maker, "Scarf", color: "orange")
  maker.click("Copy link")
  link = maker.copied() else panic("nothing was copied")
  expect link.starts_with("http") and maker.value("This sign's address") == link
  expect maker.is_visible("Copied.")

  address = "/#{link.cut('#').1 else ""}"
  friend = friend_at(address)
  for tab in [maker, friend] {
    expect places(tab, "tube")
      == [(9, -4), (10, -4), (12, -4), (10, -3), (11, -3), (12, -3), (11, -2)]
    expect places(tab, "drip") == [(9, -3)] and places(tab, "dot").is_empty()
    expect title(tab) == "Scarf" and your_signs(tab) == ["Scarf"] and turn_counts(tab) == (0, 0)
    expect tab.attribute(css(".stage"), "style") is some(style)
      and (style.contains("#ff9147") or style.contains("rgb(255, 145, 71)"))
  }

  click_cells(friend, [(9, -1), (11, -5)])
  grow(friend)
  expect status(friend).starts_with("A perfect match.") and turn_counts(friend) == (18, 0)
  expect friend.texts(css(".rack small")) == ["1 of 12 hats eaten"]
  choose(friend, "Fish")
  friend.visit(address)
  expect title(friend) == "Scarf" and your_signs(friend) == ["Scarf*"]
  take_down(friend, "Scarf")
  friend.reload()
  expect your_signs(friend).is_empty() and friend.address() == "/"
}

test "a link that's cut short or forged isn't a sign, and the game opens with nothing lost" {
  set_time_limit(120s)
  whole = code_of(scarf())
  touching = [plant(1, 4), plant(2, 4)] + List.filled(13, Move.wait)
  bad = each<Text>(
    whole.first_bytes(whole.size - 1),
    whole.first_bytes(1),
    "",
    "%zz",
    forged_code("Pole", [], touching),
    forged_code("Pole", [], samples.lone_patch()),
  )
  earlier = friend_at("/")
  click_cells(earlier, [(0, 4), (11, 4)])
  earlier.close()

  tab = friend_at("/#{bad}")
  expect tab.is_visible("That link isn't a sign.") and your_signs(tab).is_empty()
  expect title(tab) == "Cocktail" and turn_counts(tab) == (2, 0)
  expect tab.texts(css(".rack small")) == ["1 of 12 hats eaten"]
  if bad.size % 2 == 0 { tab.reload() } else { tab.click("OK") }
  expect not tab.is_visible("That link isn't a sign.")
}

test "receiving a sign again under another name keeps its name and its turns" {
  tab = friend_at("/#{code_of(samples.pole())}")
  click_cell(tab, 8, 1)
  mast = samples.grown_sign("Mast", dry_flank, [plant(8, 1), :wait, plant(2, 1)])
  tab.visit("/#{code_of(mast)}")
  expect title(tab) == "Pole" and turn_counts(tab) == (1, 0) and your_signs(tab) == ["Pole"]
}

test "the address that's shown is the open sign's, whether or not it has been copied" {
  tab = friend_at("/#{code_of(samples.pole())}")
  tab.click("Copy link")
  tab.visit("/#{code_of(scarf())}")
  expect not tab.is_visible("Copied.")
  expect tab.value("This sign's address").ends_with("/#{code_of(scarf())}")
  choose(tab, "Fish")
  expect not tab.is_visible("Copy link")
}

test "a link that's pasted in while a sign is being named closes that dialog" {
  tab = open_shop()
  click_cells(tab, [(1, 4), (6, 4)])
  grow(tab)
  tab.click("Hang it")
  expect tab.is_visible("Hang the sign")
  tab.visit("/#{code_of(scarf())}")
  expect title(tab) == "Scarf" and not tab.is_visible("Hang the sign")
}
