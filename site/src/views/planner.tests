import test_tabs { css }
import ../helpers { open_game, park, play }
import ../rules/helpers as games { shower }

with test_tabs

test "the welcome shows until the first rainbow has shone" {
  tab = open_game()
  expect tab.is_visible("Drag your rainbow")
  play(tab, [shower(722, 210)])
  expect not tab.is_visible("Drag your rainbow")
}

test "the forecast says who would step in, and why not someone keener" {
  tab = open_game()
  expect tab.texts(css(".entries small")) == ["👑 Family tyrant, left by Gran"]
  expect tab.texts(css(".entries strong")) == ["Nuala (if needs must)"]
  expect tab.texts(css(".entries p")) == ["Quill and Bridie would like it more, but have no time."]
}

test "the forecast has a line for each of a seeker's duties, and warns of neglect" {
  tab = open_game()
  park(tab, 260, 560)
  expect tab.texts(css(".entries small"))
    == ["🍞 Baker, left by Bridie", "🔨 Smith, left by Fergal"]
  expect tab.texts(css(".entries strong")) == ["Mossie (keen)", "Neglected"]
  expect tab.texts(css(".entries p")) == ["Declan and Oona could do it, but have no time."]
}

test "luring someone who has no duty leaves nothing to forecast" {
  tab = open_game()
  park(tab, 470, 160)
  expect tab.is_visible("Nuala can see it")
  expect tab.is_visible("No duty would be left behind, so nobody would step in.")
}
