import test_tabs { wait }
import ../page_helpers { open_paused, particles_between, skip, text_of }

with test_tabs

test "the rate has no figure until there's sensitive time, and then leaves the rest out" {
  tab = open_paused()
  tab.type("Clearing voltage", "600")
  skip(tab, 5)
  expect text_of(tab, ".rate .headline p")
    == "Nothing to measure | The chamber has had no sensitive time."
  expect text_of(tab, ".rate dd") == "0 | 0 s | 5 min | —"

  tab.type("Clearing voltage", "160")
  tab.type("Alcohol supply", "4")
  skip(tab, 5)
  expect particles_between(300, 600) == 208
  measured = text_of(tab, ".rate .headline p")
  expect measured == "41.6 a minute | Likely from 36.2 to 47.8"
  expect text_of(tab, ".rate dd") == "208 | 5 min | 5 min | 416"

  tab.type("Clearing voltage", "600")
  skip(tab, 10)
  expect text_of(tab, ".rate .headline p") == measured
  expect text_of(tab, ".rate dd") == "208 | 5 min | 15 min | 832"
}

test "a patchy chamber can hold some trails, but none are counted" {
  tab = open_paused()
  skip(tab, 10)
  tab.set_frame_rate(4)
  tab.click("60×")
  wait(1s)
  expect text_of(tab, ".condition, .layers .summary") == "Patchy | Trails can form at 1.0–2.5 cm."

  // The beam was last wholly ready at 2:10:29.
  expect text_of(tab, ".rate dd").starts_with("{particles_between(0, 629)} | 10 min 29 s | 31 s")
}
