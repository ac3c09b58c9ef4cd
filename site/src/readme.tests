// Follows the two examples in README.md, and takes their sentence and rows from that file.
import test_tabs { css, open_tab }
import ./helpers { handicap_on, new_night, send_to_practice, text }

with test_tabs

const readme: Str = embed "../../README.md"

test "the example goes from a fresh page to a late arrival's sentence, and then to her league" {
  set_time_limit(120s)
  tab = open_tab("/")
  tab.click("Start the clock")
  expect text(tab, ".panel h2") == "Lanes 1–2"
  send_to_practice(tab, "3–4")
  for target in ["Roll the first ball", "Dot Kowalski came in", "Frame 2"] { tab.click(target) }
  quoted = readme.lines().filter_map(line => line.strip_prefix("> "))
  expect text(tab, "dialog blockquote") == quoted.join(" ")
  tab.click("Done")

  new_night(tab)
  tab.click("League")
  tab.type("League name", "Tuesday Fours")
  tab.type("House name", "Maple Bowl")
  tab.type("League time", "19:15")
  tab.paste("Pasted rows", readme.split_text("```\n").list()[1])
  for target in ["Use these rows", "Add a match", "Save"] { tab.click(target) }
  expect tab.texts(css(".teams")) == ["Otters v The Misfits"]
  expect handicap_on(tab, "1–2") == "44 pins for the Misfits"
}
