import test_tabs { BrowserTab, css, open_tab }
import ./helpers {
  handicap_on, invented_lanes, mark_absent, open_at, open_lanes, saved_journal, store_league, text,
  tuesday_fours, walk_in,
}

with test_tabs

// The buttons that begin or clear a night.
fn offers(tab: BrowserTab) -> List<Text> {
  buttons: List<Text> = ["Start the clock", "Rehearse at 10×", "New night"]
  buttons.filter(button => tab.is_visible(button))
}

test "an invented night whose only step was undone keeps its league, but has nothing to clear" {
  tab = open_tab("/")
  mark_absent(tab, "1–2", "Bea Novak")
  expect offers(tab) == ["Start the clock", "Rehearse at 10×", "New night"]
  tab.click("Undo absence")
  expect offers(tab) == ["Start the clock", "Rehearse at 10×"]

  store_league(tab, tuesday_fours)
  expect tab.texts(css(".line .lanes")) == List.filled_by(6, number => invented_lanes(number))
  expect text(tab, ".waiting") == "This night has begun, so the saved league waits for New night."
  expect offers(tab) == ["Start the clock", "Rehearse at 10×", "New night"]
}

test "an undone walk-in leaves something to clear, and a rehearsal keeps the steps before it" {
  tab = open_tab("/")
  open_lanes(tab, "3–4")
  walk_in(tab, "Dot Kowalski", "Uma Vale", "150")
  tab.click("Undo substitute")
  expect tab.is_visible("New night")

  mark_absent(tab, "1–2", "Bea Novak")
  tab.click("Rehearse at 10×")
  expect handicap_on(tab, "1–2") == "18 pins for the Split Ends"
  expect tab.is_visible("Mark Bea Novak here")
}

test "a night that's paused the instant that it begins is still known to have begun" {
  (taps, state): (List<Text>, NightState) = each(
    (["Start the clock", "Pause"], :own_timed),
    (["10×", "Pause"], :own_begun),
    (["Rehearse at 10×", "Pause"], :invented_begun),
  )
  tab = open_at("19:05:00")
  for target in taps { tab.click(target) }
  journal = saved_journal(tab)
  expect journal.clock.is_as_new() and state_of(journal, saved: tuesday_fours) == state
}
