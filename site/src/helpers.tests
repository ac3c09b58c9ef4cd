import test_tabs { BrowserTab, css, wait }

// The large type on each line of the board.
pub fn lines(tab: BrowserTab) -> List<Text> {
  lanes = tab.texts(css(".line .lanes"))
  checks = tab.texts(css(".line .check"))
  times = tab.texts(css(".line .time"))
  List.filled_by(lanes.size, i => "{lanes[i]} {checks[i]} {times[i]}")
}

pub fn urgent_lanes(tab: BrowserTab) -> List<Text> { tab.texts(css(".urgent .lanes")) }

// The text of the one element that matches.
pub fn text(tab: BrowserTab, selector: Str) -> Text {
  [found] = tab.texts(css(selector)) else panic("there isn't just one {selector}")
  found
}

pub fn open_lanes(tab: BrowserTab, lanes: Str) { tab.click(css(".line .lanes", text: lanes)) }

pub fn send_to_practice(tab: BrowserTab, lanes: Str) {
  open_lanes(tab, lanes)
  tab.click("Roll call done")
  tab.click("Lineups checked")
}

// Moves the house clock on, and leaves it paused.
pub fn pass_minutes(tab: BrowserTab, minutes: Int) {
  tab.click("60×")
  wait(1s * minutes)
  tab.click("Pause")
}

pub fn pass_seconds(tab: BrowserTab, seconds: Int) {
  tab.click("10×")
  wait(100ms * seconds)
  tab.click("Pause")
}

pub fn substitute(tab: BrowserTab, missing: Str, choice: Str) {
  tab.click("Sub for {missing}")
  tab.click(choice)
}
