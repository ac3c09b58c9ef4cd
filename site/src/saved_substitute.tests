import test_tabs { css }
import ./helpers { handicap_on, open_saved, substitute, text, tuesday_fours, walk_in }

test "each of the four words is read as the person that it stood for" {
  expect json.decode<List<Substitute>>(`["marv","priya","gus","june"]`)
      .map(it => "{it.name} {it.average}")
    == ["Marv Delaney 188", "Priya Raman 164", "Gus Lindqvist 141", "June Abara 119"]
}

test "anyone else is read and written as earlier versions did" {
  saved = `[{"other":{"name":"Zoe Park","average":172}}]`
  expect json.decode<List<Substitute>>(saved) == tuesday_fours.substitutes
  expect json.encode(tuesday_fours).contains(`"substitutes":` + saved)
}

test "a night that was saved with a word for each invented substitute opens as it was"
    with test_tabs {
  entries = [
    (1, "left", 1, "marv"), (3, "right", 1, "priya"), (3, "right", 2, "gus"),
    (5, "right", 3, "june"),
  ].map(
    ((number, side, position, word)) => json.fill(
      `{"number":?,"at":0,"act":{"step":{"fill":[{"side":?,"position":?},{"substitute":?}]}}}`,
      number,
      side,
      position,
      word,
    )
  )
  tab = open_saved(`{"entries":[` + entries.join(",") + `]}`)
  expect tab.count(css(".notice")) == 0 and text(tab, "#line-3 .note") == "Full, with 2 substitutes"
  expect handicap_on(tab, "3–4") == "21 pins for the Pin Pushers"
  expect handicap_on(tab, "7–8") == "15 pins for the Night Owls"
  expect handicap_on(tab, "11–12") == "136 pins for the Slow Hooks"

  substitute(tab, "Walt Nakamura", "No substitute")
  walk_in(tab, "Walt Nakamura", "june abara", "119")
  expect text(tab, ".problems")
    == "june abara is already in tonight’s matches, or among tonight’s substitutes."
}
