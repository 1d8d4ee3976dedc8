// Several moments in one second, on the monitor and on the row of markers.
import test_tabs { BrowserTab, css, open_tab, wait }
import ../helpers { clock, notes, open_film, scrub_to, tag_moment }
import ../sample

with test_tabs

fn lines(tab: BrowserTab) -> List<Text> { tab.texts(css(".subtitle p")) }

test "a second moment at 17:10 hides neither Nora's line, nor her marker, nor whose note it is" {
  set_time_limit(120s)
  tab = open_film(sample.last_harvest())
  listed = notes(tab)
  tag_moment(tab, 1030, "Walter is dying")
  scrub_to(tab, 0)
  if each(true, false) {
    tab.click("17:10 Survey stakes")
  } else {
    scrub_to(tab, 1025)
    tab.click("Play")
    wait(1s)
  }

  expect clock(tab) == "17:10 / 31:30" and tab.texts(css(".figure-name")) == ["Nora", "Theo"]
  expect lines(tab) == [
    "Nora throws the buyer’s stakes at Theo’s feet.",
    "Shown only to the audience: Walter is dying",
  ]
  expect tab.texts(css(".acting .figure-name")) == ["Nora"] and notes(tab) == listed

  marker = css(".marker.flagged[aria-label^='17:10']")
  expect tab.texts(marker) == ["2"] and tab.count(css(".marker")) == 15
  expect tab.name_of(marker)
    == "17:10 Nora relies on: The orchard is sold; Shown only to the audience: Walter is dying"
}
