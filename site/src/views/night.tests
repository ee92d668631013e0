import test_tabs { BrowserTab, css }
import ../playing { leave, load, on_desk, open_midway, set_window, write }
import ../rules/phrase { Feeling }
import ../rules/samples { bell_and_pine }
import ../rules/saves { SavedExchange, saved_midway }
import ./measuring { foot_of, top_of }

with test_tabs

// The crowded night has a long clue, and many images to make notes about in both poems.
fn open_on_laptop(is_crowded: Bool) -> BrowserTab {
  tab = open_midway(["moth fox sorrow"])
  if is_crowded {
    saved =
      saved_midway(bell_and_pine + ["moth+fox bell+heron doubt"], closeness: 8, stranger: :nurse)
    load(tab, on_desk(SavedExchange { ..saved, answered: Feeling.gladness }))
    write(tab, ["a fox", "a moth", "a pine", "a bell", "white plum", "gray heron"])
  }

  set_window(tab, 1366, 768)
  tab.click("Hint")
  tab
}

fn top_of_footer(tab: BrowserTab) -> F64 { top_of(tab, css(".evening > footer")) }

test "at 1366 by 768, all of the button that leaves a poem is in sight on every tab" {
  set_time_limit(120s)
  is_crowded = each(false, true)
  tab = open_on_laptop(is_crowded)
  for number in 1..=tab.count(css("[role=tab]")) {
    tab.click(css("[role=tab]:nth-child({number})"))
    tab.scroll_by(css("h1"), 0.0, -1000.0)
    expect foot_of(tab, leave) <= 768.0

    // Only long notes leave any phrase to scroll for.
    if is_crowded { tab.scroll_by(css("h1"), 0.0, 1000.0) }
    expect foot_of(tab, css(".phrases")) <= top_of_footer(tab)
  }
}

test "at 1366 by 768, that button doesn't hide the phrase that the keyboard goes to" {
  set_time_limit(120s)
  tab = open_on_laptop(true)
  tab.click(css("[role=tab]:last-child"))
  tab.focus(css(".phrase:first-child"))
  for number in 2..=tab.count(css(".phrase")) {
    tab.press("tab")
    phrase = css(".phrase:nth-child({number})")
    expect tab.is_focused(phrase) and foot_of(tab, phrase) <= top_of_footer(tab)
  }
}
