import test_tabs { BrowserTab, css }
import ./browsing { open_at }
import ./rules/samples { graded }
import ./rules/sitting { Sitting }

with test_tabs

fn held_keys(tab: BrowserTab) -> List<Text> { tab.texts(css(".key[aria-pressed=true] .name")) }

test "what's played follows the lever, unless nothing is being played" {
  tab = open_at(Sitting { session: graded([(:a3, :fork, 0)]) })
  tab.click("D4 middle pin")
  expect held_keys(tab) == ["A3", "D4"]
  tab.click("D4 left pin")
  expect held_keys(tab) == ["D4"]
  tab.click("Play D4")
  tab.click("E4 middle pin")
  expect held_keys(tab).is_empty()
}
