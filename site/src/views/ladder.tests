import test_tabs { css }
import ../browsing { open_at, open_d4 }
import ../rules/samples { graded }
import ../rules/sitting { Sitting }

with test_tabs

test "the overtones that meet are marked, with the frequencies whose difference is the beat" {
  tab = open_d4(a3: -40)
  expect tab.texts(css(".source, .meets, .hertz"))
    == ["A3", "4", "879.43 Hz", "D4", "3", "882.29 Hz"]
  tab.click("Mute A3 left string")
  expect tab.texts(css(".hertz"))[0] == "879.4–881.5 Hz"
  tab.click("Mute D4 middle string")
  expect tab.texts(css(".source")) == ["A3"]
}

test "A3's second partial is drawn level with the fork, which has only one" {
  tab = open_at(Sitting { session: graded([(:a3, :fork, 0)]) })
  expect tab.texts(css(".partials span")) == ["1", "2", "3", "4", "5", "6", "1"]
  expect tab.count(css(".meets[style*='37.9%']")) == 2
}
