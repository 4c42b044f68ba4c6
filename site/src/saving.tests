import test_tabs { css, open_blank_tab, open_tab }
import ./browsing { grade_note, open_at, open_saved, pin_in_hand }
import ./rules/piano { Side }
import ./rules/samples { graded, saved_with_a_gap }

with test_tabs

test "the mutes and the lever are where they were after a reload" {
  tab = open_tab("/")
  tab.click("Mute C4 right string")
  tab.click("E4 left pin")
  tab.reload()
  expect pin_in_hand(tab) == "E4 left pin"
  expect tab.attribute(css(".string[aria-pressed=true]"), "aria-label") == "Mute C4 right string"
}

test "work that an earlier version saved is carried on, until she asks for a new piano" {
  tab = open_blank_tab()
  tab.store(:local, "sitting", json.encode(Sitting { session: graded([(:a3, :fork, 7)]) }))
  tab.visit("/")
  tab.click("Next: D4")
  tab.reload()
  expect tab.texts(css(".job hgroup *")) == ["1 of 13 notes graded", "Tune D4 from A3"]
  for button in ["New piano", "Start again"] { tab.click(button) }
  tab.reload()
  expect tab.is_visible("0 of 13 notes graded")
}

test "grades that were saved with a unison gap are all still there" {
  tab = open_saved(saved_with_a_gap())
  expect tab.texts(css(".mark")) == ["Clean", "Close", "Off", "Close", "Clean"]
}

test "a saved sitting whose grades break the rules is set aside" {
  text =
    json.encode(Sitting { session: graded([(:a3, :fork, 7), (:d4, :note(:a3), 9)]), note: :c4 })
  tab = open_tab("/")
  tab.store(:unsent, "sitting", text)
  tab.reload()
  expect pin_in_hand(tab) == "C4 middle pin"

  tab.store(:unsent, "sitting", text.replace(`"inherited":7`, `"inherited":0`))
  tab.reload()
  expect pin_in_hand(tab) == "A3 middle pin"
}

test "a saved grade that couldn't have been given is set aside" {
  text =
    json.encode(Sitting { session: graded([(:a3, :fork, 0), (:d4, :note(:a3), 9)]), note: :d4 })
  (right, wrong) = each(
    (`"sprang":0`, `"sprang":-9223372036854775808`),
    (`"reference":{"note":"a3"}`, `"reference":"fork"`),
  )
  expect text.contains(right)
  expect open_saved(text.replace(right, wrong)).is_visible("0 of 13 notes graded")
}

test "she's told when her saved work can't be read, and not otherwise" {
  warning = "Your saved work couldn't be read, so it has been set aside."
  tab = open_tab("/")
  expect not tab.is_visible(warning)
  tab.store(:unsent, "sitting", "[")
  tab.reload()
  expect tab.is_visible(warning)
  tab.click("Felt strip")
  expect not tab.is_visible(warning)
}

type Work = turn(Side) | mute | move_on | choose | grade | start_again

const all_work: List<Work> = [
  :turn(:left), :turn(:middle), :turn(:right), :mute, :move_on, :choose, :grade, :start_again,
]

fn after(take sitting: Sitting, work: Work) -> Sitting {
  match work {
    :turn(side) => sitting.work_pin(:f3, side, :turn(1))
    :mute => sitting.session.set_mute(:f3, :left, false)
    :move_on => sitting.move_lever(:g3, :middle)
    :choose => sitting.chosen_references[:f3] = :note(:d4)
    :grade => _ = sitting.session.grade(:f3, :note(:a3))
    :start_again => sitting.session = graded([(:a3, :fork, 9)])
  }

  sitting
}

// A tab that was frozen doesn't hear of another's work.
test "an answer can't change a sitting that she wasn't asked about" {
  set_time_limit(120s)
  (work, is_heard) = (each(all_work), each(true, false))
  (question, answer) = each(("Test blow and grade", "Grade it"), ("New piano", "Start again"))
  seen = Sitting { session: graded([(:a3, :fork, 0), (:d4, :note(:a3), 4)]), note: :f3 }
  tab = open_at(seen)
  tab.click(question)
  theirs = json.encode(after(seen, work))
  tab.store(:unsent, "sitting", theirs, is_heard: is_heard)
  tab.click(answer)
  expect tab.stored(:unsent, "sitting") == theirs
  expect tab.is_visible("The piano changed meanwhile, so nothing was done.")

  // She's looking at their sitting now, so asking again works.
  for button in ["New piano", "Start again"] { tab.click(button) }
  expect tab.is_visible("0 of 13 notes graded")
}

test "she can grade a note and start again while nothing can be saved" {
  tab = open_tab("/")
  tab.set_storage_full(true)
  tab.click("Raise 1.0¢")
  grade_note(tab)
  expect tab.is_visible("1 of 13 notes graded")
  for button in ["New piano", "Start again"] { tab.click(button) }
  expect tab.is_visible("0 of 13 notes graded")
}

test "after another tab's work, the page shows what a fresh one would" {
  seen = Sitting { session: graded([(:a3, :fork, 0), (:d4, :note(:a3), 4)]), note: :f3 }
  tab = open_at(seen)
  tab.click("Hard blow")
  tab.store(:unsent, "sitting", json.encode(after(seen, each(all_work))))
  expect tab.screen() == open_tab("/").screen()
}
