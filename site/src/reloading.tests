// Which screen the page opens on, when it's loaded again.
import test_tabs { BrowserTab, css, open_tab }
import ./test_helpers/links { copy_link }
import ./test_helpers/screens { cut_count, place, screen_of }
import ./test_helpers/trainee { heading, make_cuts, said, standing_nodes }

with test_tabs

fn reload_without_answers(tab: BrowserTab) {
  always(() => tab.texts(css(".cut-mark, .step, .note, textarea")).is_empty(), () => tab.reload())
}

test "a reload on Practice stays there, with a fresh attempt on the lesson's plant" {
  set_time_limit(120s)
  tab = open_tab(copy_link(open_tab("/", browser: "owner"), "Copy practice link"))
  make_cuts(tab, [place("F", 1)])
  tab.reload()
  expect screen_of(tab) == "Practice" and heading(tab) == "Take 4 cuttings"
  expect standing_nodes(tab) == 32 and said(tab) == []

  tab.click("Try another plant")
  reload_without_answers(tab)
  expect screen_of(tab) == "Practice" and tab.has_text(css(".task"), "Golden pothos no. 12.")

  tab.click("Mark the cuts")
  tab.click("Remove cut 2")
  tab.reload()
  expect screen_of(tab) == "Mark the cuts" and cut_count(tab) == 4

  tab.click("Practice")
  reload_without_answers(tab)
  expect screen_of(tab) == "Practice" and heading(tab) == "Take 3 cuttings"
  expect screen_of(open_tab("/")) == "Mark the cuts"
}

type Arrival = tab_button | arrow_key | practice_link | lesson_link | declined_link | open_question

test "however a tab came to a screen, a reload keeps Practice, with no answer shown, and no other" {
  set_time_limit(120s)
  arrival = each(Arrival.all)
  link = copy_link(
    open_tab("/", browser: "owner"),
    if arrival is :practice_link | :declined_link { "Copy practice link" } else { "Copy link" },
  )

  // With a change of its own, the tab asks about a link.
  tab = open_tab("/")
  tab.type("Cuttings to a pot", "5")
  for screen in each(["Practice"], ["Practice", "Rehearse"], ["Cutting guide"]) {
    tab.click(screen)
  }

  match arrival {
    :tab_button => {}
    :arrow_key => tab.press("right")
    :practice_link | :lesson_link => {
      tab.visit(link)
      tab.click("Open it")
    }
    :declined_link => {
      tab.visit(link)
      tab.click("Keep mine")
    }
    :open_question => tab.visit(link)
  }

  // Another tab's screen is its own.
  other = open_tab("/")
  expect screen_of(other) == "Mark the cuts"
  was_practicing = screen_of(tab) == "Practice"
  other.click(if was_practicing { "Rehearse" } else { "Practice" })

  saved = tab.stored(:unsent, "lesson")
  for _ in 0..2 {
    if was_practicing { reload_without_answers(tab) } else { tab.reload() }
    expect screen_of(tab) == if was_practicing { "Practice" } else { "Mark the cuts" }
    expect tab.is_visible("Open it") == (arrival == :open_question)
  }

  expect tab.stored(:unsent, "lesson") == saved
}
