import test_tabs { BrowserTab, css, wait }
import ../helpers {
  confuse, count_parcels, go_to, open_phone, screens, take_away, take_step, turn_the_page, turn_to,
}

with test_tabs

// The presses that raise each question. On a phone, those that begin at a tab leave the count.
table Question | tab: Str? | button: Str {
  start_again  | none      | "Start again"
  late_stray   | none      | "Belongs in H7"
  send_on      | "Carry"   | "Send on parcel 1, for K14, found in M6"
  turn_page    | "Closing" | "Turn the page"
  change_cage  | "Floor"   | "Change K14"
  forget_jobs  | "Floor"   | "Forget these jobs"
  clear_floor  | "Floor"   | "Clear the floor"
}

const ways_out: List<Text> = ["Keep the count", "Not yet", "Keep the jobs", "Keep the floor"]

// The open question's buttons that lie on the big button, by name.
fn answers_under_her_thumb(tab: BrowserTab) -> List<Text> {
  big = tab.bounding_box(css(".big"))
  if not tab.bounding_box(css("dialog")).overlaps(big) { return [] }
  answers = css("dialog button:not([aria-label=Cancel])")
  (names, boxes) = (tab.texts(answers), tab.bounding_boxes(answers))
  List.filled_by(boxes.size, i => Int(i)).filter(i => boxes[i].overlaps(big)).map(i => names[i])
}

test "where the big button was, no question has an answer that changes the book, on any screen" {
  set_time_limit(5m)
  question = each(Question.all)
  tab = open_phone()
  confuse(tab, "M6", "K14", 1)
  take_away(tab, "S25")
  turn_to(tab, "Count")
  go_to(tab, "K14")
  count_parcels(tab, 1)
  take_step(tab, "Cage checked")
  for (width, height) in screens {
    if question.tab is not none and width < 900 { continue }
    tab.resize(width, height)
    if question.tab is some(title) {
      turn_to(tab, title)
      wait(500ms)
    }

    take_step(tab, question.button)
    in_the_way = answers_under_her_thumb(tab).filter(it => not ways_out.has(it))
    expect (width, height, in_the_way) == (width, height, [])
    tab.press("escape")
    wait(500ms)
  }
}

type AboutACage = cage_form | late_stray | send_on

test "a question about a cage goes when another tab takes that cage off the floor" {
  (tab, other) = (open_phone(), open_phone())
  for label in ["Belongs in S25", "Cage checked"] { tab.click(label) }
  (title, label) = match each(AboutACage.all) {
    :cage_form => ("Floor", "Change S25")
    :late_stray => ("Count", "Belongs in S25")
    :send_on => ("Carry", "Send on parcel 1, for S25, found in K14")
  }

  turn_to(tab, title)
  tab.click(label)
  expect tab.count(css("dialog")) == 1
  take_away(other, "S25")
  other.click("Jobs done")
  turn_to(other, "Carry")
  other.click("Drop off parcel 1 at S25")
  turn_the_page(other)
  expect tab.count(css("dialog")) == 0
  turn_to(tab, "Count")
  expect tab.count(css(".wire")) == 9
}
