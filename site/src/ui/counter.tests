// Plays random taps on the page, and on a plain model of README.md that shares none of its code.
import random
import test_tabs { BrowserTab, css }
import ../helpers {
  check_and_close, go_to, ledger, open_phone, screens, start_again, take_step, text_of, turn_to,
}

// With only three cages, taps often meet at the same one.
table ModelCage | code: Str {
  k14           | "K14"
  m6            | "M6"
  n6            | "N6"
}

type Tap =
  | big_button(ModelCage)
  | small_button(ModelCage)
  | check_and_close(ModelCage)
  | stray(ModelCage, belongs_in: ModelCage, was_counted: Bool)
  | send_on(pick: Int, to: ModelCage)
  | start_again(ModelCage)
  | undo
  | reload

fn random_taps(seed: u64) -> List<Tap> {
  var rng = random.new(seed)
  List.filled_by(80, _ => {
    cage = ModelCage.all[rng.below(3)]
    match rng.below(16) {
      0..=2 => Tap.big_button(cage)
      3 | 4 => :small_button(cage)
      5 => :check_and_close(cage)
      6..=8 => :stray(cage, ModelCage.all[rng.below(3)], rng.below(2) == 0)
      9 | 10 => :undo
      11 | 12 => :send_on(rng.below(60), cage)
      13 | 14 => :start_again(cage)
      else => :reload
    }
  })
}

data Line {
  counted: Int = 0,
  dropped: Int = 0,
  owed: Int = 0,
  taken_out: Int = 0,
  stage: Text = "Open",
}

type Model { lines: [Line; 3] = [Line {}, Line {}, Line {}], history: List<[Line; 3]> = [] }

fn Model.begin_entry(edit self) { @history.push(@lines) }

fn Model.play(edit self, tab: BrowserTab, tap: Tap) {
  match tap {
    :big_button(cage) => @press_big(tab, cage)
    :small_button(cage) => @press_small(tab, cage)
    :check_and_close(cage) => {
      if @lines[Int(cage)].stage == "Open" { @press_small(tab, cage) }
      while @lines[Int(cage)].stage != "Closed" { @press_big(tab, cage) }
    }
    :stray(cage, belongs_in, was_counted) => @find_stray(tab, cage, belongs_in, was_counted)
    :send_on(pick, to) => @send_on(tab, pick, to)
    :start_again(cage) => @wipe(tab, cage)
    :undo => if @history.pop() is some(earlier) {
      tab.click("Undo")
      @lines = earlier
    }
    :reload => tab.reload()
  }
}

fn stand_at(tab: BrowserTab, cage: ModelCage) {
  if text_of(tab, ".sign") != cage.code { go_to(tab, cage.code) }
}

fn Model.press_big(edit self, tab: BrowserTab, cage: ModelCage) {
  stand_at(tab, cage)
  if @lines[Int(cage)].stage == "Closed" { return }
  @begin_entry()
  edit line = @lines[Int(cage)]
  if line.stage == "Open" {
    tab.click("Belongs")
    line.counted += 1
  } else if line.owed > 0 {
    expect text_of(tab, ".big .detail") == "{line.owed} on the pile before {cage.code} can close"
    take_step(tab, "Drop one off")
    line.owed -= 1
    line.dropped += 1
  } else {
    take_step(tab, "Close {cage.code}")
    line.stage = "Closed"
  }
}

fn Model.press_small(edit self, tab: BrowserTab, cage: ModelCage) {
  stand_at(tab, cage)
  @begin_entry()
  edit line = @lines[Int(cage)]
  take_step(tab, if line.stage == "Open" { "Cage checked" } else { "Count more" })
  line.stage = if line.stage == "Open" { "Checked" } else { "Open" }
}

fn Model.find_stray(
  edit self,
  tab: BrowserTab,
  cage: ModelCage,
  belongs_in: ModelCage,
  was_counted: Bool,
) {
  stand_at(tab, cage)
  tab.click("Belongs in {belongs_in.code}")
  if belongs_in == cage { return }
  @begin_entry()
  edit line = @lines[Int(cage)]
  if line.stage != "Open" {
    miscount = "A stray I’d counted as belonging"
    expect tab.is_visible(miscount) == (line.counted > 0)
    if was_counted and line.counted > 0 {
      tab.click(miscount)
      line.counted -= 1
    } else {
      tab.click("A stray I hadn’t counted")
    }
  }

  line.taken_out += 1
  @lines[Int(belongs_in)].owed += 1
  for involved in [cage, belongs_in] { @unclose(involved) }
}

fn Model.send_on(edit self, tab: BrowserTab, pick: Int, to: ModelCage) {
  (strays, pile) = (@lines.sum(it => it.taken_out), @lines.sum(it => it.owed))
  if strays == 0 { return }
  turn_to(tab, "Carry")
  number = pick % strays + 1
  row = if number <= pile {
    ".tag:nth-child({number})"
  } else {
    ".dropped li:nth-child({pick % tab.count(css(".dropped li")) + 1})"
  }

  from = cage_named(text_of(tab, "{row} b"))
  is_refused = to == from or text_of(tab, row).contains(" in {to.code}.")
  tab.click(css("{row} .send-on"))
  expect tab.is_disabled("Send to {to.code}") == is_refused
  tab.click(if is_refused { "Cancel" } else { "Send to {to.code}" })
  turn_to(tab, "Count")
  if is_refused { return }

  @begin_entry()
  if number <= pile {
    @lines[Int(from)].owed -= 1
  } else {
    @lines[Int(from)].dropped -= 1
    @unclose(from)
  }

  @lines[Int(to)].owed += 1
  @unclose(to)
}

fn Model.wipe(edit self, tab: BrowserTab, cage: ModelCage) {
  stand_at(tab, cage)
  if @lines[Int(cage)].counted + @lines[Int(cage)].dropped == 0 { return }
  @begin_entry()
  start_again(tab)
  @lines[Int(cage)].counted = 0
  @lines[Int(cage)].stage = "Open"
}

fn Model.unclose(edit self, cage: ModelCage) {
  if @lines[Int(cage)].stage == "Closed" { @lines[Int(cage)].stage = "Checked" }
}

fn cage_named(code: Str) -> ModelCage {
  ModelCage.all.first_where(it => it.code == code) else panic("that's another cage")
}

fn Model.expect_count_screen(self, tab: BrowserTab) {
  here = @lines[Int(cage_named(text_of(tab, ".sign")))]
  expect text_of(tab, ".figure") == "{here.counted + here.dropped}"
  expect text_of(tab, ".cage-card .stamp") == here.stage.replace("Open", "")
  expect text_of(tab, ".reminder").is_empty() == (here.stage != "Open" or here.dropped == 0)
  expect tab.is_disabled("Start again") == (here.counted + here.dropped == 0)
  pile = @lines.sum(it => it.owed)
  expect text_of(tab, ".pile-size") == if pile > 0 { "{pile}" } else { "" }
  expect tab.is_disabled("Undo") == @history.is_empty()
}

fn Model.expect_closing_page(self, tab: BrowserTab) {
  parcels = @lines.sum(it => it.counted + it.taken_out)
  (strays, pile) = (@lines.sum(it => it.taken_out), @lines.sum(it => it.owed))
  closed = @lines.count(it => it.stage == "Closed")
  expect text_of(tab, ".figures dd") == "{parcels} | {strays} | {pile} | {closed}/10"
  shown = ledger(tab).values()
  for i, line in @lines {
    expect shown[i]
      == "{line.counted + line.dropped} {line.taken_out} {line.owed + line.dropped} {line.stage}"
  }
}

test "the screens agree with a plain model" with test_tabs {
  set_time_limit(120s)
  taps = random_taps(each(1, 2, 3, 4))
  tab = open_phone()
  var model = Model {}
  for stretch in taps.chunks(10) {
    for tap in stretch {
      model.play(tab, tap)
      model.expect_count_screen(tab)
    }

    if model.history.is_empty() { continue }
    turn_to(tab, "Closing")
    model.expect_closing_page(tab)
    turn_to(tab, "Count")
  }
}
