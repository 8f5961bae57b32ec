// The big button, which always takes the next step at this cage, and the small one beside it.
import browser
import ../desk
import ../round { Step }

// For this long after a button has changed its job, a press is taken for a double tap.
pub const settling_time = 400ms

pub view Controls(on.finish) {
  live step = round.next_step(desk.count, desk.todays_floor, desk.route_in_hand)
  live words = wording(@step, desk.todays_floor.code(desk.route_in_hand))

  action settle() {
    restart if running

    await sleep(settling_time)
  }

  action toggle_checked() {
    skip if running

    desk.write(
      if @step == :count { :checked(desk.route_in_hand) } else { :reopened(desk.route_in_hand) }
    )
    await sleep(settling_time)
  }

  fn press() {
    if settle.running { return }
    if @step != :count { settle() }
    buzz()
    match @step {
      :count => desk.write(:belongs(desk.route_in_hand))
      :drop(parcel) => desk.write(:dropped(parcel))
      :close => desk.write(:closed(desk.route_in_hand))
      :walk_to(route) => desk.walk_to(route)
      :finish => on.finish()
    }
  }

  <div class="controls">
    <button on.click={toggle_checked()}>
      if @step == :count { "Cage checked" } else { "Count more" }
    </button>
    <button
      class="plain big"
      class.counting={@step == :count}
      aria-label={@words.0}
      on.click={press()}
    >
      <b>{@words.0}</b>
      <span class="detail">{@words.1}</span>
    </button>
  </div>
}

fn wording(step: Step, code: Str) -> (Text, Text) {
  match step {
    :count => ("Belongs", "count one parcel in {code}")
    :drop(_) => (
      "Drop one off",
      "{desk.count.waiting_for(desk.route_in_hand)} on the pile before {code} can close",
    )
    :close => ("Close {code}", "checked, and none on the pile")
    :walk_to(route) =>
      ("On to {desk.todays_floor.code(route)}", "{desk.todays_floor.place(route)} is next")
    :finish => ("Closing page", "every cage is closed")
  }
}

// Her eyes are on the parcels, so a phone that can buzz tells her that the press was heard.
fn buzz() {
  if Window.matches_media("(pointer: coarse)") and navigator.supports("vibrate") {
    _ = navigator.vibrate(12) catch _ {}
  }
}
