import icons { Icon }
import ../desk
import ../mix_ups { Cause, MixUp }
import ../remedy
import ../summary { Summary }

// A button that plans the remedy for a mix-up, or a stamp once there's one planned or done.
pub view Suggestion(day: Summary, mix_up: MixUp, on.show_floor) {
  live floor = desk.planned_floor

  if not mix_up.pair.is_on(@floor) { return }
  if mix_up.pair.is_eased(day.floor, @floor) {
    <p class="suggestion">
      if mix_up.pair.is_eased(day.floor, desk.daybook.next_floor) {
        <span class="stamp">"Done"</span>
        <span class="aside">"It applies from the next page."</span>
      } else {
        <span class="stamp">"Planned"</span>
        <span class="aside">"The job is listed under Floor."</span>
      }
    </p>
  } else if remedy.propose(mix_up.pair, @floor, desk.recent_strays) is some(proposed) {
    <p class="suggestion">
      match proposed {
        :trade(route, other) => <button
          on.click={desk.change_cage(route, @floor.code(route), @floor.place(route), :trade(other))}
        >
          <Icon name={icons.arrow_left_right}/>
          "Swap {@floor.code(route)} with {@floor.code(other)}"
        </button>
        :rewrite(route, code) => <button
          on.click={desk.change_cage(route, code, @floor.place(route), :stay)}
        >
          <Icon name={icons.pen_line}/>"Rewrite {@floor.code(route)} as {code}"
        </button>
      }
    </p>
  } else if why_none(mix_up.pair.cause(@floor)) is some(reason) {
    <p class="suggestion">
      <span class="aside">
        "{reason} "
        <button class="link" on.click={on.show_floor()}>"Change a cage on Floor"</button>
      </span>
    </p>
  }
}

table why_none(cause: Cause) -> Str? {
  :neighbors  => "No swap would part them."
  :look_alike => "No code from their places would do."
  :both       => "No swap would part them, and no code from their places would do."
  :neither    => none
}
