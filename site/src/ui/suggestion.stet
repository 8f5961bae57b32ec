import icons { Icon }
import ../desk
import ../mix_ups { MixUp }
import ../remedy
import ../summary { Summary }

// A button that plans the remedy for a mix-up, or a stamp once there's one planned or done.
pub view Suggestion(day: Summary, mix_up: MixUp) {
  live layout = desk.planned_floor

  if not mix_up.pair.is_on(@layout) { return }
  if mix_up.pair.is_eased(day.floor, @layout) {
    <p class="suggestion">
      if mix_up.pair.is_eased(day.floor, desk.daybook.next_floor) {
        <span class="stamp">"Done"</span>
        <span class="aside">"It applies from the next page."</span>
      } else {
        <span class="stamp">"Planned"</span>
        <span class="aside">"The job is listed under Floor."</span>
      }
    </p>
  } else if remedy.propose(mix_up.pair, @layout, desk.recent_strays) is some(proposed) {
    <p class="suggestion">
      match proposed {
        :trade(route, other) => <button
          on.click={desk.change_cage(
            route,
            @layout.code(route),
            @layout.place(route),
            :trade(other),
          )}
        >
          <Icon name={icons.arrow_left_right}/>
          "Swap {@layout.code(route)} with {@layout.code(other)}"
        </button>
        :rewrite(route, code) => <button
          on.click={desk.change_cage(route, code, @layout.place(route), :stay)}
        >
          <Icon name={icons.pen_line}/>"Rewrite {@layout.code(route)} as {code}"
        </button>
      }
    </p>
  }
}
