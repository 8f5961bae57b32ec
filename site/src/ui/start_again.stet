// The button that wipes the count of the cage in hand, and the question that it asks first.
import ../desk
import ../floor { Route }
import ./sheet { Sheet }

pub view StartAgain(dropped_here: Int) {
  var asked_about: Route? = none

  live is_allowed = desk.count.allows(:started_again(desk.route_in_hand))
  live is_asking = @is_allowed and @asked_about == desk.route_in_hand

  // Another tab can empty the cage, or walk to a different one.
  task close_if_changed {
    run while @asked_about is not none and not @is_asking

    @asked_about = none
  }

  <button
    class="plain start-again"
    disabled={not @is_allowed}
    on.click={@asked_about = desk.route_in_hand}
  >
    <span>"Start again"</span>
  </button>
  if @is_asking {
    <Question
      route={desk.route_in_hand}
      dropped_here={dropped_here}
      on.close={@asked_about = none}
    />
  }
}

view Question(route: Route, dropped_here: Int, on.close) {
  live counted = desk.count.in_cage(route) - dropped_here

  <Sheet
    title="Start {desk.todays_floor.code(route)} again?"
    position={:on_its_page}
    on.close={on.close()}
  >
    <p class="aside">
      if @counted > 0 {
        "This wipes the {@counted.with_noun("parcel", "parcels")} that you counted here. "
      }
      if dropped_here > 0 {
        "The {dropped_here} dropped off here will stay counted, so skip that many."
      }
    </p>
    <div class="answers">
      <button
        class="danger"
        on.click={
          desk.write(:started_again(route))
          on.close()
        }
      >
        "Yes, start again"
      </button>
      <button on.click={on.close()}>"Keep the count"</button>
    </div>
  </Sheet>
}
