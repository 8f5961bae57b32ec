// The button that wipes the count of the cage in hand, and the question that it asks first.
import ../desk
import ../floor { Route }
import ./sheet { AskWhile, Sheet }

pub view StartAgain(dropped_here: Int) {
  var asked_about: Route? = none

  live is_allowed = desk.count.allows(:started_again(desk.route_in_hand))

  <button
    class="plain start-again"
    disabled={not @is_allowed}
    on.click={@asked_about = desk.route_in_hand}
  >
    <span>"Start again"</span>
  </button>
  if @asked_about is some(route) {
    <AskWhile applies={@is_allowed and route == desk.route_in_hand} on.close={@asked_about = none}>
      <Question route={route} dropped_here={dropped_here} on.close={@asked_about = none}/>
    </AskWhile>
  }
}

view Question(route: Route, dropped_here: Int, on.close) {
  live counted = desk.count.in_cage(route) - dropped_here

  <Sheet
    title="Start {desk.todays_floor.code(route)} again?"
    position={:on_its_page}
    on.close={on.close()}
  >
    <p class="aside">
      if @counted > 0 {
        "This wipes the {@counted.with_noun("parcel", "parcels")} that you counted here. "
      }
      if dropped_here > 0 {
        "The {dropped_here} dropped off here will stay counted, so skip that many."
      }
    </p>
    <div class="answers">
      <button
        class="danger"
        on.click={
          desk.write(:started_again(route))
          on.close()
        }
      >
        "Yes, start again"
      </button>
      <button on.click={on.close()}>"Keep the count"</button>
    </div>
  </Sheet>
}
