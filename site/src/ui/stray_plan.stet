// The plan that the lead taps to say where a stray belongs.
import icons { Icon }
import ../desk
import ../floor { Route }
import ../round
import ../tally { Entry, Stray }
import ./plan { Plan, WireCage }
import ./sheet { AskWhile, Sheet }

pub view StrayPlan() {
  var in_doubt: Stray? = none

  action point_to_big_button() {
    restart if running

    await sleep(3s)
  }

  fn tap(route: Route) {
    if route == desk.route_in_hand { return point_to_big_button() }
    point_to_big_button.stop()
    stray = Stray { found_in: desk.route_in_hand, belongs_in: route }
    if desk.count.stage(desk.route_in_hand) == :open {
      desk.write(:stray(stray))
    } else {
      @in_doubt = stray
    }
  }

  <section class="stray-plan" aria-label="Floor plan">
    <p class="prompt aside" aria-live="polite">
      if point_to_big_button.running {
        <b>"That’s the cage you’re at. Nothing was counted."</b>
      } else {
        "A stray? Tap the cage it belongs in."
      }
    </p>
    <Plan floor={desk.todays_floor} strays={desk.count.strays()} carried={desk.count.pile()}>
      view cage(route) { <CageButton route={route} on.tap={tap(route)}/> }
    </Plan>
    if @in_doubt is some(stray) {
      <AskWhile applies={stray.is_on(desk.todays_floor)} on.close={@in_doubt = none}>
        <LateStray stray={stray} on.close={@in_doubt = none}/>
      </AskWhile>
    }
  </section>
}

view CageButton(route: Route, on.tap) {
  live stage = desk.count.stage(route)
  live waiting = desk.count.waiting_for(route)

  <button
    class="plain"
    aria-label="Belongs in {desk.todays_floor.code(route)}"
    title="{desk.todays_floor.place(route)}: {@stage.name}, with {@waiting} on the pile"
    on.click={on.tap()}
  >
    <WireCage
      floor={desk.todays_floor}
      route={route}
      class.closed={@stage == :closed}
      class.in-hand={route == desk.route_in_hand}
    >
      if @stage != :open {
        <span class="mark stage">
          <Icon name={if @stage == :closed { icons.lock } else { icons.check }}/>
        </span>
      }
      if @waiting > 0 { <span class="mark waiting">{@waiting}</span> }
    </WireCage>
  </button>
}

// Once a cage is checked, its parcels have been counted, and a tap on the plan could mean several
// things. Guessing would count a parcel twice, or record a stray that never was.
view LateStray(stray: Stray, on.close) {
  live here = desk.todays_floor.code(stray.found_in)
  live there = desk.todays_floor.code(stray.belongs_in)
  live dropped_here = round.dropped_off(round.tags(desk.count, desk.todays_floor))
    .map((_, alike) => alike[0])
    .filter(it => it.stray.belongs_in == stray.found_in)

  fn answer(entry: Entry) {
    desk.write(entry)
    on.close()
  }

  <Sheet title="{@here} is already checked" position={:raised} on.close={on.close()}>
    <div class="answers">
      <button
        class="primary"
        on.click={
          desk.walk_to(stray.belongs_in)
          on.close()
        }
      >
        "Go to {@there}"
      </button>
      <p class="aside">"Or did you find a parcel for {@there} in {@here}?"</p>
      <button on.click={answer(:stray(stray))}>"A stray I hadn’t counted"</button>
      if desk.count.allows(:miscounted(stray)) {
        <button on.click={answer(:miscounted(stray))}>"A stray I’d counted as belonging"</button>
      }
      for tag in @dropped_here key tag.stray {
        entry = Entry.sent_on(tag.parcel, stray.belongs_in)
        if not desk.count.allows(entry) { continue }
        <button on.click={answer(entry)}>
          "A stray I’d brought here from {desk.todays_floor.code(tag.stray.found_in)}"
        </button>
      }
    </div>
  </Sheet>
}
