import ../desk
import ./sheet { Sheet }

pub view CagePicker(on.close) {
  <Sheet title="Which cage are you at?" on.close={on.close()}>
    <div class="choices" style.--rows={desk.todays_floor.size().ceil_div(2)}>
      for route in desk.todays_floor.walking_order() key route {
        code = desk.todays_floor.code(route)
        stage = desk.count.stage(route)
        <button
          class="plain {stage.name}"
          aria-label="Go to {code}"
          aria-describedby="state-{route.number()}"
          aria-current={if route == desk.route_in_hand { "true" }}
          on.click={
            desk.walk_to(route)
            on.close()
          }
        >
          <span><b>{code}</b>" {desk.todays_floor.place(route)} "</span>
          <small id="state-{route.number()}">
            "{stage.label}, {desk.count.in_cage(route)} in cage"
          </small>
        </button>
      }
    </div>
  </Sheet>
}
