import ../codes
import ../desk
import ../floor { Route }
import ./sheet { Sheet }

const code_rule = "Use 2 to 4 letters or digits."

pub view CageForm(route: Route, on.close) {
  var retyped: Text? = none
  var trading_with: Route? = none
  var problem = ""

  live layout = desk.planned_floor

  // Until she types, the field follows the sign, which another tab may rewrite.
  live typed: Text = @retyped else @layout.code(route)
  live similar = @layout.look_alikes(route, codes.read(@typed) else "").map(it => @layout.code(it))

  fn save() {
    code = codes.read(@typed) else {
      @problem = code_rule
      return
    }

    desk.change_cage(route, code, @trading_with) catch taken {
      @problem = "{taken.by} already has that code."
      return
    }

    on.close()
  }

  <Sheet title="The {@layout.place(route)} cage" on.close={on.close()}>
    <form on.submit={save()}>
      <label>
        "Code on its sign"
        <input
          autocapitalize="characters"
          autocomplete="off"
          spellcheck="false"
          value={@typed}
          on.input={
            @retyped = value
            @problem = ""
          }
        />
      </label>
      <p class="code-hint aside" aria-live="polite">
        if not @problem.is_empty() {
          <span class="danger">{@problem}</span>
        } else if codes.read(@typed) is none {
          {code_rule}
        } else if not @similar.is_empty() {
          "That looks like {@similar.join(" and ")}."
        } else {
          "That looks like no other sign."
        }
      </p>
      <label>
        "Trade places with"
        <select value={edit @trading_with}>
          <option value="">"Leave it where it is"</option>
          for other in @layout.walking_order() if other != route {
            <option value={other.name}>"{@layout.code(other)} {@layout.place(other)}"</option>
          }
        </select>
      </label>
      <footer>
        <button
          type="button"
          on.click={
            desk.take_away(route)
            on.close()
          }
        >
          "Take it away"
        </button>
        <button class="primary">"Save"</button>
      </footer>
    </form>
  </Sheet>
}
