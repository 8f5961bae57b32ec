import ../book { Move }
import ../codes
import ../desk
import ../floor { Bay, Cage, Refusal, Route }
import ../places
import ../wording { bay_name }
import ./sheet { Sheet }

const code_rule = "Use 2 to 4 letters or digits."

pub type Subject = cage(Route) | empty_bay(Bay)

// Why the form was refused, by the field that it's shown under.
type Problem = code(Text) | place(Text) | bay(Text)

fn explain(refusal: Refusal) -> Problem {
  match refusal {
    :code_taken(by) => :code("{by} already has that code.")
    :place_taken(by) => :place("{by} already has that place.")
    :bay_taken(by) => :bay("{by} already has that bay.")
    :cage_gone => :bay("That cage has been taken away.")
  }
}

pub view CageForm(subject: Subject, on.close) {
  var retyped: Text? = none
  var renamed: Text? = none
  var move = Move.stay
  var problem: Problem? = none

  live floor = desk.planned_floor
  live own_route: Route? = if subject is :cage(route) { route } else { none }

  // Until she types, a field follows the cage, which another tab may change.
  live typed: Text = @retyped else if subject is :cage(route) { @floor.code(route) } else { "" }
  live named: Text = @renamed else if subject is :cage(route) { @floor.place(route) } else { "" }
  live similar =
    @floor.look_alikes(@own_route, codes.read(@typed) else "").map(it => @floor.code(it))

  fn save() {
    code = codes.read(@typed) else {
      @problem = :code(code_rule)
      return
    }

    place = places.read(@named) else {
      @problem = :place("Use 1 to {places.most_characters} characters.")
      return
    }

    {
      match subject {
        :cage(route) => desk.change_cage(route, code, place, @move)
        :empty_bay(bay) => desk.add_cage(Cage { bay, code, place })
      }
    } catch refusal {
      @problem = explain(refusal)

      // Another tab has taken her choice out of its list.
      if @problem is some(:bay(_)) { @move = :stay }
      return
    }

    on.close()
  }

  title = match subject {
    :cage(route) => "The {@floor.place(route)} cage"
    :empty_bay(bay) => "A new cage in {bay_name(bay)}"
  }

  <Sheet title={title} on.close={on.close()}>
    <form on.submit={save()}>
      <label>
        "Code on its sign"
        <input
          autocapitalize="characters"
          autocomplete="off"
          spellcheck="false"
          value={@typed}
          on.input={
            @retyped = value
            @problem = none
          }
        />
      </label>
      <p class="code-hint aside" aria-live="polite">
        if @problem is some(:code(reason)) {
          <span class="danger">{reason}</span>
        } else if codes.read(@typed) is none {
          {code_rule}
        } else if not @similar.is_empty() {
          "That looks like {@similar.join(" and ")}."
        } else {
          "That looks like no other sign."
        }
      </p>
      <label>
        "Place"
        <input
          autocapitalize="words"
          autocomplete="off"
          value={@named}
          on.input={
            @renamed = value
            @problem = none
          }
        />
      </label>
      if @problem is some(:place(reason)) { <p class="problem danger" role="alert">{reason}</p> }
      if subject is :cage(route) { <MoveFields route={route} move={edit @move}/> }
      if @problem is some(:bay(reason)) { <p class="problem danger" role="alert">{reason}</p> }
      <footer>
        if subject is :cage(route) {
          <button
            type="button"
            on.click={
              desk.take_away(route)
              on.close()
            }
          >
            "Take it away"
          </button>
        }
        <button class="primary">"Save"</button>
      </footer>
    </form>
  </Sheet>
}

// A choice in either list replaces one in the other.
view MoveFields(route: Route, edit move: Move) {
  live floor = desk.planned_floor
  live partner: Int? = if @move is :trade(other) { other.number() } else { none }
  live new_bay: Bay? = if @move is :to(bay) { bay } else { none }

  fn trade_with(number: Int?) {
    chosen = @floor.routes().first_where(it => it.number() == number)
    @move = if chosen is some(other) { :trade(other) } else { :stay }
  }

  <label>
    "Move to an empty bay"
    <select value={@new_bay} on.change={@move = if value is some(bay) { :to(bay) } else { :stay }}>
      <option value="">
        if @partner is none { "Leave it where it is" } else { "No, trade places" }
      </option>
      for bay in @floor.empty_bays() { <option value={bay}>"To {bay_name(bay)}"</option> }
    </select>
  </label>
  <label>
    "Trade places with"
    <select value={@partner} on.change={trade_with(value)}>
      <option value="">
        if @new_bay is none { "Leave it where it is" } else { "No other cage" }
      </option>
      for other in @floor.walking_order() if other != route key other {
        <option value={other.number()}>"{@floor.code(other)} {@floor.place(other)}"</option>
      }
    </select>
  </label>
}
