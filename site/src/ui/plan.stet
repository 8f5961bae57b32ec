// A plan is a picture of any floor: its two rows of cages, and the strays' arcs in the aisle.
import icons { Icon }
import ../arcs { aisle_length, aisle_width }
import ../codes
import ../floor { Bay, Floor, Route, bays_in_row }
import ../mix_ups { Pair }
import ../tally { Stray }
import ../wording { bay_name }

// `carried` are those of the strays that are still on the pile, whose threads are dotted. With
// `shows_every_bay`, each empty one is a button that sends `on.add`.
pub view Plan(
  floor: Floor,
  strays: [Stray],
  carried: [Stray] = [],
  shows_causes: Bool = false,
  shows_every_bay: Bool = false,
  cage: view(Route),
  on.add: Bay,
) {
  live columns = if shows_every_bay { arcs.every_column } else { arcs.columns_in_use(floor) }
  live laid = arcs.lay_out(mix_ups.gather(strays, floor), floor, @columns)
  live spoken = @laid.map(it => "{it.mix_up.pair.name(floor)}: {it.mix_up.strays}").join(", ")

  <div class="plan" style.--columns={@columns.count}>
    for bay in @columns.bays() {
      <div class="bay" class.by-doors={bay >= bays_in_row}>
        if floor.route_in(bay) is some(route) {
          cage(route)
        } else if shows_every_bay {
          <button
            class="plain vacant"
            aria-label="Add a cage in {bay_name(bay)}"
            on.click={on.add(bay)}
          >
            <span><Icon name={icons.plus}/><small>"Bay {bay % bays_in_row + 1}"</small></span>
          </button>
        }
      </div>
    }
    <svg
      viewBox="0 0 {aisle_length} {aisle_width}"
      class="aisle"
      role="img"
      aria-label={if strays.is_empty() { "No strays" } else { "Strays between {@spoken}" }}
    >
      if strays.is_empty() {
        <text class="aisle-name" x={aisle_length / 2.0} y={aisle_width / 2.0}>"the aisle"</text>
      }
      for arc in @laid key arc.mix_up.pair {
        delivered = arc.threads.size - carried.count(it => Pair.of(it) == arc.mix_up.pair)
        <g class={if shows_causes { arc.mix_up.cause.name }} class.minor={arc.label is none}>
          for i, thread in arc.threads key i {
            <path d={thread.path()} class.carried={i >= delivered}/>
          }
        </g>
      }
      for arc in @laid key arc.mix_up.pair {
        label = arc.label else continue
        <g class={if shows_causes { arc.mix_up.cause.name }}>
          <circle cx={label.x} cy={label.y} r={arcs.label_radius}/>
          <text x={label.x} y={label.y}>{arc.mix_up.strays}</text>
        </g>
      }
    </svg>
  </div>
}

// A wire cage with its sign. `children` are marks for its corners.
pub view WireCage(floor: Floor, route: Route, children: view(), ...span) {
  <span class="wire" ...>
    <b class="code" style.--ems={codes.width(floor.code(route))}>{floor.code(route)}</b>
    <span class="town">{floor.place(route)}</span>
    children()
  </span>
}
