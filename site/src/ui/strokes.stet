// Tally strokes in gates of five, each a little crooked, as a pen would leave them.

const gates_in_row = 10
const gate_width = 35
const row_height = 27

// A run of `count` strokes. Those whose positions are in `red` are in red ink.
pub view Strokes(count: Int, rows: Int, red: [Int] = []) {
  <svg
    class="strokes"
    viewBox="0 0 {gates_in_row * gate_width} {rows * row_height}"
    aria-hidden="true"
  >
    for row in 1..=rows {
      <line
        x1="0"
        x2={gates_in_row * gate_width}
        y1={row * row_height - 1}
        y2={row * row_height - 1}
      />
    }
    for position in 0..count {
      <path d={outline(position)} class.red={red.has(position)}/>
    }
  </svg>
}

pub fn room_in(rows: Int) -> Int { rows * gates_in_row * 5 }

// The same stroke always wobbles in the same way, by up to a unit.
fn wobble(position: Int, part: Int) -> F64 {
  F64(position * position * 7 + position * 13 + part * 29).sin()
}

// A stroke is a filled shape, which is broad where the nib lands and thin where it lifts.
fn outline(position: Int) -> Text {
  gate = position / 5
  left = F64(gate % gates_in_row * gate_width) + wobble(position, 0) * 0.6
  top = F64(gate / gates_in_row * row_height) + wobble(position, 1)
  lean = wobble(position, 2)
  if position % 5 == 4 {
    return "M{left + 1.5} {top + 17.5} q13 -6.5 27 {lean - 10.5} l0.3 0.9 q-13 5.5 -26.5 {11.8 - lean} z"
  }

  x = left + 5.5 + F64(position % 5) * 5.8
  "M{x} {top + 4.0} q1.2 -1.2 2.4 0 q0.2 10 {lean - 1.2} 19 h-1 q-0.4 -10 {-lean - 0.2} -19 z"
}
