// The cage that's being checked: its sign, its figure and its strokes.
import ../desk
import ./strokes { Strokes }

const stroke_rows = 2

pub view CageCard() {
  live parcels = desk.count.parcels.filter(it => it.cage() == desk.cage)

  // When the rows are full, their total is brought forward and they start again.
  live brought_forward =
    max(0, @parcels.size - 1) / strokes.room_in(stroke_rows) * strokes.room_in(stroke_rows)
  live drawn = @parcels[@brought_forward..].list()
  live red = List.filled_by(@drawn.size, i => Int(i)).filter(i => @drawn[i] is :delivered(_))

  <section class="cage-card" aria-label="The cage in hand">
    <div class="heading">
      <h2 class="sign">{desk.todays_floor.code(desk.cage)}</h2>
      <p class="place">{desk.cage.place}</p>
      <p class="total">
        <span class="caps">"In cage"</span><b class="figure">{desk.count.in_cage(desk.cage)}</b>
      </p>
    </div>
    <div class="sheet">
      <Strokes count={@drawn.size} rows={stroke_rows} red={@red}/>
      if @brought_forward > 0 {
        <p class="forward aside">"{@brought_forward} brought forward"</p>
      }
    </div>
  </section>
}
