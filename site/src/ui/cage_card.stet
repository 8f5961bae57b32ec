// The cage that's being checked: its sign, its figure and its strokes.
import icons { Icon }
import ../codes
import ../desk
import ./cage_picker { CagePicker }
import ./start_again { StartAgain }
import ./strokes { Strokes }

const stroke_rows = 2

pub view CageCard(on.show_jobs) {
  var is_picking = false

  live code = desk.todays_floor.code(desk.route_in_hand)
  live stage = desk.count.stage(desk.route_in_hand)
  live parcels = desk.count.parcels.filter(it => it.cage() == desk.route_in_hand)
  live dropped_here = @parcels.count(it => it is :delivered(_))

  // When the rows are full, their total is brought forward and they start again.
  live brought_forward =
    max(0, @parcels.size - 1) / strokes.room_in(stroke_rows) * strokes.room_in(stroke_rows)
  live drawn = @parcels[@brought_forward..].list()
  live red = List.filled_by(@drawn.size, i => Int(i)).filter(i => @drawn[i] is :delivered(_))

  <section class="cage-card" aria-label="The cage in hand">
    <div class="heading">
      <button
        class="plain cage"
        aria-label="Change cage"
        aria-describedby="cage-name"
        on.click={@is_picking = true}
      >
        <b class="sign" id="cage-name" style.--ems={codes.width(@code)}>{@code}</b>
        <span class="name">
          <span class="place">{desk.todays_floor.place(desk.route_in_hand)}</span>
          <span class="change aside">"change cage"<Icon name={icons.chevron_down}/></span>
        </span>
      </button>
      <p class="total">
        <span class="caps">"In cage"</span>
        <b class="figure">{desk.count.in_cage(desk.route_in_hand)}</b>
      </p>
    </div>
    <div class="rows">
      <Strokes count={@drawn.size} rows={stroke_rows} red={@red}/>
      if @stage != :open {
        <p class="stamp {@stage.name}" key={@stage}>{@stage.label}</p>
      }

      // The rows are empty until the first entry, so nothing moves under her thumb when this goes.
      if desk.daybook.today is none and not desk.jobs.is_empty() {
        <button class="plain jobs-waiting" on.click={on.show_jobs()}>
          <b>"{desk.jobs.size.with_noun("job is", "jobs are")} waiting. "</b>
          <u>"See the list"</u>
        </button>
      } else {
        <StartAgain dropped_here={@dropped_here}/>
      }
    </div>
    <p class="notes aside">
      <span class="reminder">
        if @stage == :open and @dropped_here > 0 {
          "Skip the {@dropped_here} dropped off: already counted."
        }
      </span>
      if @brought_forward > 0 {
        <span class="forward">"{@brought_forward} brought forward"</span>
      }
    </p>
    if @is_picking { <CagePicker on.close={@is_picking = false}/> }
  </section>
}
