// The carry pile, as a tag for each stray in the order that the lead walks past their cages.
// The strays that she has dropped off are listed below it, so that any of them can be sent on.
import ../desk
import ../floor { Route }
import ../round { Tag }
import ./controls { settling_time }
import ./send_on { SendOn }
import ./sheet { AskWhile }
import ./undo_line { UndoLine }

pub view CarryPile(has_undo: Bool) {
  // A tag keeps its place until she leaves, so that no other slides under her thumb.
  var seen_on_pile = Set<Size>()
  var sending: Tag? = none

  live all_tags = round.tags(desk.count, desk.todays_floor)
  live tags = @all_tags.filter(it => it.is_carried or @seen_on_pile.has(it.parcel))
  live dropped = round.dropped_off(@all_tags).values()
  live ready = desk.todays_floor.walking_order().filter(it => desk.count.allows(:closed(it)))

  // The big button or another tab can drop one off too, so every tag is noted as it appears.
  task note_tags {
    restart on @all_tags

    for tag in @all_tags {
      if tag.is_carried { @seen_on_pile.add(tag.parcel) }
    }
  }

  // The next cage's button takes this one's place, so a double tap is given time to pass.
  action close(route: Route) {
    skip if running

    desk.write(:closed(route))
    await sleep(settling_time)
  }

  <section class="part pile" tabindex="-1">
    <h2>"The carry pile"</h2>
    if not @tags.is_empty() {
      <ul class="tags">
        for tag in @tags key tag.parcel {
          <LuggageTag
            tag={tag}
            on.drop={desk.write(:dropped(tag.parcel))}
            on.send={@sending = tag}
          />
        }
      </ul>
    }
    if desk.count.on_pile() == 0 {
      <p class="aside">"Nothing to carry. A stray waits here until you drop it off."</p>
    }
    if not @ready.is_empty() {
      <h3 class="caps">"Ready to close"</h3>
      <div class="row">
        for route in @ready key route {
          <button on.click={close(route)}>"Close cage {desk.todays_floor.code(route)}"</button>
        }
      </div>
    }
    if not @dropped.is_empty() {
      <h3 class="caps">"Dropped off today"</h3>
      <ul class="dropped">
        for alike in @dropped key alike[0].stray {
          <DroppedStrays tag={alike[0]} count={alike.size} on.send={@sending = alike[0]}/>
        }
      </ul>
    }
    if has_undo { <div class="foot"><UndoLine/></div> }
  </section>
  if @sending is some(tag) {
    // If its stray is taken away, a tag's number can go to a different parcel.
    is_same_stray = desk.count.parcels.get(tag.parcel)?.mistake() == tag.stray
    <AskWhile applies={is_same_stray} on.close={@sending = none}>
      <SendOn tag={tag} on.close={@sending = none}/>
    </AskWhile>
  }
}

view LuggageTag(tag: Tag, on.drop, on.send) {
  live code = desk.todays_floor.code(tag.stray.belongs_in)

  <li class="tag">
    <div>
      <p class="address"><b>{@code}</b>" {desk.todays_floor.place(tag.stray.belongs_in)}"</p>
      <p class="origin">
        "Found in {desk.todays_floor.code(tag.stray.found_in)}."
        if desk.count.stage(tag.stray.belongs_in) == :open {
          " Leave it on top, and skip it when you check {@code}."
        }
      </p>
    </div>
    if tag.is_carried {
      <button aria-label="Drop off parcel {tag.parcel + 1} at {@code}" on.click={on.drop()}>
        "Drop off"
      </button>
      <SendOnButton tag={tag} on.send={on.send()}/>
    } else {
      <span class="stamp">"Dropped"</span>
    }
  </li>
}

view DroppedStrays(tag: Tag, count: Int, on.send) {
  <li>
    <p>
      <b>{desk.todays_floor.code(tag.stray.belongs_in)}</b>
      " {desk.todays_floor.place(tag.stray.belongs_in)} "
      <small class="aside">"{count} found in {desk.todays_floor.code(tag.stray.found_in)}."</small>
    </p>
    <SendOnButton tag={tag} on.send={on.send()}/>
  </li>
}

view SendOnButton(tag: Tag, on.send) {
  live code = desk.todays_floor.code(tag.stray.belongs_in)
  live origin = desk.todays_floor.code(tag.stray.found_in)

  <button
    class="link send-on"
    aria-label="Send on parcel {tag.parcel + 1}, for {@code}, found in {@origin}"
    on.click={on.send()}
  >
    "Send on"
  </button>
}
