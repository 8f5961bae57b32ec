// Asks which cage a stray really belongs in.
import ../desk
import ../round { Tag }
import ./plan { Plan, WireCage }
import ./sheet { Sheet }

pub view SendOn(tag: Tag, on.close) {
  live floor = desk.todays_floor

  <Sheet title="Where does it belong?" position={:on_its_page} on.close={on.close()}>
    <p class="aside">
      "This stray was found in {@floor.code(tag.stray.found_in)}, and is down for {@floor.code(tag.stray.belongs_in)}. Tap its right cage."
    </p>
    <Plan floor={@floor} strays={[tag.stray]}>
      view cage(route) {
        <button
          class="plain"
          aria-label="Send to {@floor.code(route)}"
          disabled={not desk.count.allows(:sent_on(tag.parcel, route))}
          on.click={
            desk.write(:sent_on(tag.parcel, route))
            on.close()
          }
        >
          <WireCage floor={@floor} route={route}/>
        </button>
      }
    </Plan>
  </Sheet>
}
