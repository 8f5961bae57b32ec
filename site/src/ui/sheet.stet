import icons { Icon }
import widgets/dialog

// An answer that takes a parcel out of a cage, or adds a stray, has to keep off the big button.
pub type Position =
  | centered
  | on_its_page  // It lines up with the page that asks.
  | raised       // It stands above the big button, so a tap there only closes it.

// A question that stands low on the screen, where a thumb can answer it. It rises from the bottom
// edge unless it's `raised`, and then it appears in place.
pub view Sheet(title: Str, position: Position = :centered, on.close, children: view()) {
  <dialog.Sheet
    side={:bottom}
    class="slip {position.name}"
    aria-label={title}
    on.close={on.close()}
  >
    <div class="top">
      <h2>{title}</h2>
      <button class="ghost" aria-label="Cancel" on.click={on.close()}>
        <Icon name={icons.x}/>
      </button>
    </div>
    children()
  </dialog.Sheet>
}

// Another tab can take away what a sheet asks about. This draws the sheet only while it `applies`,
// and then closes it, so that it doesn't come back by itself.
pub view AskWhile(applies: Bool, on.close, children: view()) {
  task close_if_gone {
    run while not applies

    on.close()
  }

  if applies { children() }
}
