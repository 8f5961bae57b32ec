import icons { Icon }
import widgets/dialog

// A question that rises from the bottom of the screen, where a thumb can answer it. One that
// `is_raised` stands clear of the big button, so a tap there only closes it.
pub view Sheet(title: Str, is_raised: Bool = false, on.close, children: view()) {
  <dialog.Sheet
    side={:bottom}
    class="slip"
    class.raised={is_raised}
    aria-label={title}
    on.close={on.close()}
  >
    <div class="top">
      <h2>{title}</h2>
      <button class="ghost" aria-label="Cancel" on.click={on.close()}>
        <Icon name={icons.x}/>
      </button>
    </div>
    children()
  </dialog.Sheet>
}
