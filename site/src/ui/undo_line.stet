import icons { Icon }
import ../desk
import ../wording { describe_entry }

// The last entry, beside the button that takes it back.
pub view UndoLine() {
  <div class="undo-line">
    <p role="status">
      if desk.undone is some((entry, made_on)) {
        <span class="undone">
          <span class="sr-only">"Undone: "</span>
          <del>{describe_entry(entry, desk.count, made_on)}</del>
        </span>
      }
      if desk.entries.last() is some(entry) {
        <span class="last">
          <span class="caps">"No. {desk.entries.size} "</span>
          {describe_entry(entry, desk.count, desk.todays_floor)}
        </span>
      } else {
        <span class="last aside">
          "No entries yet. "
          if desk.pages.is_empty() {
            <button class="link" on.click={desk.open_sample()}>"Try a sample"</button>
          }
        </span>
      }
    </p>
    <button disabled={desk.entries.is_empty()} on.click={desk.undo()}>
      <Icon name={icons.undo_2}/>"Undo"
    </button>
  </div>
}
