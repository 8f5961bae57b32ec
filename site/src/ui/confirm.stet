// The question that's asked before a change that Undo can't take back.
import widgets/dialog
import widgets/toasts
import ../desk { FinalChange }

// Makes the change if the lead says yes, and returns whether it was made. Another tab can change
// the book while the question waits. The change is then refused, and she's shown the `apology`.
pub fn ask(
  take agreed: FinalChange,
  title: Str,
  detail: Str,
  accept: Str,
  decline: Str,
  apology: Str,
) -> Bool {
  // Turning the page throws nothing away, so its Yes isn't red.
  is_destructive = agreed is not :turn_page(_)
  if not await dialog.confirm(title, detail, accept, decline, is_destructive) { return false }
  is_made = desk.make_final_change(agreed)
  if not is_made { toasts.show(apology, kind: :warning) }
  is_made
}

// Where `ask` shows its question. The page draws this once.
pub view ConfirmDialog() { <div class="confirm"><dialog.ConfirmDialog/></div> }
