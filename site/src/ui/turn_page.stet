import widgets/dialog
import widgets/toasts
import ../book { pages_kept }
import ../desk
import ../summary { Summary }

// Ends the day, at the foot of its closing page.
pub view TurnPage(day: Summary, on.turn) {
  live unclosed = day.cages.size - day.closed()

  action ask() {
    skip if running

    // Another tab may change the page, or begin a new day, while the question waits.
    asked_about = copy day
    warning = if @unclosed > 0 {
      "{@unclosed.with_noun("cage isn’t", "cages aren’t")} closed. "
    } else {
      ""
    }

    detail = "{warning}You’ll be able to read this page afterward, but not to change it."
    if await dialog.confirm("Turn the page?", detail, accept: "Turn it", decline: "Not yet") {
      if desk.turn_page(asked_about) {
        await on.turn()
      } else {
        toasts.show("The page wasn’t turned, because another tab changed it.", kind: :warning)
      }
    }
  }

  <section class="part turn-page">
    <button class="primary" disabled={day.on_pile > 0} on.click={ask()}>"Turn the page"</button>
    <p class="aside">
      if day.on_pile > 0 {
        "First drop off the {day.on_pile.with_noun("parcel", "parcels")} on the carry pile."
      } else {
        "That ends the day. The book keeps its last {pages_kept} pages."
      }
    </p>
  </section>
}
