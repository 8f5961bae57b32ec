import ../book { pages_kept }
import ../summary { Summary }
import ./confirm

// Ends the day, at the foot of its closing page.
pub view TurnPage(day: Summary, on.turn) {
  live not_closed = day.cages.size - day.closed()

  action ask() {
    skip if running

    caution = if @not_closed > 0 {
      "{@not_closed.with_noun("cage isn’t", "cages aren’t")} closed. "
    } else {
      ""
    }

    is_turned = await confirm.ask(
      :turn_page(day),
      "Turn the page?",
      "{caution}You’ll be able to read this page afterward, but not to change it.",
      accept: "Turn it",
      decline: "Not yet",
      apology: "The page wasn’t turned, because another tab changed it.",
    )

    if is_turned { await on.turn() }
  }

  <section class="part turn-page">
    <button class="primary" disabled={day.on_pile > 0} on.click={ask()}>"Turn the page"</button>
    <p class="aside">
      if day.on_pile > 0 {
        "First drop off the {day.on_pile.with_noun("parcel", "parcels")} on the carry pile."
      } else {
        "That ends the day. The book keeps its last {pages_kept} pages."
      }
    </p>
  </section>
}
