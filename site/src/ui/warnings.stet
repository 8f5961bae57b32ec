import ../desk

// Warns when today's parcels wouldn't end up where the lead expects.
pub view Warnings(on.finish) {
  <div class="warnings">
    if desk.is_unsaved {
      <p role="alert">"This browser isn’t saving the book. Keep the page open."</p>
    }
    if desk.sample_book is not none {
      <p>
        "A sample. Nothing here is saved. "
        <button class="link" on.click={desk.close_sample()}>"Back to my book"</button>
      </p>
    } else {
      if desk.is_unreadable {
        <p role="alert">"The saved book couldn’t be read, so this is a new one."</p>
      }
      if desk.daybook.today is some(day) and day.date < desk.date_now {
        <p>
          "An earlier day’s page is still open. "
          <button class="link" on.click={on.finish()}>"Finish it"</button>
        </p>
      }
    }
  </div>
}
