import ../desk

// Warns that the page in view isn't the one that today's parcels should go on.
pub view Banner(on.finish) {
  if desk.specimen is not none {
    <p class="banner">
      "A sample. Nothing here is saved. "
      <button class="link" on.click={desk.close_sample()}>"Back to my book"</button>
    </p>
  } else if desk.daybook.today is some(day) and day.date < desk.date_now {
    <p class="banner">
      "An earlier day’s page is still open. "
      <button class="link" on.click={on.finish()}>"Finish it"</button>
    </p>
  }
}
