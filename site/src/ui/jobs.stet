import ../desk

// What has to be done in the depot before a day can be counted on the planned floor.
pub view Jobs() {
  <section class="jobs" id="jobs" tabindex="-1" aria-label="Jobs waiting">
    <h3 class="caps">"Jobs waiting"</h3>
    <ul>
      for job in desk.jobs { <li>{job}</li> }
    </ul>
    <div class="row">
      <button class="primary" on.click={desk.mark_jobs_done()}>"Jobs done"</button>
      <button on.click={desk.forget_jobs()}>"Forget these jobs"</button>
    </div>
  </section>
}
