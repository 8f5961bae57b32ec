import ../book { fewest_cages }
import ../desk
import ../wording { describe_job }
import ./discard_jobs { ForgetJobs }

// What has to be done in the depot before a day can be counted on the planned floor.
pub view Jobs() {
  live has_too_few = desk.planned_floor.size() < fewest_cages

  <section class="jobs" id="jobs" tabindex="-1" aria-label="Jobs waiting">
    <h3 class="caps">"Jobs waiting"</h3>
    <ul>
      for job in desk.jobs key job { <li>{describe_job(job)}</li> }
    </ul>
    if @has_too_few {
      <p class="too-few aside">"A floor needs at least two cages before its jobs can be done."</p>
    }
    <div class="row">
      <button class="primary" disabled={@has_too_few} on.click={desk.mark_jobs_done()}>
        "Jobs done"
      </button>
      <ForgetJobs/>
    </div>
  </section>
}
