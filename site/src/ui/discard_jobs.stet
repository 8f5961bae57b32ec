// The two buttons that throw away all the waiting jobs, and the questions that they ask first.
import ../desk
import ./confirm

pub view ForgetJobs() {
  var is_asking = false

  // This view goes when no job is left. A task stops with it, and so takes its question away.
  task ask {
    run while @is_asking

    jobs = desk.jobs.size.with_noun("waiting job", "waiting jobs")
    _ = await confirm.ask(
      :forget_jobs(desk.jobs),
      "Forget these jobs?",
      "This throws away {jobs}, and goes back to the floor last marked done.{cages_lost()}",
      accept: "Yes, forget them",
      decline: "Keep the jobs",
      apology: "The jobs weren’t forgotten, because another tab changed them.",
    )

    @is_asking = false
  }

  <button on.click={@is_asking = true}>"Forget these jobs"</button>
}

pub view ClearFloor() {
  action ask() {
    skip if running

    cages = desk.planned_floor.size().with_noun("cage", "cages")
    changes = if desk.jobs.is_empty() {
      ""
    } else {
      ", with any new sign, name or bay that’s waiting"
    }

    _ = await confirm.ask(
      :clear_floor(desk.jobs),
      "Clear the floor?",
      "This takes {cages} off the plan{changes}.{cages_lost()}",
      accept: "Yes, clear it",
      decline: "Keep the floor",
      apology: "The floor wasn’t cleared, because another tab changed its jobs.",
    )
  }

  <button class="link" on.click={ask()}>"Clear the floor"</button>
}

// A cage that's only planned would have to be typed in again.
fn cages_lost() -> Text {
  planned = desk.planned_floor
  added = planned.walking_order().filter(it => not desk.daybook.next_floor.has(it))
  if added.is_empty() { return "" }
  codes = added.map(it => planned.code(it)).join(", ")
  " You’d lose {added.size.with_noun("new cage", "new cages")}: {codes}."
}
