// Where the lead sets out her cages.
import ../desk
import ../mix_ups { Pair }
import ./cage_form { CageForm, Subject }
import ./discard_jobs { ClearFloor }
import ./jobs { Jobs }
import ./plan { Plan, WireCage }
import ./sheet { AskWhile }

pub view FloorPage() {
  var editing: Subject? = none

  live floor = desk.planned_floor

  <section class="part floor-page">
    <h2>"The floor"</h2>
    <p class="aside">
      "Tap a cage to change it, or an empty bay to add one. Changes begin when you mark their jobs done"
      if desk.daybook.today is none { "." } else { " and turn the page." }
    </p>
    <p class="wall caps">"Back wall"</p>
    <Plan
      floor={@floor}
      strays={desk.recent_strays}
      shows_causes={true}
      shows_every_bay={true}
      on.add={@editing = :empty_bay(value)}
    >
      view cage(route) {
        <button
          class="plain"
          aria-label="Change {@floor.code(route)}"
          on.click={@editing = :cage(route)}
        >
          <WireCage floor={@floor} route={route}/>
        </button>
      }
    </Plan>
    <p class="doors caps">"Van doors"</p>
    if not desk.recent_strays.is_empty() {
      <p class="aside">
        "These are the last five pages’ strays. An arc keeps its color while its cages are "
        <span class="neighbors">"neighbors"</span>", "
        <span class="look_alike">"look-alikes"</span>
        " or "
        <span class="both">"both"</span>"."
      </p>
    }
    if not desk.jobs.is_empty() { <Jobs/> }
    <h3 class="caps">"Signs that look alike"</h3>
    <LookAlikes/>
    if @floor.size() > 0 {
      <p class="aside">
        "Setting out your own depot? "
        <ClearFloor/>
      </p>
    }
    if desk.sample_book is none {
      <p class="aside">
        "Showing someone round? "
        <button class="link" on.click={desk.open_sample()}>"Open the sample book"</button>
      </p>
    }
  </section>
  if @editing is some(subject) {
    is_gone = subject is :cage(route) and not @floor.has(route)
    <AskWhile applies={not is_gone} on.close={@editing = none}>
      <CageForm subject={subject} on.close={@editing = none}/>
    </AskWhile>
  }
}

view LookAlikes() {
  live floor = desk.planned_floor
  live pairs = @floor.routes().flat_map(first => {
    later = @floor.look_alikes(first, @floor.code(first)).filter(it => first.number() < it.number())
    later.map(second => Pair { first, second })
  })

  <ul class="look-alikes">
    for pair in @pairs key pair {
      likeness = @floor.likeness(pair.first, pair.second) else continue
      <li><b>"{pair.name(@floor)}. "</b>{likeness.reason}</li>
    }
    if @pairs.is_empty() { <li>"None. Every sign is distinct."</li> }
  </ul>
}
