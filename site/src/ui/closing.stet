// The closing page: the day's figures, and what's behind its strays.
import icons { Icon }
import locale
import ../desk
import ../mix_ups { Cause, MixUp }
import ../summary { Summary }
import ./cage_ledger { CageLedger }
import ./findings { Findings }
import ./plan { Plan, WireCage }
import ./turn_page { TurnPage }

pub view Closing(on.turn, on.show_floor) {
  var pages_back = 0

  // Undo, or another tab, can take away the page that was being read.
  live shown = min(@pages_back, desk.pages.size - 1)

  if desk.pages.get(@shown) is some(day) {
    <nav aria-label="Days">
      <button
        class="ghost"
        aria-label="Earlier page"
        disabled={@shown == desk.pages.size - 1}
        on.click={@pages_back = @shown + 1}
      >
        <Icon name={icons.chevron_left}/>
      </button>
      <p class="date caps">{locale.date(day.date, :full)}</p>
      <button
        class="ghost"
        aria-label="Later page"
        disabled={@shown == 0}
        on.click={@pages_back = @shown - 1}
      >
        <Icon name={icons.chevron_right}/>
      </button>
    </nav>
    <Report
      day={day}
      earlier={desk.pages[@shown + 1..]}
      is_latest={@shown == 0}
      on.show_floor={on.show_floor()}
    />
    if @shown == 0 and desk.daybook.today is not none { <TurnPage day={day} on.turn={on.turn()}/> }
  } else {
    <section class="part">
      <h2>"The closing page"</h2>
      <p class="aside">
        "Once you’ve counted, this page sorts the strays by cause, and tells you whether to move a cage or rewrite its sign."
      </p>
      <button on.click={desk.open_sample()}>"See a sample"</button>
    </section>
  }
}

view Report(day: Summary, earlier: [Summary], is_latest: Bool, on.show_floor) {
  live ranked = mix_ups.gather(day.strays, day.floor)

  <section class="part overview">
    <Verdict day={day} ranked={@ranked}/>
    <Figures day={day}/>
    <Plan floor={day.floor} strays={day.strays} shows_causes={true}>
      view cage(route) { <WireCage floor={day.floor} route={route}/> }
    </Plan>
    if not day.strays.is_empty() { <Split day={day}/> }
  </section>
  for cause in Cause.all {
    of_cause = @ranked.filter(it => it.cause == cause)

    // That one of the two main causes is absent is a finding in itself.
    if cause is :neighbors | :look_alike or not of_cause.is_empty() {
      <Findings
        day={day}
        earlier={earlier}
        cause={cause}
        ranked={of_cause}
        is_latest={is_latest}
        on.show_floor={on.show_floor()}
      />
    }
  }
  <CageLedger day={day}/>
}

view Verdict(day: Summary, ranked: [MixUp]) {
  <div class="verdict">
    match ranked.first() {
      none => {
        <h2>"A clean sheet."</h2>
        <p>"No strays have been found."</p>
      }
      some(worst) if worst.strays == 1 => {
        <h2>"No pattern on this page."</h2>
        <p>"No two cages were confused more than once."</p>
      }
      some(worst) => {
        ties = ranked.count(it => it.strays == worst.strays) - 1
        <h2 class={worst.cause.name}>{worst.cause.advice}</h2>
        <p>
          "{worst.pair.name(day.floor)} were confused most, {worst.strays} times"
          if ties > 0 {
            ", level with {ties.with_noun("other pair", "other pairs")}."
          } else {
            "."
          }
        </p>
      }
    }
  </div>
}

view Figures(day: Summary) {
  <dl class="figures">
    <div><dt class="caps">"Parcels"</dt><dd>{day.parcels()}</dd></div>
    <div><dt class="caps">"Strays"</dt><dd>{day.strays.size}</dd></div>
    <div><dt class="caps">"On pile"</dt><dd>{day.on_pile}</dd></div>
    <div>
      <dt class="caps">"Closed"</dt><dd>{day.closed()}<small>"/{day.cages.size}"</small></dd>
    </div>
  </dl>
  if day.closed() == day.cages.size { <p class="stamp">"Clear for the vans"</p> }
}

// A bar that shares the strays out among their causes, and is the key to the arcs' colors.
view Split(day: Summary) {
  <div class="shares" aria-hidden="true">
    for cause in Cause.all if day.strays_from(cause) > 0 {
      <span class={cause.name} style.flex-grow={day.strays_from(cause)}></span>
    }
  </div>
  <ul class="legend">
    for cause in Cause.all {
      <li class={cause.name}><b>{day.strays_from(cause)}</b>" {cause.title}"</li>
    }
  </ul>
}
