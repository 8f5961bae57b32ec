// The mix-ups that have one cause, worst first.
import locale
import ../mix_ups { Cause, MixUp, Pair }
import ../summary { Summary }
import ../tally { Stray }
import ./strokes { Strokes }
import ./suggestion { Suggestion }

pub view Findings(
  day: Summary,
  earlier: [Summary],
  cause: Cause,
  ranked: [MixUp],
  is_latest: Bool,
  on.show_floor,
) {
  <section class="part findings {cause.name}" aria-label={cause.title}>
    <div class="heading">
      <h3>{cause.title}</h3>
      <p>
        if ranked.is_empty() { "None." } else { {cause.advice} }
      </p>
    </div>
    for mix_up in ranked key mix_up.pair {
      <Finding day={day} earlier={earlier} mix_up={mix_up}/>

      // One stray may be bad luck, and is no reason to rearrange the depot.
      if is_latest and mix_up.strays > 1 {
        <Suggestion day={day} mix_up={mix_up} on.show_floor={on.show_floor()}/>
      }
    }
  </section>
}

view Finding(day: Summary, earlier: [Summary], mix_up: MixUp) {
  live recent = summary.recent(earlier).reversed()

  <article class="finding">
    <h4><span>"{mix_up.pair.name(day.floor)} "</span><span>{mix_up.strays}</span></h4>
    <Strokes count={mix_up.strays} rows={mix_up.strays.ceil_div(strokes.room_in(1))}/>
    <p class="evidence">{evidence(day, mix_up.pair).join(" ")}</p>
    if not @recent.is_empty() {
      <ol class="history" aria-label="On earlier pages">
        for i, page in @recent key i {
          <li>
            "{locale.date(page.date, :month_and_day)} "
            match page.strays_between(mix_up.pair) {
              some(strays) => <b>{strays}</b>
              none => <b title="One of these routes wasn’t there">"–"</b>
            }
          </li>
        }
      </ol>
    }
  </article>
}

fn evidence(day: Summary, pair: Pair) -> List<Text> {
  var sentences = List<Text>()
  for (belongs_in, found_in) in [(pair.first, pair.second), (pair.second, pair.first)] {
    strays = day.strays.count(it => it == Stray { found_in, belongs_in })
    if strays > 0 {
      sentences.push(
        "{strays} for {day.floor.code(belongs_in)} went in {day.floor.code(found_in)}."
      )
    }
  }

  if day.floor.are_neighbors(pair.first, pair.second) { sentences.push("They stand side by side.") }
  if day.floor.likeness(pair.first, pair.second) is some(likeness) {
    sentences.push(likeness.reason)
  }

  sentences
}
