import locale
import site
import viewport
import widgets/dialog
import widgets/tabs
import widgets/toasts
import ./book
import ./desk
import ./sample
import ./ui/carry_pile { CarryPile }
import ./ui/closing { Closing }
import ./ui/confirm { ConfirmDialog }
import ./ui/counter { Counter }
import ./ui/floor_page { FloorPage }
import ./ui/jobs
import ./ui/warnings { Warnings }

// A depot's signal can be poor, so the page keeps a copy of itself on the phone.
const config = site.Config { offline: site.Offline {} }

// Turning the page and throwing away the waiting jobs can't be undone, so they always wait for a
// yes. book.stet proves that no other method does either.
claim before desk.make_final_change(_) { dialog.confirm returned true }
claim never uses book.Book.turn_page except [desk.make_final_change, sample.week]
claim never uses book.Book.forget_jobs except [desk.make_final_change]
claim never uses book.Book.clear_floor except [desk.make_final_change]

// Only the list's own button marks jobs done.
claim never uses book.Book.mark_jobs_done except [jobs.Jobs]

table Leaf | title: Str {
  count    | "Count"
  carry    | "Carry"
  closing  | "Closing"
  floor    | "Floor"
}

view Page() {
  var chosen = Leaf.count
  var times_finished = 0

  // On a wide screen the book lies open, with the count always on its left page.
  live is_spread = viewport.width >= 900
  live leaves = Leaf.all.filter(it => not (@is_spread and it == :count))
  live leaf = if @leaves.has(@chosen) { @chosen } else { Leaf.closing }

  // The closing page may be open already, at an earlier day. A new key brings it back to today.
  fn finish() {
    @chosen = :closing
    @times_finished += 1
  }

  // On a phone the jobs may be below the fold, and the focus brings them into view.
  fn show_jobs() {
    @chosen = :floor
    Window.focus("jobs")
  }

  <div class="daybook" class.spread={@is_spread}>
    <header>
      <h1>"Stray Parcel Tally"</h1>
      <p class="aside">
        if desk.daybook.today is some(day) { {locale.date(day.date)} } else { "A fresh page" }
      </p>
      <Warnings on.finish={finish()}/>
    </header>
    <main>
      if @is_spread {
        <div class="leaf left-page"><Counter on.finish={finish()} on.show_jobs={show_jobs()}/></div>
      }
      <tabs.Panel id="leaves" class="leaf" key={(@leaf, @times_finished)}>
        match @leaf {
          :count => <Counter on.finish={finish()} on.show_jobs={show_jobs()}/>
          :carry => <CarryPile has_undo={not @is_spread}/>
          :closing => <Closing on.turn={@chosen = :count} on.show_floor={@chosen = :floor}/>
          :floor => <FloorPage/>
        }
      </tabs.Panel>
      <tabs.Tabs
        id="leaves"
        class="index"
        aria-label="Pages"
        items={@leaves}
        selected={@leaf}
        on.select={@chosen = value}
      >
        view label(item) {
          {item.title}
          if item == :carry and desk.count.on_pile() > 0 {
            " " <b class="pile-size">{desk.count.on_pile()}</b>
          }
        }
      </tabs.Tabs>
    </main>
    <ConfirmDialog/>
    <toasts.ToastList/>
  </div>
}
