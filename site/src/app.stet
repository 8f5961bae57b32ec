import locale
import widgets/dialog
import widgets/tabs
import ./desk
import ./ui/banner { Banner }
import ./ui/carry_pile { CarryPile }
import ./ui/closing { Closing }
import ./ui/counter { Counter }
import ./ui/floor_page { FloorPage }

// Turning the page can't be undone, so it's always asked about first.
claim before desk.turn_page() { dialog.confirm returned true }

table Leaf | title: Str {
  count    | "Count"
  carry    | "Carry"
  closing  | "Closing"
  floor    | "Floor"
}

view Page() {
  var leaf = Leaf.count

  <div class="daybook">
    <header>
      <h1>"Stray Parcel Tally"</h1>
      <p class="aside">
        if desk.daybook.today is some(day) { {locale.date(day.date)} } else { "A fresh page" }
      </p>
    </header>
    <Banner on.finish={@leaf = :closing}/>
    <main>
      <tabs.Panel id="leaves" class="leaf" key={@leaf}>
        match @leaf {
          :count => <Counter on.finish={@leaf = :closing}/>
          :carry => <CarryPile/>
          :closing => <Closing on.turn={@leaf = :count}/>
          :floor => <FloorPage/>
        }
      </tabs.Panel>
      <tabs.Tabs
        id="leaves"
        class="index"
        aria-label="Pages"
        items={Leaf.all}
        selected={@leaf}
        on.select={@leaf = value}
      >
        view label(item) {
          {item.title}
          if item == :carry and desk.count.on_pile() > 0 {
            " " <b class="pile-size">{desk.count.on_pile()}</b>
          }
        }
      </tabs.Tabs>
    </main>
    <dialog.ConfirmDialog/>
  </div>
}
