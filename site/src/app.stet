import locale
import ./desk
import ./ui/counter { Counter }

view Page() {
  <div class="daybook">
    <header>
      <h1>"Stray Parcel Tally"</h1>
      <p class="aside">
        if desk.daybook.today is some(day) { {locale.date(day.date)} } else { "A fresh page" }
      </p>
    </header>
    <main><Counter/></main>
  </div>
}
