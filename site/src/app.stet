import ./state/visit
import ./views/forecast { Forecast }
import ./views/stage { Stage }
import ./views/words

view Page() {
  <div class="page">
    <Masthead/>
    <main>
      <Stage/>
      <aside>
        <Forecast/>
      </aside>
    </main>
  </div>
}

view Masthead() {
  <header class="masthead">
    <h1>"One Star in the Pool"</h1>
    <p class="date">
      <strong>{words.season_and_year(visit.shown.tide)}</strong>
      <span>{words.tide_number(visit.shown.tide)}</span>
    </p>
  </header>
}
