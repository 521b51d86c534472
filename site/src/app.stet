import widgets/shortcuts
import widgets/toasts
import widgets/tooltips
import ./state/commands
import ./state/visit
import ./views/census { Census }
import ./views/forecast { Forecast }
import ./views/stage { Stage }
import ./views/words

view Page() {
  var listener = shortcuts.Listener()

  <div
    class="page"
    on.keydown={if @listener.press(event, commands.all) is some(command) { commands.run(command) }}
  >
    <Masthead/>
    <main>
      <Stage/>
      <aside>
        <Forecast/>
        <Census/>
      </aside>
    </main>
    <toasts.ToastList/>
    <tooltips.Tooltips/>
  </div>
}

view Masthead() {
  <header class="masthead">
    <h1>"One Star in the Pool"</h1>
    <p class="date">
      <strong>{words.season_and_year(visit.shown.tide)}</strong>
      <span>{words.tide_number(visit.shown.tide)}</span>
    </p>
  </header>
}
