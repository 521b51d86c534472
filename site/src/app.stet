import icons { Icon }
import widgets/shortcuts
import widgets/toasts
import widgets/tooltips
import ./art/graphics
import ./rules/game { Game }
import ./state/commands
import ./state/visit
import ./views/adoption { Adoption }
import ./views/census { Census }
import ./views/forecast { Forecast }
import ./views/help { Help }
import ./views/notebook { News, Notebook }
import ./views/seasons { Seasons }
import ./views/stage { Stage }
import ./views/words

// Every control that passes tides goes through the one place that turns repeats away.
claim never uses Game.pass_tides except [commands.run]

// Nor can a control pass half a tide. The playback only repeats one, on a copy.
claim never uses Game.forage except [commands.run, visit.play_back]
claim never uses Game.flood except [commands.run, visit.play_back]

// Nothing is saved except by the one function that first checks that this tab is up to date.
claim never uses Storage.set except [visit.save]

view Page() {
  var listener = shortcuts.Listener()

  <div
    class="page"
    on.keydown={
      if @listener.press(event, commands.all) is some(command) {
        commands.run(command, event.repeat)
      }
    }
  >
    <Troubles/>
    <Masthead/>
    if visit.is_save_unreadable {
      <p class="alert warning" role="alert">
        "Your saved pool couldn't be read, so here is a new one."
      </p>
    }
    <main>
      <Stage/>
      <aside>
        <div class="readings">
          <Forecast/>
          <Census/>
          <News/>
        </div>
        <Notebook/>
      </aside>
      <Seasons key={visit.shown.seed}/>
    </main>
    <toasts.ToastList/>
    <tooltips.Tooltips/>
  </div>
}

// These can't be dismissed. Each stays for as long as it's true.
view Troubles() {
  <div class="troubles">
    if visit.is_unsaved {
      <p class="alert danger" role="alert">"Your changes couldn't be saved on this device."</p>
    }
    if graphics.needs_reload {
      <p class="alert danger" role="alert">"A picture can't be drawn. The page needs a reload."</p>
    }
  </div>
}

view Masthead() {
  var is_adopting = false
  var is_helping = false

  <header class="masthead">
    <h1>"One Star in the Pool"</h1>
    <p class="pool-name">{visit.game.name}</p>
    <p class="date">
      <strong>{words.season_and_year(visit.shown.tide)}</strong>
      <span>{words.tide_number(visit.shown.tide)}</span>
    </p>
    <nav aria-label="More">
      <a class="button ghost wide-only" href="#seasons"><Icon name={icons.sun_snow}/>"Seasons"</a>
      <button class="ghost" aria-label="How it works" on.click={@is_helping = true}>
        <Icon name={icons.book_open}/>
        <span class="wide-only">"How it works"</span>
      </button>
      <button class="ghost" aria-label="New pool" on.click={@is_adopting = true}>
        <Icon name={icons.shell}/>
        <span class="wide-only">"New pool"</span>
      </button>
    </nav>
    if @is_helping { <Help on.close={@is_helping = false}/> }
    if @is_adopting { <Adoption on.close={@is_adopting = false}/> }
  </header>
}
