// The dialog in which the player trades their pool for a new one.
import unicode
import widgets/dialog
import ../state/commands
import ../state/visit

const names: List<Text> = [
  "Gull's Mirror", "The Teacup", "Selkie Basin", "Neap Garden", "The Kettle", "Heron's Ladle",
]

pub view Adoption(on.close) {
  var name = names[Random.below(names.size)]
  live trimmed: Text = unicode.trim(@name)

  fn adopt() {
    if @trimmed.is_empty() { return }
    commands.adopt(@trimmed)
    on.close()
  }

  <dialog.Dialog aria-label="Adopt a new pool" on.close={on.close()}>
    <form on.submit={adopt()}>
      // The focus starts here, since in the name's field a stray Enter would give up the pool.
      <h2 tabindex="-1" autofocus>"Adopt a new pool"</h2>
      <p>
        "Every pool has a shape of its own. You'll leave {visit.game.name} and its journal behind for good."
      </p>
      <label>"Its name" <input maxlength="24" value={edit @name}/></label>
      <footer>
        <button type="button" on.click={on.close()}>"Keep my pool"</button>
        <button class="primary" disabled={@trimmed.is_empty()}>"Adopt it"</button>
      </footer>
    </form>
  </dialog.Dialog>
}
