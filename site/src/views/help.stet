// The page's instructions.
import widgets/dialog
import widgets/shortcuts
import ../rules/animals { Animal }
import ../rules/pool { most_species }
import ../rules/season { Season }
import ../rules/species { Height }
import ../rules/stones { Ground }
import ../state/commands
import ./lore

pub view Help(on.close) {
  <dialog.Dialog class="help" aria-label="How it works" on.close={on.close()}>
    <h2 tabindex="-1" autofocus>"How it works"</h2>
    <p>
      "Mussels overgrow everything, and only the star can clear them. It eats one patch at each low tide. Others then take turns in the gap, until the mussels close it. The rock rises from the water in three ledges, and each suits different species. Each is rimmed in its own color, as the key under the picture shows."
    </p>
    <h3>"The star"</h3>
    <p>
      "It picks the best meal that it can reach and return from: old mussels, then grown ones, then young ones, then barnacles. Between equals, it takes what dries it least. The orange ring is its choice, and the dots are its route."
    </p>
    <p class="costs">
      "It has {Season.spring.moisture} drops of moisture in spring and autumn, {Season.summer.moisture} in summer and {Season.winter.moisture} in winter. "
      "Each patch that it crosses takes {Height.low.dryness} on the low shore, {Height.middle.dryness} on the middle shore and {Height.high.dryness} on the high shore, going out and again coming back."
    </p>
    <h3>"The stones"</h3>
    <p>
      "Shift as many as you like. A stone keeps three patches damp, and those take only {Ground.damp.dryness()} drop. Two side by side make a nook, marked with a moon. The star can rest there, and needn't go back to the water."
    </p>
    <p class="remembering">
      <strong>"Remember stones"</strong>
      " notes where all six lie, in place of any arrangement that it noted before. A small gray outline marks each of those places that no stone covers. "
      <strong>"Return stones"</strong>
      " puts each back in its own place, however many tides have passed, and is one move for Undo. Neither passes time, or brings back anything that a tide has taken."
    </p>
    <h3>"The animals"</h3>
    <div class="animals">
      <p>
        "They own no patch, and the star ignores them. They come, move and go only at a high tide, with no luck involved. Each kind counts once as a species, so there can be {most_species}."
      </p>
      for animal in Animal.all {
        <p><strong>"{animal.label}. "</strong>"{lore.needs(animal)}{lore.fine_print(animal)}"</p>
      }
    </div>
    <h3>"The keys"</h3>
    <p>"On the rock, the arrows look around, and Enter lifts the nearest stone or sets it down."</p>
    <shortcuts.Sheet commands={commands.all}/>
    <button class="primary" on.click={on.close()}>"Back to the pool"</button>
  </dialog.Dialog>
}
