// The keeper's goals: the next one beside the pool, and all of them in a dialog.
import icons { Icon }
import widgets/dialog
import widgets/toasts
import ../rules/goals { Goal }
import ../state/visit

live met = visit.shown_game.goals

task announce_goals {
  var known = copy @met
  loop {
    await until @met != known
    fresh = @met.filter(goal => not known.has(goal)).map(goal => goal.title)
    if not fresh.is_empty() { toasts.show("Done: {fresh.join(". ")}.", kind: :success) }
    known = @met
  }
}

pub view Notebook() {
  var is_open = false

  <section class="panel notebook">
    <header>
      <h2>"Try this"</h2>
      <button class="link" on.click={@is_open = true}>"{@met.size} of {Goal.all.size} done"</button>
    </header>
    if Goal.all.first_where(goal => not @met.has(goal)) is some(goal) {
      <p><strong>"{goal.title}. "</strong>{goal.hint}</p>
    } else {
      <p>
        <strong>"You've done it all. "</strong>
        "One star, and room for everyone. How long can you keep it so?"
      </p>
    }
    if @is_open { <AllGoals on.close={@is_open = false}/> }
  </section>
}

view AllGoals(on.close) {
  <dialog.Dialog aria-label="Things to try" on.close={on.close()}>
    <h2>"Things to try"</h2>
    <ul class="goals">
      for goal in Goal.all {
        <li class.met={@met.has(goal)}>
          <Icon name={if @met.has(goal) { icons.circle_check } else { icons.circle_dashed }}/>
          <div>
            <strong>{goal.title}</strong>
            if @met.has(goal) { <span class="sr-only">", done"</span> }
            <p class="muted">{goal.hint}</p>
          </div>
        </li>
      }
    </ul>
    <button on.click={on.close()}>"Close"</button>
  </dialog.Dialog>
}
