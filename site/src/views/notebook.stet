// The keeper's goals: news of those just met, the next one beside the pool, and all in a dialog.
import icons { Icon }
import widgets/dialog
import ../rules/goals { Goal }
import ../state/visit

live met = visit.shown_game.goals

// The goals that have just been met. It's like a toast, but keeps to the panels that it's drawn in.
pub view News() {
  var fresh: List<Goal> = []

  task announce {
    var known = copy @met
    loop {
      await until @met != known
      @fresh = @met.filter(goal => @fresh.has(goal) or not known.has(goal))
      known = @met
    }
  }

  <div class="news-room" role="status">
    if not @fresh.is_empty() { <NewsCard goals={@fresh} on.close={@fresh = []}/> }
  </div>
}

view NewsCard(goals: List<Goal>, on.close) {
  var is_pointed_at = false

  task fade {
    run while not @is_pointed_at
    restart on goals

    await sleep(5s)
    await on.close()
  }

  <div
    class="panel news"
    on.pointerenter={@is_pointed_at = true}
    on.pointerleave={@is_pointed_at = false}
  >
    <ul>
      for goal in goals { <li>"Done: {goal.title}."</li> }
    </ul>
    <button class="ghost icon small" aria-label="Dismiss" on.click={on.close()}>
      <Icon name={icons.x}/>
    </button>
  </div>
}

pub view Notebook() {
  var is_open = false

  <section class="panel notebook">
    <header>
      <h2>"Try this"</h2>
      <button class="link" on.click={@is_open = true}>"{@met.size} of {Goal.all.size} done"</button>
    </header>
    if Goal.all.first_where(goal => not @met.has(goal)) is some(goal) {
      <p><strong>"{goal.title}. "</strong>{goal.hint}</p>
    } else {
      <p>
        <strong>"You've done it all. "</strong>
        "One star, and room for everyone. How long can you keep it so?"
      </p>
    }
    if @is_open { <AllGoals on.close={@is_open = false}/> }
  </section>
}

view AllGoals(on.close) {
  <dialog.Dialog aria-label="Things to try" on.close={on.close()}>
    <h2>"Things to try"</h2>
    <ul class="goals">
      for goal in Goal.all {
        <li class.met={@met.has(goal)}>
          <Icon name={if @met.has(goal) { icons.circle_check } else { icons.circle_dashed }}/>
          <div>
            <strong>{goal.title}</strong>
            if @met.has(goal) { <span class="sr-only">", done"</span> }
            <p class="muted">{goal.hint}</p>
          </div>
        </li>
      }
    </ul>
    <button on.click={on.close()}>"Close"</button>
  </dialog.Dialog>
}
