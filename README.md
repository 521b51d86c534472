# One Star in the Pool

A tide pool to look after. Mussels would take every inch of its rock, and one hungry sea star is
what keeps room for everyone else. You can't tell the star what to eat. You can only shift six stones.

- **Drag a stone,** or click or tap it and then where it goes. It keeps three patches damp, and two
  side by side make a nook where the star can rest. The star's route changes as you move.
  **Undo** keeps the last fifty moves, until the tide comes in.
- **Next low tide** lets the star eat one patch. Then the sea comes in, and brings newcomers.
  **Skip ahead,** or Escape, cuts that playback short. A line under the buttons then names the
  species that were gained and lost.
- **Point at a patch** to learn why the star will or won't go there, and choose a species in the
  field guide to see what it needs. Try to have all sixteen at once.
- **Point at a stone** to learn of its crab. The page warns of crabs and sponges left uncovered.
- **Remember stones** notes where the six lie, and **Return stones** puts them all back there.
- **Without the star** shows the same rock under the same tides, had there never been a star.
- **The seasons,** below the pool, shows each gap and the succession of species that filled it.

*How it works* has the figures and the keys. The pool is saved in the browser. If a change can't be,
the page says so in the title's place, and play goes on. Those words can't be dismissed, and go once
a save works. That save has everything.

    stet run --watch    # serves the page
    stet prove          # proves the claims
    stet test --scripts # runs the tests, which need Chromium

It's written in Stet, whose pages are experimental. It has only been tried in Chromium.

## The animals

Four animals live here besides the star, which ignores them. They own no patch. They come, move and
go only at a high tide, once the rock has changed, and no luck is involved. A new pool has none, and
the twin has its own. Each kind counts once as a species, so there can be sixteen.

- **A shore crab** lives in each crack that a stone, any stone, has covered at the last six high
  tides, while that stone shades a low-shore patch that mussels don't hold. An uncovered crab stays
  until the sea comes in, so putting a stone back saves it.
- **A sculpin** arrives when at least ten of the pool's twelve patches are free of mussels, and stays
  while at least eight are.
- **A sea slug** arrives when red sponge holds at least three patches, and stays while any lives.
- **A limpet** eats sea lettuce or nori that's no longer young, on the middle or high shore. It
  arrives on the first food along the rows. At each later high tide it walks to the nearest food
  within three steps, never entering the pool or crossing mussels, and ties go to the first along the
  rows. It grazes that patch bare and stays there. It's lost when mussels take its patch, or at its
  sixth high tide running without a meal, and another can't arrive at that tide.
- **Grazing opens no gap,** but an open gap's story tells of it. The limpet isn't one of a gap's four
  species. The goals for ten, thirteen and sixteen species count animals, and that for eleven doesn't.
- **A pool that was saved before the animals came** opens with none, and with every crack's six tides
  still to come.

## Remembering the stones

- **Remember stones,** or K, notes where each of the six lies, and says that it has. A pool keeps one
  arrangement, which this replaces. It isn't a move, so Undo neither takes it back nor loses a move.
- **Return stones,** or R, puts each stone back in its own remembered place, however many tides have
  passed. For Undo that's one move. It's disabled when nothing is remembered, or when every stone is
  in its place already.
- **A small mark** on your own rock shows each remembered place that no stone covers.
- **Neither button** passes time, or changes a patch's owner, an animal, the journal or the goals.
  They do nothing during a playback or while the twin is shown. With a stone in the hand, either only
  puts that stone back.
- **The arrangement is saved with the pool.** A new pool has none, and nor has one that was saved
  before stones could be remembered.

## On a phone

- **A touch that never goes more than 10 pixels from where it began is a tap,** at any size of
  picture, and does just what a steady tap there does. A pen's touch is a tap in the same way.
- **A tap on or beside a stone lifts it.** The caption says that it's held, and how to set it down or
  put it back, and tells of the animals. A second tap within 10 pixels of the first puts it back,
  even if another crack is nearer. So one tap never moves a stone that wasn't already in the hand.
- **Held sideways,** from 667 by 375 to 932 by 430, the page opens with the whole rock in view, at
  least 300 pixels wide, and the caption and the buttons beside it. A long name is cut short there.
- **The warning of uncovered crabs and sponges is just above the tide's buttons,** and not in the
  forecast. On those sideways phones, and upright ones from 320 by 568, it's in view with them and the
  rock, even while the stone is held. The caption is below the buttons, so neither moves them.
- **Passing messages** hang below the caption, newest first, and scroll with it. So they never cover
  the rock, the warning or the buttons.
- **A swipe scrolls from anywhere but the rock,** which never takes more than three quarters of a
  touch screen.
- **Turning the phone** passes no time and changes nothing in the pool. A stone that's under a finger
  goes back.

## The rules that it keeps

### Proved

The star and the rock:

- **A patch has at most one attached owner,** since its type has room for no more. That owner can
  always bear the patch's height.
- **The star chooses the best meal that it can reach and return from.** Its trip goes from patch to
  touching patch, ends in the water or a nook, and takes no more moisture than it has. No such trip,
  by any route, leads to a richer meal, or to an equal one for less moisture. It only goes hungry if
  no meal is in reach. It clears that one patch and no other. The search for its routes always ends.
- **It makes the very trip that was forecast,** by the same route, even when meals tie.
- **Its reach is just the patches that it could get to and return from.** Every patch has a cost,
  which is that of its cheapest trip. A patch is out of reach just when that's more than the star has.
- **The star always rests in the water or a nook,** however the stones are shifted.
- **The species count is what's living:** each species that holds a patch, once, each kind of animal,
  once, and the star. So is the twin's, without the star.
- **Each tide that's passed is one turn for the star and then one high tide,** and moves no stone.
  If the twin's rock and animals are the same as yours, a high tide keeps them so.
- **A high tide only changes a patch in the ways allowed.** Unless the limpet grazes it, a pioneer may
  settle bare rock, or a newcomer may overgrow an owner that it's able to and that's no longer young.
  Otherwise the owner gets one tide older, up to 99, or dies if it has reached its lifespan or is a
  sponge out of the shade.
- **No high tide leaves a sponge in the open,** takes a patch from the mussels or makes them a poorer
  meal.

The animals:

- **Animals come, move and go only at a high tide.** Each pool's animals follow its own rock, as that
  tide has changed it. No shift, Undo or meal of the star's changes them, and they don't sway its choice.
- **A crab, the sculpin, the slug and the limpet are there just when their rules say.** The slug is on
  a sponge, and keeps to its own while that lives. The limpet's meal is the nearest food by any route
  that it may take, and the first along the rows among equals. Which sponge the slug goes to, and
  where the sculpin is shown, are only tested.
- **The limpet clears only its food,** on the one patch where it has just fed.

The stones:

- **A shift moves that one stone, and a refused one moves nothing.** No two stones share a place.
  A stone that's shifted and put back changes nothing but, at most, where the star rests.
- **Neither a shift nor Undo changes the tide or any patch's owner.**
- **Returning puts every stone just where it was remembered.** It's refused just when nothing is
  remembered or every stone is there already. It changes nothing else but where the star rests, and
  that only if its nook has gone.
- **Remembering notes where the stones lie, and changes nothing else.** It has no effect on what later
  tides bring to the pool. No shift, return, Undo or tide changes what's remembered, and a new pool
  has nothing remembered.
- **The keys can choose any stone,** however the stones lie: each has a patch where Enter picks it.

The journal, which the panorama shows, and the goals:

- **The journal's latest species counts are true,** for both pools. That it keeps the earlier ones
  unchanged is only tested.
- **A goal that's been ticked off stays so.**
- **The twin has no say in whether a goal is met.** The sponge's goal is met just when one lives on
  your own rock, all eleven just when every attached species does, and all sixteen just when every
  kind of animal is there too. What meets the other seven is only tested.

The next three rules are proved for a single high tide. Next low tide and Next season string meals and
high tides together, and that these three still hold across a whole press is only tested.

- **A high tide ticks off just the goals that are met.**
- **The journal loses no recent gap, makes none up, and changes no earlier line of a gap's story.** An
  open gap gains a line just when someone has newly settled there or the limpet has grazed it. That
  "recent" is ten years, and when a gap stops being open, are only tested.
- **What's remembered has no effect on the journal or the goals.**

All of these proofs are about the rules. They don't say when the page applies a rule, or what it
draws and writes. The compiler does check that every control passes tides through one function,
`commands.run`, and that all saving goes through another, `visit.save`.

### Checked as it runs

A save is refused if an owner can't bear its height, two stones share a place, on the rock or as
remembered, or the star is in the open. Its animals, journal, goals and date are taken on trust (see
Limits).

### Only tested

- What those proofs take as given: which patches touch, which ones a stone shades, what makes a nook,
  how much each patch dries the star, and its moisture in each season. They're compared with a plain
  model that shares none of their code.
- That the dashed line goes round the star's reach, how ties are broken, and the reason that's given
  for a patch. That model checks them, with stones moved, among nooks and in every season.
- The animals of both pools, over years of shifts and tides, against another plain model. It also
  checks which patches touch and which a stone shades, which their proofs take as given.
- That a pool saved before the animals came, or before stones could be remembered, opens as it was.
- The two buttons for the stones: that a return is one move for Undo and remembering is none, and
  what they do in a playback, with the twin or with a stone held. They're measured in ten windows.
- That the twin has the same luck once the star has made the two differ.
- That newcomers do arrive, that mussels take all of a pool with no star, and that a keeper can meet
  every goal. The tables of heights, lifespans, chances and who overgrows whom are the rules' own
  figures, and tests only sample them.
- What meets each goal, on both sides of its edge.
- That each gap's whole story is true. It's compared with a plain reading of each tide's rock.
- That time only passes when the player says so: a double click, a double tap or a held key passes
  it once. Waiting passes none, and nor does asking during a playback or with a stone held.
- That a tap that wobbles does what a steady one does, and that a second puts the stone back. They're
  drawn at random on five screens.
- What a phone has in view, upright or sideways, and how much of a touch screen is rock, at sizes that
  are drawn at random. That no passing message covers the warning or the buttons is measured on four
  phones as the page scrolls. Touch has only been emulated, and a pen hasn't been tried.
- That the page says so whenever the pool that it shows isn't the one that's saved, with changes made
  in a random order as the storage fills and empties.
- That a tab that has missed another's save catches up, and doesn't save over it.
- That asking to skip never passes time, early or late, by mouse, finger or key. The buttons' places
  are measured in six windows, from 320 to 1280 pixels wide.
- The rest of the page: dragging, touch, the keys, Undo, the playback, saving, two tabs, the
  panorama's scrolling, where the news lies, and the figures and sentences that it shows. Those
  include the animals' tallies, a stone's word on its crab, the warning, and the gains and losses.
- That every picture comes back as it was when the browser's graphics restart, with no change to the
  pool. test/graphics_restart.mjs crashes Chromium's graphics process for that. A canvas that's never
  restored has only been acted out.
- The canvases. Tests read back the star, the ring round its meal, the dashed line, the heights'
  rims, the remembered places' marks and the panorama's counts. They tell all eleven attached species
  apart by color, on the rock, in the panorama and in the field guide, and the four animals on the
  rock and in the guide. They follow the limpet's walk, and measure the dashed line against the
  palest rim. Shapes have only been looked at.

## Where the brief was silent

- The best meal is old mussels, then grown ones, then young ones, then barnacles. A tie goes to the
  trip that takes less moisture, then to the shorter way out, then to the first patch along the rows.
- The star may return to any resting place, and not just the one that it left. Passing through one
  costs nothing, but gives no moisture back.
- The star counts as a species, so the pool with no star can have fifteen.
- A crack's six tides count even while mussels hold its low shore. The sculpin keeps to the pool's
  deepest patch, whoever holds that. The slug comes to the first sponge along the rows, and if its
  own dies, moves to the first that's left.
- Animals are drawn over the stones and the star, and a crab in front of its stone. The limpet's walk
  is played back while the sea is in, for the pool that's being shown. In a season's time-lapse the
  sea is only drawn at the last tide.
- A stone tells of its crab when it's pointed at or held, which is how a finger asks. The keys point at
  it by way of its patch. The warning is of your own pool, and isn't shown with the twin.
- The species gained and lost are always your own pool's, even while the twin is shown. They aren't
  saved, so a reload clears them, as does a new pool or a tide in another tab.
- Stones lie in the cracks between patches, so they crush nothing. Any number can be shifted at one
  tide. If that opens the star's nook, it drops back into the water.
- A stone at the rock's edge has fewer patches to keep damp. On the bottom row it has just one, so
  two side by side there make no nook.
- Two stones that have traded places aren't in their own, so they can be returned, though no mark
  shows. All six return at once, so the star keeps a nook that's there both before and after.
- The marks follow a held stone, as the dashed line does, so lifting one shows the mark beneath it.
- Remember stones and Return stones act once for a double click, a double tap or a held key, and not
  at all for a press that began during a playback. Both look disabled then, and with the twin.
- Any save in another tab clears this tab's Undo, even one that only remembers the stones.
- Undo takes back stones, but never a tide. Time only passes when the player says so.
  A held key says so once, and so does a run of quick clicks or taps, however long. A tap on a tide's
  button within 0.4 seconds of one on Undo, Skip ahead, Remember stones or Return stones is part of
  such a run.
- Skip ahead is a button of its own, well away from those that pass time. During a playback they and
  their keys do nothing, and nor does a press on them that began then. They keep the focus, and
  skipping never gives it to them. Escape skips, and lets go of a chosen species or gap as well.
- While a stone is in the hand, asking for a tide, a season or Undo only puts that stone back.
- A tab that has missed another's save only catches up, whatever it's asked to change, and says so.
  One that has unsaved changes doesn't (see Limits).
- A goal is earned just as its title says, and only by your own pool. The news of it has a line for
  each goal, and never covers the next hint, the rock or the tide's buttons. It goes five seconds
  after its last goal, unless it's being pointed at.
- Each height has a solid rim of its own color, drawn over what lives there in both pools, so an edge
  shows which height lies on each side. A key below the picture names the colors. Where the dashed
  line runs along an edge, the rims show between its dashes.
- Where the panorama is too wide for its frame, it scrolls to the present tide and the one before
  when the page opens, when time passes and when Later returns to the present. The page never moves
  for that. One that's turned back stays put, even once its oldest tides are forgotten.
- The panorama keeps the last ten years. A browser keeps one pool, which a new one replaces.
- The figures are made up for play. The species are those of the shore where Robert Paine worked.

## Limits

- A save that's been edited by hand can have impossible animals, journal, goals or date, and isn't
  refused for that. It shows a wrong count, panorama or tally of goals, and a tide near 2^56 stops the
  panorama from drawing.
- A version from before the animals drops them from a save, and can't read one that has either of
  the last two goals.
- A version from before stones could be remembered drops the arrangement from a save.
- In a browser without CSS anchor positioning, a phone's passing messages stay at the foot of the
  window, where they can cover the buttons.
- If another tab saves while this one has changes that it couldn't, this one neither catches up nor
  saves over that. It plays on, and says that it's unsaved, until a reload brings the other's pool.
- When the browser's graphics restart, every picture is redrawn as soon as the browser restores its
  canvas. If one isn't restored within three seconds, the page says that it needs a reload, until it
  is. A browser that wipes a canvas without telling the page gets neither.
- A browser that's killed may lose the last minute of play.

## The code

| In site/src | What's there |
|-|-|
| rules/ | The pool as plain values, with the claims. Begin with game.stet, pool.stet, star.stet and animals.stet. |
| art/ | The canvas drawings, and graphics.stet, which notices when they're lost. There are no image files but the tab's icon. |
| state/ | The saved game and its playback, the stone in the hand, and what's picked out. |
| views/ | The markup and the sentences. |
| samples/ | Saves from two earlier versions, for the tests. |

The page uses Stet's look, icons, dialog, toasts, tooltips, shortcuts and extra/undo. It leaves
four parts that might have fitted. extra/zoomable pans on a drag, which here moves a stone.
extra/gestures tells taps from drags by a slack of its own, and here that has to be 10 pixels.
extra/data_table suits rows to sort, and the field guide is sixteen pictures in a fixed order.
widgets/tabs switches panels, and the two pools change parts of several, so they have a pair of buttons.
The news of goals isn't a toast, since on a wide screen those are fixed to the window, and would cover
whatever is scrolled beneath them. Nor is the word of an unsaved pool, since a toast can be dismissed.
