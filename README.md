# One Star in the Pool

This page gives you a tide pool to look after. Mussels would take every inch of its rock, and one
hungry sea star is what keeps room for everyone else. You can't tell the star what to eat. You can
only shift six stones, which give it damp routes and places to rest. Try to have all sixteen species
at once. The species are those of the shore where Robert Paine worked, and the figures are made up.

## Running it

    stet run --watch    # serves the page at the address that it prints
    stet prove          # proves the claims
    stet test --scripts # runs the tests, which need Chromium

The page is written in Stet, whose pages are experimental. The graphics test,
test/graphics_restart.mjs, needs node. It starts a Chromium of its own with that browser's sandbox
off, and crashes its graphics process. Without `--scripts`, that test is left out.

## A first season

Everyone's first pool is Otter Hollow, which has six species. If you've played before, open the page
in a private window to get it again.

1. Find the bright green sea lettuce at the water's top right corner, and the clump of mussels just
   to its right. The star can't reach those mussels yet.
2. Two stones lie nearer the sea than the rest, at the top of the rock. Drag the left one to the
   bottom of that clump. The orange ring moves to the clump, and the forecast says, "It will eat old
   mussels on the middle shore, and rest in the water."
3. Drag the other one to the clump's top left, between it and the lettuce's top. A moon appears on
   the clump, which is now a nook, and the forecast ends, "and rest in a nook."
4. Press **Next season**, and watch six tides pass. Summer begins with 11 species, where there would
   be 8 without the star. The line under the buttons says, "Gained: acorn barnacles, red sponge, pink
   anemones, green anemone, shore crab and limpet. Lost: coralline weed."

From there, **Try this** suggests a goal, and **How it works** has the figures and the keys.

## What's proved and what's only tested

The heart of the game is proved for every pool: who may own a patch, which meal the star chooses,
the species count, when each animal comes and goes, and what moving the stones can change. Each
proved rule is marked **Proved** below. A rule without that mark is only tested.

The proofs are about the pool as plain values. They don't say when the page applies a rule, or what
it draws and writes. The compiler does check that every control passes tides through one function,
`commands.run`, and that all saving goes through another, `visit.save`.

The proofs also take some things as given: which patches touch, which ones a stone shades, what
makes a nook, how much each patch dries the star, and its moisture in each season. Those are tested
against plain models that share no code with the rules. So are the star's ties, the dashed line, the
reason that's given for a patch, both pools' animals over years, and each gap's whole story. The
tables of heights, lifespans, chances and who overgrows whom are only sampled.

The other tests play the page by mouse, finger and keys, in windows of many sizes. They read back
its words, measure where things lie, and tell each species on the canvases by its color. Touch is
emulated, a canvas that's never restored is acted out, and shapes have only been looked at. A pen is
only tested as plain values.

## The rules

### The rock and the count

- **Proved:** A patch has at most one attached owner, since its type has room for no more. That
  owner can always bear the patch's height.
- **Proved:** A high tide only changes a patch in these ways, unless the limpet grazes it. A pioneer
  may settle bare rock, or a newcomer may overgrow an owner that it's able to and that's no longer
  young. Otherwise the owner gets one tide older, up to 99, or dies if it has reached its lifespan.
  No high tide leaves a sponge out of the shade, takes a patch from the mussels or makes them a
  poorer meal.
- Newcomers do arrive, and mussels take all of a pool that has no star.
- **Without the star** shows the twin, which is the same rock under the same stones and tides, had
  there never been a star. It has its own animals, and the same luck even once the two differ.
- **Proved:** If the twin's rock and animals are the same as yours, a high tide keeps them so.
- **Proved:** The species count is what's living. It counts each species that holds a patch once,
  each kind of animal once, and the star, so there can be sixteen. The twin is counted in the same
  way, without the star, so it can have fifteen.

### The star

- **Proved:** The star chooses the best meal that it can reach and return from. Its trip goes from
  patch to touching patch, ends in the water or a nook, and takes no more moisture than it has. No
  such trip, by any route, leads to a richer meal, or to an equal one for less moisture. It only goes
  hungry if no meal is in reach, and the search for its routes always ends.
- The best meal is old mussels, then grown ones, then young ones, then barnacles. If equal meals take
  equal moisture, it chooses the shorter way out, and then the first patch along the rows.
- It may return to any resting place, and not just the one that it left. Passing through one costs
  nothing, but gives no moisture back.
- **Proved:** It makes the very trip that was forecast, by the same route, even when meals tie. It
  clears that one patch and no other.
- **Proved:** Its reach is just the patches that it could get to and return from. Every patch has a
  cost, which is that of its cheapest trip, and is out of reach just when that's more than the star has.
- **Proved:** It always rests in the water or a nook, however the stones are shifted.

### The stones

- Stones lie in the cracks between patches, so they crush nothing. You can shift any number of them
  at one low tide.
- A stone keeps three patches damp, and two side by side make a nook. At the rock's edge a stone has
  fewer patches. On the bottom row it has just one, so two there make no nook.
- If a move opens the star's nook, the star drops back into the water.
- **Proved:** A shift moves that one stone, and a refused one moves nothing. No two stones share a
  place. A stone that's shifted and put back changes nothing but, at most, where the star rests.
- **Undo** keeps the last fifty moves, until the tide comes in.
- **Proved:** Neither a shift nor Undo changes the tide or any patch's owner.

### Holding a stone

- You can drag a stone, or click or tap it and then where it goes, or use the keys. The forecast,
  the star's route, the dashed line and the remembered places' marks follow it as you move.
- **Proved:** The keys can choose any stone, since each has a patch where Enter picks it.
- A touch by a finger or a pen that never goes more than 10 pixels from where it began is a tap, at
  any size of picture. It does just what a steady tap there does.
- A tap on or beside a stone lifts it. The caption says that it's held and how to set it down or put
  it back, and tells of the animals. A second tap within 10 pixels of the first puts it back, even if
  another crack is nearer. So one tap never moves a stone that wasn't already in the hand.
- While a stone is in the hand, asking for a tide, a season, Undo, Remember stones or Return stones
  only puts that stone back.
- Turning a phone passes no time and changes nothing in the pool. A stone that's under a finger goes
  back.

### Remembering the stones

- **Remember stones**, or K, says that it has noted the arrangement. It isn't a move, so Undo neither
  takes it back nor loses a move. A small mark on your own rock shows each remembered place that no
  stone covers.
- **Proved:** Remembering notes where the six stones lie, in place of any earlier arrangement, and
  changes nothing else. It has no effect on what later tides bring to the pool. No shift, return,
  Undo or tide changes what's remembered, and a new pool has nothing remembered.
- **Return stones**, or R, is one move for Undo. Two stones that have traded places aren't in their
  own, so they can be returned, though no mark shows.
- **Proved:** Returning puts every stone in its own remembered place at once. It's refused just when
  nothing is remembered or every stone is there already. It changes nothing else but where the star
  rests, and that only if it has no nook there afterward.
- Both buttons look disabled and do nothing during a playback or while the twin is shown. Return
  stones is also disabled when it would be refused.

### The animals

Four animals live here besides the star. They own no patch, and a new pool has none.

- **Proved:** They come, move and go only at a high tide, with no luck involved. Each pool's animals
  follow its own rock, as that tide has changed it. No shift, Undo or meal of the star's changes
  them, and they don't sway its choice. So an uncovered crab is saved by putting a stone back.
- **Proved:** A shore crab lives in each crack that a stone, any stone, has covered at the last six
  high tides, while that stone shades a low-shore patch that mussels don't hold. The six tides count
  even while mussels do hold it.
- **Proved:** A sculpin arrives when at least ten of the pool's patches are free of mussels, and
  stays while at least eight are.
- **Proved:** A sea slug arrives when red sponge holds at least three patches, and stays while any
  lives. It's on a sponge, and keeps to its own while that lives.
- The pool has twelve patches, and the sculpin keeps to the deepest, whoever holds that. The slug
  comes to the first sponge along the rows, and if its own dies, moves to the first that's left.
- **Proved:** A limpet eats sea lettuce or nori that's no longer young, on the middle or high shore.
  It arrives on the first food along the rows. At each later high tide it walks to the nearest food
  within three steps, never entering the pool or crossing mussels, and ties go to the first along the
  rows. It grazes that one patch bare and stays there. It's lost when mussels take its patch, or at
  its sixth high tide running without a meal, and another can't arrive at that tide.

### Passing time

- **Proved:** Each tide that's passed is one turn for the star and then one high tide, and moves no
  stone.
- Time only passes when you press **Next low tide** or **Next season**, or their keys.
- Those two buttons, Remember stones and Return stones act once for a held key, or for a run of quick
  clicks or taps, however long. A tap on a tide's button within 0.4 seconds of one on Undo, Skip
  ahead, Remember stones or Return stones is part of such a run. None of the four acts on a press
  that began during a playback.
- The tides are then played back. In a season's time-lapse the sea is only drawn at the last tide.
  The limpet's walk is played while the sea is in, for the pool that's being shown.
- During a playback the tide's buttons and their keys do nothing, but the buttons keep the focus.
- **Skip ahead** cuts a playback short. It's well away from the tide's buttons, and asking to skip
  never passes time or gives them the focus. Escape skips too, and lets go of a chosen species or gap.
- A line under the buttons then names the species that your own pool gained and lost, even while the
  twin is shown. It isn't saved, so a reload clears it, as does a new pool or a tide in another tab.

### The picture and its words

- A dashed line goes round the star's reach. Pointing at a patch tells why the star will or won't go
  there, and choosing a species in the field guide tells what it needs.
- Each height has a solid rim of its own color, drawn over what lives there in both pools, so an edge
  shows which height lies on each side. A key below the picture names the colors. Where the dashed
  line runs along an edge, the rims show between its dashes.
- Animals are drawn over the stones and the star, and a crab is in front of its stone.
- A stone tells of its crab when it's pointed at or held, which is how a finger asks. The keys point
  at a stone by way of its patch.
- A warning counts the crabs and sponges that are left uncovered in your own pool. It isn't shown
  with the twin.
- When the browser's graphics restart, every picture is redrawn as soon as its canvas is restored,
  and the pool doesn't change. If one isn't restored within three seconds, the page says that it
  needs a reload, until it is.

### The seasons and the goals

- **The seasons**, below the pool, is a panorama of each gap and the species that filled it in turn.
  It keeps the last ten years, and never changes an earlier species count.
- **Proved:** Its latest species counts are true, for both pools.
- **Proved for one high tide:** Its journal loses no recent gap, makes none up, and changes no earlier
  line of a gap's story. An open gap gains a line just when someone has newly settled there or the
  limpet has grazed it. How long ago is recent, and when a gap stops being open, are only tested.
- Grazing opens no gap, and the limpet isn't one of a gap's four species.
- Where the panorama is too wide for its frame, it scrolls to the present tide and the one before
  when the page opens, when time passes and when Later returns to the present. The page never moves
  for that. One that's turned back stays put, even once its oldest tides are forgotten.
- A goal is earned just as its title says, and a keeper can meet every one. The goals for ten,
  thirteen and sixteen species count animals.
- **Proved:** The twin has no say in whether a goal is met, and one that's ticked off stays so. The
  sponge's goal is met just when one lives on your own rock, all eleven just when every attached
  species does, and all sixteen just when every kind of animal is there too.
- **Proved for one high tide:** It ticks off just the goals that are met, and what's remembered has no
  effect on the journal or the goals.
- The news of goals has a line for each, and never covers the next hint, the rock or the tide's
  buttons. It goes five seconds after its last goal, unless it's being pointed at.

A press of a tide's button strings meals and high tides together. That the rules which are proved
for one high tide hold across a whole press is only tested.

### On a phone

- Held sideways, from 667 by 375 to 932 by 430, the page opens with the whole rock in view, at least
  300 pixels wide, and the caption and the buttons beside it. A long name is cut short there.
- The warning is just above the tide's buttons, and not in the forecast. On those sideways phones,
  and upright ones from 320 by 568, it's in view with them and the rock, even while the stone is
  held. The caption is below the buttons, so neither moves them.
- Passing messages hang below the caption, newest first, and scroll with it. So they never cover the
  rock, the warning or the buttons.
- A swipe scrolls from anywhere but the rock, which never takes more than three quarters of a touch
  screen.

### Saving

- A browser keeps one pool, with its remembered stones, and a new pool replaces it.
- If a change can't be saved, the page says so in the title's place, and play goes on. Those words
  can't be dismissed, and go once a save works. That save has everything.
- A tab that has missed another's save only catches up, whatever it's asked to change, and says so.
  One that has unsaved changes doesn't (see Limits).
- Older saves open. One from before the animals has none, with every crack's six tides still to come.
  One from before stones could be remembered has nothing remembered.
- A save is checked each time that it's read. It's refused if an owner can't bear its height, if two
  stones share a place, on the rock or as remembered, or if the star is in the open.

## Limits

Saves and tabs have these limits.

- If another tab saves while this one has changes that it couldn't, this one neither catches up nor
  saves over that. It plays on, and says that it's unsaved, until a reload brings the other's pool.
- Any save in another tab clears this tab's Undo, even one that only remembers the stones.
- A browser that's killed may lose the last minute of play.
- A save's animals, journal, goals and date are taken on trust. One that's been edited by hand can
  show a wrong count, panorama or tally of goals, and a tide near 2^56 stops the panorama from drawing.
- A version from before stones could be remembered drops the arrangement from a save. One from before
  the animals drops them too, and can't read a save that has either of the last two goals.

The page has these.

- It has only been tried in Chromium, and not with a real pen or a screen reader.
- In a browser without CSS anchor positioning, a phone's passing messages stay at the foot of the
  window, where they can cover the buttons.
- On a sideways phone and the shortest upright ones, the news of goals is below the first screen. At
  320 by 568, only the newest passing message is in view.
- A finger that asks about a stone lifts it, so tapping a patch next moves the stone there.
- The page doesn't say when Undo forgets its oldest move.
- In a short window, the list of goals opens at its end.
- With large text, a phone's buttons overlap and the heights' key is cut off.
- With forced colors, the heights' key has no colors, and every drop of moisture looks spent.
- The shortcuts for letters don't work on a keyboard that types another alphabet, such as Russian.
- A long succession's beads are too thin to read, though its written story has them all.
- The page paints every frame even while nothing moves, which keeps a machine with no GPU busy.
- If a browser wipes a canvas without telling the page, it isn't redrawn and no reload is asked for.

## The code

| In site/src | What's there |
|-|-|
| rules/ | The pool as plain values, with the claims and their tests. Begin with game.stet, pool.stet, star.stet and animals.stet. |
| art/ | The canvas drawings, and graphics.stet, which notices when they're lost. There are no image files but the tab's icon. |
| state/ | The saved game and its playback, the pointer and the stone in the hand, and what's picked out. |
| views/ | The markup and the sentences. |
| tests/ | The page's tests, with a file for each subject. They share helpers.tests and colors.tests. |
| samples/ | Saves from two earlier versions, for the tests. |

The end of site/style.css has a map of the four layouts, and of which windows get each.

The page uses Stet's look, icons, dialog, toasts, tooltips, shortcuts and extra/undo. It leaves
four parts that might have fitted. extra/zoomable pans on a drag, which here moves a stone.
extra/gestures tells taps from drags by a slack of its own, and here that has to be 10 pixels.
extra/data_table suits rows to sort, and the field guide is sixteen pictures in a fixed order.
widgets/tabs switches panels, and the two pools change parts of several, so they have a pair of buttons.
The news of goals isn't a toast, since on a wide screen those are fixed to the window, and would cover
whatever is scrolled beneath them. Nor is the word of an unsaved pool, since a toast can be dismissed.
