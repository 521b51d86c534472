# One Star in the Pool

A tide pool to look after. Mussels would take every inch of its rock, and one hungry sea star is
what keeps room for everyone else. You can't tell the star what to eat. You can only shift six stones.

- **Drag a stone,** or click it and then click where it goes. It keeps three patches damp, and two
  side by side make a nook where the star can rest. The star's route changes as you move.
- **Next low tide** lets the star eat one patch. Then the sea comes in, and brings newcomers.
- **Point at a patch** to learn why the star will or won't go there, and choose a species in the
  field guide to see what it needs. Try to have all twelve at once.
- **Without the star** shows the same rock under the same tides, had there never been a star.
- **The seasons,** below the pool, shows each gap and the succession of species that filled it.

*How it works* has the figures and the keys. The pool is saved in the browser.

    stet run --watch    # serves the page
    stet prove          # proves the claims
    stet test           # runs the tests, which need Chromium

It's written in Stet, whose pages are experimental. It has only been tried in Chromium.

## The rules that it keeps

### Proved

- **A patch has at most one attached owner,** since its type has room for no more. That owner can
  always bear the patch's height.
- **The star chooses the best meal that it can reach and return from.** Its trip goes from patch to
  touching patch, ends in the water or a nook, and takes no more moisture than it has. No such trip,
  by any route, leads to a richer meal, or to an equal one for less moisture. It only goes hungry if
  there's none. It clears that one patch and no other.
- **The star always rests in the water or a nook,** however the stones are shifted.
- **The species count is what's living:** each species that holds a patch, once, and the star.
- **A tide only changes a patch in the ways allowed.** A pioneer settles bare rock, a newcomer
  overgrows an owner that it's able to, or an owner dies. No tide takes a patch from the mussels,
  and shifting a stone changes no patch's owner.
- **No two stones share a place.**

### Only tested

- What those proofs take as given: which patches touch, which ones a stone shades, how much each
  dries the star, and how meals rank. Also that the search for routes ends.
- That newcomers do arrive, that owners age and die on time, and that sponges need shade.
- That mussels take all of a pool with no star, and that a keeper can meet every goal.
- The journal behind the panorama, which is compared with a plain reading of each tide's rock.
- All of the page: dragging, touch, the keys, Undo, saving, two tabs, and the figures and sentences
  that it shows. Tests read the canvases for the star, its meal, the mussels, the panorama's beads
  and its counts. The drawings of the other species have only been looked at.

## Where the brief was silent

- The best meal is old mussels, then grown ones, then young ones, then barnacles. A tie goes to the
  trip that takes less moisture, then to the shorter way out, then to the first patch along the rows.
- The star may return to any resting place, and not just the one that it left. Passing through one
  costs nothing, but gives no moisture back.
- The star counts as a species, so there are twelve. The pool with no star can have eleven.
- Stones lie in the cracks between patches, so they crush nothing. Any number can be shifted at one
  tide. If that opens the star's nook, it drops back into the water.
- Undo takes back stones, but never a tide. Time only passes when the player says so.
  A held key says so once, and so does a run of quick clicks or taps, however long.
- The panorama keeps the last ten years. A browser keeps one pool, which a new one replaces.
- The figures are made up for play. The species are those of the shore where Robert Paine worked.

## The code

| In site/src | What's there |
|-|-|
| rules/ | The pool as plain values, with the claims. Begin with pool.stet and star.stet. |
| art/ | The canvas drawings. There are no image files but the tab's icon. |
| state/ | The saved game and its playback, the stone in the hand, and what's picked out. |
| views/ | The markup and the sentences. |

The page uses Stet's look, icons, dialog, toasts, tooltips, shortcuts and extra/undo. It leaves
three parts that might have fitted. extra/zoomable pans on a drag, which here moves a stone.
extra/data_table suits rows to sort, and the field guide is twelve pictures in a fixed order.
widgets/tabs switches panels, and the two pools change parts of several, so they have a pair of buttons.
