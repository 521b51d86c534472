# Reviews

## 2027-01-09, at 0ad048e

One bug, in scrolling on a phone. I found no wrong answer from the rules, and no panic.

### The bug: on a phone held sideways, the rock fills the screen and swiping won't scroll past it

- **Input.** Open the first pool on a touch screen of 844 by 390, or 667 by 375. Swipe up from low on
  the screen, away from any stone, to get to Next low tide.
- **Right answer.** Ordinary swipes bring the buttons and the forecast into view, or they're in view
  already. A player with no keyboard can't pass a tide without those buttons.
- **What it did.** Five swipes, spread across the screen, scrolled it by 0 pixels. At 844 by 390 the
  picture is 586 pixels high, and Next low tide is 726 down the page. A swipe from the title gained
  43 pixels. Once scrolled by 138, the screen has only the picture, with no button or word, and swipes
  on it do nothing in either direction. The way out is a swipe in the 17-pixel margin at the side,
  and nothing hints at that. At 667 by 375, a swipe that began on the stone at 39 moved it to 0, with
  Undo out of sight. The same swipes scroll the page on an upright phone.

### For the owner to decide

I saw each of these, and none breaks a stated rule.

- **A killed browser loses recent tides.** README.md names this. I passed 15 tides in 15 seconds and
  killed Chromium, and the pool reopened without all 15.
- **Remembering in one tab clears Undo in another.** README.md names this, though the ticket says
  that remembering loses no earlier move. Move a stone in one tab and press K in a second, and the
  first tab's Undo is disabled.
- **The version before this one drops the arrangement** from a save, as README.md says. That would
  matter after a rollback.
- **Undo keeps 50 moves,** which neither README.md nor the page says. After 55 moves at one low tide,
  the first five couldn't be taken back.
- **Two toasts hide the tide's buttons at 320 by 568.** Tap Remember stones twice, 0.6 seconds apart.
  Until a toast goes, Undo, Next season and Next low tide are covered.

### What I tried

All of it was in Chromium, in real time, with emulated touch.

- 490 tides in three pools, one of them for twelve years, among random drags, Remember, Return, Undo
  and reloads. A separate model agreed with every meal, trip's cost and species count. Every return
  and Undo was exact, and no tide lost a gap or changed a count of the last ten years.
- Held keys, keys behind each dialog, drags out of the window, a right click during a drag, and the
  buttons tapped with a stone in the hand. Double taps on a dialog's button that lies over a tide's
  button passed no time.
- Two tabs, with a move during the other's playback and a new pool while the other held a stone.
- Blocked storage, and saves that were cut short or broke a rule. The page said so each time. Saves
  edited by hand can show a wrong count or "12 of 10 done", as README.md says.
- Names with markup, emoji, Arabic, only spaces, or 24 wide letters.
- Slips planted in a scratch copy, to see what the claims permit. Every claim in rules/ was still
  proved when passing tides erased the journal's gaps and gave a goal for having remembered stones,
  the journal kept one year and only its latest count, a closed gap counted as open, and one stone
  made a nook on the high shore. The program has none of these slips. I didn't run the tests on them.

## 2027-01-09, at ff1deb3

A second look at the same program, where the first didn't go. Two bugs, both in the page. I saw no
panic.

### Bug 1: a tap that wobbles by 6 pixels moves a stone, and costs a crab and two sponges

- **Input.** Open the first pool on a touch screen of 390 by 664. Move the stone on 4 to 48 and the
  one on 8 to 35, and pass nine tides. Tap the middle of patch 48, a sponge, to read about it, and let
  the finger slip 6 pixels upward before it lifts. Then tap Next low tide.
- **Right answer.** No stone changes its place, as when the finger doesn't slip. It's still a tap:
  Chromium sends a click for it, and README.md says that moving a stone takes a drag or two clicks.
  With a steady tap and the stone put back, the tide leaves two crabs and three sponges.
- **What it did.** The stone on 35 went to 36. The caption only told of the sponge and the crab on
  48, and the forecast's warning was 80 pixels below the screen. The tide left one crab and one
  sponge, under the words "No species changed", and Undo can't take that back. I tapped the six
  patches beside two of the first stones, slipping in four directions, and 10 of those 24 taps moved
  a stone. At 320 wide, 5 pixels is enough.

### Bug 2: once the browser's graphics restart, the rock and all that's attached to it are gone

- **Input.** Open the first pool, and restart Chromium's graphics process. I used DevTools'
  `Browser.crashGpuProcess`. A player would meet this after a driver's reset or a long sleep, but I
  couldn't try those.
- **Right answer.** The picture comes back, since the browser restores every canvas. At the least,
  the page says that it needs a reload. SPEC.md says that the count matches what's living in the pool.
- **What it did.** The stones, the star, the water and the dashed line floated on a blank sheet, with
  no rock, rim, mussel or weed. The guide still said 6 species and 90 patches of mussels, and all
  sixteen of its pictures were blank, as was the panorama. There was no message. Waiting, resizing,
  showing the twin and passing a tide brought back only the panorama. In an older pool, just two
  patches were drawn after the tide. A reload mends it, and the save is unharmed.

### For the owner to decide

I saw each of these, and none breaks a stated rule.

- **On a phone, the warning of uncovered crabs is out of sight when Next low tide is tapped.** At 320
  by 568 and 390 by 664, the rock and that button are on the first screen, and the warning isn't.
- **Asking by finger about a stone, and then about a patch, moves the stone there.** The first tap
  lifts it, and the caption doesn't say that it's held. I tapped a crab's stone, a far patch and
  Next low tide, and lost the crab and the sponges.
- **Once "Your changes couldn't be saved" is dismissed, it stays away.** With storage full, I
  dismissed it and passed two more seasons, and K said "Stones remembered." A reload lost all of it.
- **The list of goals opens at its end.** At 320 by 568, its title and the first six goals have
  scrolled off the top. At 390 by 664 and 1366 by 650, it's the title and three.
- **Large text makes the phone's buttons overlap.** At 360 wide with the browser's font at 24 pixels,
  Remember stones covers nearly half of Without the star, and the heights' key is cut off.
- **With forced colors,** as in Windows' high contrast, the heights' key has no colors, and every
  drop of moisture looks spent.
- **A long succession can't be read from its beads.** A gap that the limpet kept grazing had 20, and
  most were slivers. Its written story had them all.
- **The page stays busy while nothing moves.** Left alone with reduced motion, its main thread was
  busy 80% of the time. This machine has no GPU, so a real one should do better.

### What I tried

All of it was on the built page in Chromium, in real time. Touch and the pen were emulated.

- A hundred years in one pool, a season at a press, among random drags. The save stayed near 75 KB
  and the heap under 6 MB, and Earlier reached all 240 gaps that were kept. Then 30 new pools.
- Back to a cached page after another tab had passed a season, the Seasons link and Back, and a page
  that was frozen during a playback. Each showed the right tide, and Undo took back nothing stale.
- Storage that filled up during play and was then freed, and storage that another tab cleared. An
  unreadable save is kept aside when the new pool is saved.
- A second finger during a drag, a cancelled touch, and a pen's drag and double tap.
- Shortcuts with Caps Lock, Ctrl, Alt and Meta, and after the focused button was disabled. With a
  Russian layout, the N key does nothing.
- Ten window sizes from 320 to 1920 wide, the dialogs on a sideways phone, and dark mode.

I didn't repeat the first review's model of the rules, or try another browser or a screen reader.
