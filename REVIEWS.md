# Reviews

## 2027-01-09, at 0ad048e

One bug, in scrolling on a phone. I found no wrong answer from the rules, and no panic.

### The bug: on a phone held sideways, the rock fills the screen and swiping won't scroll past it

- **Input.** Open the first pool on a touch screen of 844 by 390, or 667 by 375. Swipe up from low on
  the screen, away from any stone, to get to Next low tide.
- **Right answer.** Ordinary swipes bring the buttons and the forecast into view, or they're in view
  already. A player with no keyboard can't pass a tide without those buttons.
- **What it did.** Five swipes, spread across the screen, scrolled it by 0 pixels. At 844 by 390 the
  picture is 586 pixels high, and Next low tide is 726 down the page. A swipe from the title gained
  43 pixels. Once scrolled by 138, the screen has only the picture, with no button or word, and swipes
  on it do nothing in either direction. The way out is a swipe in the 17-pixel margin at the side,
  and nothing hints at that. At 667 by 375, a swipe that began on the stone at 39 moved it to 0, with
  Undo out of sight. The same swipes scroll the page on an upright phone.

### For the owner to decide

I saw each of these, and none breaks a stated rule.

- **A killed browser loses recent tides.** README.md names this. I passed 15 tides in 15 seconds and
  killed Chromium, and the pool reopened without all 15.
- **Remembering in one tab clears Undo in another.** README.md names this, though the ticket says
  that remembering loses no earlier move. Move a stone in one tab and press K in a second, and the
  first tab's Undo is disabled.
- **The version before this one drops the arrangement** from a save, as README.md says. That would
  matter after a rollback.
- **Undo keeps 50 moves,** which neither README.md nor the page says. After 55 moves at one low tide,
  the first five couldn't be taken back.
- **Two toasts hide the tide's buttons at 320 by 568.** Tap Remember stones twice, 0.6 seconds apart.
  Until a toast goes, Undo, Next season and Next low tide are covered.

### What I tried

All of it was in Chromium, in real time, with emulated touch.

- 490 tides in three pools, one of them for twelve years, among random drags, Remember, Return, Undo
  and reloads. A separate model agreed with every meal, trip's cost and species count. Every return
  and Undo was exact, and no tide lost a gap or changed a count of the last ten years.
- Held keys, keys behind each dialog, drags out of the window, a right click during a drag, and the
  buttons tapped with a stone in the hand. Double taps on a dialog's button that lies over a tide's
  button passed no time.
- Two tabs, with a move during the other's playback and a new pool while the other held a stone.
- Blocked storage, and saves that were cut short or broke a rule. The page said so each time. Saves
  edited by hand can show a wrong count or "12 of 10 done", as README.md says.
- Names with markup, emoji, Arabic, only spaces, or 24 wide letters.
- Slips planted in a scratch copy, to see what the claims permit. Every claim in rules/ was still
  proved when passing tides erased the journal's gaps and gave a goal for having remembered stones,
  the journal kept one year and only its latest count, a closed gap counted as open, and one stone
  made a nook on the high shore. The program has none of these slips. I didn't run the tests on them.
