@import "stet/look";

@palette { color: #0f7482; gray: warm }

:root {
  --radius: 10px;
  --font-heading: "Iowan Old Style", "Palatino Linotype", Palatino, Georgia, serif;
  --paper: light-dark(#f4efe4, #101a21);
  --sheet: light-dark(#fffcf5, #18252e);
  --rule: light-dark(#ded5c2, #2b3c47);
  --star: light-dark(#b9480f, #ffa04d);
  --water: light-dark(#1a97b3, #5ccbe3);

  /* The picture's width over its height, as in src/art/layout.stet. */
  --rock-shape: 1120 / 810;
}

body { background: var(--paper); }

h1, h2, h3 { font-family: var(--font-heading); letter-spacing: 0; }
dialog h2 { outline: none; }

/* The rules from here to the help are for every window. The layouts, at the end, add the rest. */

.page { margin: 0 auto; padding: 0 1rem 3rem; }

.masthead {
  display: flex;
  flex-wrap: wrap;
  align-items: center;
  gap: 0.25rem 1.25rem;
  min-height: 3.75rem;
}

.masthead h1 { margin: 0; font-size: 1.5rem; }
.masthead nav { display: flex; margin-inline-start: auto; }
.pool-name { margin: 0; color: var(--star); font: italic 1.15rem var(--font-heading); }
.page > .alert { margin-bottom: 1rem; }
.date { margin: 0; display: flex; gap: 0.6rem; }
.date span { color: var(--muted-foreground); }

/* A trouble takes the title's place, so that nothing moves, and stays in view as the page scrolls. */
.troubles { position: sticky; top: 0; z-index: 1; width: 13rem; height: 0; }
.troubles:has(.alert) + .masthead h1 { opacity: 0; }

.troubles .alert {
  position: relative;
  top: 0.6rem;
  margin: 0 0 0.2rem;
  padding: 0.2rem 0.5rem;
  border: 1px solid var(--destructive);
  font-size: 0.85rem;
  font-weight: 600;
  line-height: 1.15;
}

main { display: grid; grid-template-columns: minmax(0, 1fr); gap: 0.75rem; }

aside, .readings { display: flex; flex-direction: column; gap: 0.75rem; }
.readings { position: relative; flex: 1; }

.panel, .stage {
  background: var(--sheet);
  border: 1px solid var(--rule);
  border-radius: 14px;
}

.panel { padding: 0.8rem 1rem; }
.panel h2 { margin: 0; font-size: 1.1rem; }

/* The pool */

.stage {
  position: relative;
  display: grid;
  grid-template-columns: minmax(0, 1fr) auto;
  align-self: start;
  overflow: hidden;
  container-type: inline-size;
}

#pool, .controls, .changes { grid-column: 1 / -1; }

#pool {
  display: block;
  width: var(--rock-width, 100%);
  margin-inline: auto;
  aspect-ratio: var(--rock-shape);
  touch-action: none;
  outline-offset: -3px;
}

#pool.over-stone { cursor: grab; }
#pool.holding { cursor: grabbing; }

/* This strip keeps its shape as Skip ahead comes and goes. */
.strip {
  display: grid;
  grid-template-columns: 8rem 1fr;
  place-items: center start;
  height: 2.5rem;
  padding: 0.5rem 0.9rem 0;
  font-size: 0.85rem;
}

@media (pointer: coarse) {
  .strip { height: 3.25rem; }
}

.heights { display: grid; grid-template-columns: repeat(4, auto); gap: 0 1rem; margin: 0; padding: 0; }
.heights li { display: flex; align-items: center; gap: 0.35em; margin: 0; line-height: 1.2; white-space: nowrap; }
.heights i { width: 1.1em; height: 0.7em; border-radius: 1rem; box-shadow: 0 0 0 1px rgb(0 0 0 / 0.25); }

.twin-switch { position: absolute; top: 0.6rem; left: 50%; translate: -50%; font-size: 0.85rem; }

/* These share a row with the heights' key, or on a phone with the twin's switch, so that they take
   no height from the picture or the forecast. */
.arrangement { display: flex; gap: 0.4rem; padding: 0.5rem 0.9rem 0 0; }
.arrangement button { padding-block: 0; padding-inline: 0.6rem; font-size: 0.85rem; }

@container (width < 50rem) {
  .arrangement button { width: min-content; font-size: 0.8rem; line-height: 1.05; white-space: normal; }
}

@container (width < 43rem) {
  .strip { padding-inline-end: 0; }
  .heights { grid-template-columns: repeat(2, auto); column-gap: 0.6rem; }
}

.controls {
  display: flex;
  align-items: center;
  justify-content: end;
  gap: 0.5rem;
  min-height: 4.25rem;
  padding: 0.5rem 0.9rem;
}

.caption { flex: 1; margin: 0; font-size: 0.9rem; line-height: 1.3; }
.controls button { flex: none; }
.controls .uncovered { display: none; }
.tide { min-width: 9.2rem; }

.changes {
  min-height: 1.5rem;
  margin: -0.25rem 0 0;
  padding: 0 0.9rem 0.4rem;
  font-size: 0.85rem;
  font-weight: 600;
  line-height: 1.1rem;
}

/* The forecast keeps its height while its words change, so that nothing jumps. */

.forecast { min-height: 9.6rem; padding-bottom: 0.5rem; }
.plan { margin: 0.25rem 0 0.4rem; }
.cost { margin-bottom: 0.1rem; font-size: 0.85rem; }
.uncovered { color: var(--star); font-size: 0.85rem; font-weight: 600; line-height: 1.2; }
.drops { display: flex; gap: 0.4rem; margin: 0 0.1rem 0.2rem; }

.drops i {
  width: 0.8rem;
  height: 0.8rem;
  border: 1.5px solid var(--water);
  border-radius: 0 50% 50%;
  background: var(--water);
  rotate: 45deg;
  transition: background 0.2s, border-color 0.2s;
}

.drops .spent { border-color: var(--star); background: transparent; }

/* The field guide */

.census { display: flex; flex: 1; flex-direction: column; }
.census header { display: flex; align-items: baseline; justify-content: space-between; }
.census h2 b { color: var(--star); font-size: 2rem; line-height: 1; }
.census header p { margin: 0; font-size: 0.9rem; }

.census ul {
  display: grid;
  flex: 1;
  grid-template-columns: repeat(4, minmax(0, 1fr));
  align-content: space-evenly;
  gap: 0.1rem;
  margin: 0.25rem -0.4rem;
  padding: 0;
  list-style: none;
}

.census li { margin: 0; }

.entry {
  position: relative;
  display: flex;
  flex-direction: column;
  align-items: center;
  justify-content: start;
  gap: 0.15rem;
  width: 100%;
  height: 100%;
  padding: 0.25rem 0.1rem;
  border-radius: var(--radius);
  font-size: 0.75rem;
  line-height: 1.1;
  text-align: center;
  white-space: normal;
}

.entry canvas {
  width: var(--portrait-size, 3.4rem);
  height: var(--portrait-size, 3.4rem);
  border-radius: 50%;
  background: #cfc6b2;
  transition: 0.4s;
}

button.entry:hover { background: var(--paper); }
button.entry[aria-pressed="true"] { background: var(--paper); box-shadow: inset 0 0 0 2px var(--water); }
.entry.absent { color: var(--muted-foreground); }
.entry.absent canvas { filter: grayscale(1); opacity: 0.3; }

.tally {
  position: absolute;
  top: 0.15rem;
  left: calc(50% + 0.7rem);
  min-width: 1.25rem;
  padding: 0.2rem 0.25rem;
  border-radius: 1rem;
  background: var(--foreground);
  color: var(--sheet);
  font-weight: 600;
}

.lore { min-height: 4.6rem; margin: 0; font-size: 0.85rem; line-height: 1.35; }

/* The goals */

.notebook { min-height: 6.6rem; }
.notebook > header { display: flex; align-items: baseline; justify-content: space-between; }
.notebook > p { margin: 0.25rem 0 0; font-size: 0.9rem; }
.goals { display: grid; gap: 0.7rem; margin: 1rem 0; padding: 0; list-style: none; }
.goals li { display: flex; gap: 0.7rem; margin: 0; }
.goals svg { flex: none; width: 1.3rem; height: 1.3rem; color: var(--muted-foreground); }
.goals .met svg { color: var(--star); }
.goals p { margin: 0; font-size: 0.9rem; }

/* The news stays at the foot of the window, but never leaves the forecast and the field guide. So
   however the page is scrolled, it can't cover the pool, its buttons or the next hint. */
.news-room { position: absolute; inset: 0; display: flex; align-items: end; pointer-events: none; }

.news {
  position: sticky;
  bottom: 0.5rem;
  display: flex;
  flex: 1;
  align-items: center;
  justify-content: space-between;
  padding: 0.6rem 0.4rem 0.6rem 1rem;
  border-color: var(--star);
  box-shadow: 0 -2px 14px rgb(0 0 0 / 0.2);
  pointer-events: auto;
}

.news ul { margin: 0; padding: 0; font-size: 0.9rem; list-style: none; }
.news li { margin: 0; }

/* The panorama */

.seasons { grid-column: 1 / -1; min-width: 0; }
.seasons header, .seasons footer { display: flex; flex-wrap: wrap; align-items: center; gap: 0.4rem; }
.seasons hgroup { flex: 1 1 20rem; }
.seasons p { margin: 0; font-size: 0.9rem; }
.scroller { margin: 0.7rem 0; overflow-x: auto; border: 1px solid var(--rule); border-radius: var(--radius); }
.panorama { position: relative; min-width: 56rem; }
.panorama canvas { display: block; width: 100%; }
.season-names, .gaps { position: absolute; inset: 0; display: grid; grid-auto-columns: 1fr; grid-auto-flow: column; }

.season-names span {
  place-self: start;
  margin: 0.5rem;
  padding: 0.1rem 0.6rem;
  border-radius: 1rem;
  background: rgb(255 252 245 / 0.85);
  color: #1c2a33;
  font: 600 0.85rem var(--font-heading);
}

.gaps { inset: 10% 0 20%; }
.gap { width: 100%; min-width: 0; height: 100%; padding: 0; border-radius: 2rem; outline-offset: -2px; }
.gap:hover { background: rgb(255 255 255 / 0.14); }
.gap[aria-pressed="true"] { background: rgb(255 255 255 / 0.14); box-shadow: inset 0 0 0 2px #ffb13d; }
.seasons footer { align-items: start; column-gap: 2rem; }
.story { flex: 1 1 20rem; min-height: 2.7rem; }
.key { display: flex; gap: 1rem; }

.key span::before {
  content: "";
  display: inline-block;
  width: 1.1rem;
  margin-inline-end: 0.35rem;
  border-top: 3px solid #93a5c4;
  vertical-align: middle;
}

.key .with-star::before { border-color: #ffb13d; }

/* The help */

.help { width: min(38rem, 100vw - 2rem); max-width: none; }
.help h3 { margin: 1rem 0 0.2rem; }
.help p { margin: 0.4rem 0; }
.help > button { margin-top: 1rem; }

/* The layouts

   Every window gets just one of these four, so none overrides another.

     width:                        35rem      40rem      56rem      62rem
     over 34rem high      upright    | upright  | narrow   | wide     | wide
     up to 34rem high     upright    | sideways | sideways | sideways | wide

   A window that's just on an edge gets the layout to its left, except that 35rem is sideways.
   The rock fills the stage's width, unless its layout sets --rock-width. */

/* Wide: the panels are in a column beside the stage. */
@media (width > 62rem), (width > 56rem) and (height > 34rem) {
  /* The page is as wide as it can be while the whole stage fits in the window. */
  .page {
    /* The masthead, the heights' key, the tide's buttons, the species that changed, and a margin. */
    --above-and-below-rock: 12.75rem;

    /* The column of panels, the gap before it and the page's padding. */
    --beside-rock: 24rem;

    max-width: max(62rem, (100dvh - var(--above-and-below-rock)) * var(--rock-shape) + var(--beside-rock));
  }

  main { grid-template-columns: minmax(0, 1fr) 21rem; gap: 1rem; }

  /* The field guide's pictures grow with the stage beside them. */
  @media (height < 56rem) {
    .census { --portrait-size: 2.5rem; }
  }

  @media (height >= 60rem) {
    .census { --portrait-size: 4.2rem; }
  }

  /* When the stage is shorter than the column beside it, the goals move under the stage. */
  @media (width < 74rem), (height < 47rem) {
    main { grid-template-rows: auto 1fr; row-gap: 0.75rem; }
    aside { display: contents; }
    .readings { grid-area: 1 / 2 / 3; }
    .notebook { grid-area: 2 / 1; min-height: 0; }
  }
}

/* Narrow: the panels are under the stage, as the rules for every window have them. */
@media (40rem < width <= 56rem) and (height > 34rem) {
  /* A swipe on the rock doesn't scroll, so the rock mustn't fill a touch screen. */
  @media (pointer: coarse) {
    .stage { --rock-width: min(100%, 100svh); }
  }
}

/* Phones: what the upright and the sideways layouts share, and then each of them. */
@media (width <= 40rem), (width <= 62rem) and (height <= 34rem) {
  .page { padding-inline: 0.5rem; }
  .page > .alert { margin-bottom: 0.25rem; padding-block: 0.35rem; font-size: 0.85rem; }
  .masthead { gap: 0 0.7rem; padding: 0 0.25rem 0.25rem; }
  .masthead h1 { flex: 1 0 60%; font-size: 1.25rem; }
  .troubles { width: 11rem; }
  .troubles .alert { top: 0.25rem; font-size: 0.75rem; }
  .pool-name, .date { order: 1; font-size: 0.9rem; }
  .twin-switch { position: static; display: flex; margin: 0.25rem 0.5rem 0; translate: none; }
  .twin-switch button { padding-block: 0; line-height: 1.05; white-space: normal; }
  .arrangement { padding: 0.25rem 0.5rem 0 0; }
  .strip { grid-column: 1 / -1; grid-template-columns: 7.3rem 1fr; max-height: 3rem; padding: 0.25rem 0.5rem 0; }
  .heights { font-size: min(1em, 3.8cqi); }
  .controls { flex-wrap: wrap; row-gap: 0.2rem; padding: 0.2rem 0.5rem 0; anchor-name: --controls; }
  .changes { margin: 0; padding-inline: 0.5rem; }
  .controls .tide { flex: 1; min-width: 0; }

  /* The warning has a line to itself above the tide's buttons, and the caption is below them, so
     that neither moves them. */
  .forecast .uncovered { display: none; }
  .controls .uncovered { display: block; min-height: 1rem; }
  .caption { order: 1; min-height: 4rem; }
  .controls .uncovered, .caption { flex-basis: 100%; font-size: min(0.85rem, 4.25cqi); line-height: 1rem; }

  /* Toasts hang below the caption and scroll with it. At the foot of the window, they would cover
     whatever was scrolled there. */
  @supports (position-anchor: --controls) {
    .toasts {
      --toasts-inset: anchor(bottom) anchor(right) auto anchor(left);
      position-anchor: --controls;
      width: auto;
    }
  }

  .toast { margin: 0.2rem 0.25rem 0; padding-block: 0.25rem; font-size: 0.85rem; line-height: 1.2; }

  /* This is the stage of an upright phone that's 24rem wide, less the page's padding and its own
     border. A sideways phone may have as little room beside the rock. */
  @container (width <= 22.875rem) {
    /* The twin's switch and the stones' buttons have to fit in one row. */
    .twin-switch button, .arrangement button { padding-inline: 0.4rem; font-size: 0.8rem; }

    /* The tide's buttons have room for their words, but not for their icons too. */
    .controls button:not(.icon) { padding-inline: 0.5rem; white-space: normal; }
    .controls button:not(.icon) svg { display: none; }
  }

  /* Upright: the buttons and the caption are under the rock. */
  @media (width < 35rem), (height > 34rem) {
    /* On a touch screen the rock shrinks to keep the whole stage in view, but not below 19rem. */
    @media (pointer: coarse) {
      .stage {
        /* The masthead, the heights' key, both rows of buttons, the warning, the caption and the
           species that changed, with a line to spare. */
        --above-and-below-rock: 22rem;

        --rock-width: min(100%, max(19rem, (100svh - var(--above-and-below-rock)) * var(--rock-shape)));
      }
    }

    /* These leave room on the smallest phones for both the species that changed and the news. */
    @media (width <= 24rem) {
      .pool-name, .date { font-size: 0.82rem; }
      main { gap: 0.4rem; }
      .changes { padding-bottom: 0.2rem; line-height: 1rem; }
      .news { padding-block: 0.35rem; }
      .news li { line-height: 1.2; }
    }
  }

  /* Sideways: the rock lies in the stage's padding. The buttons and the caption are beside it, and
     are laid out as on an upright phone of that width. */
  @media (width >= 35rem) and (height <= 34rem) {
    /* The stage has all of the window but the masthead, a margin and any word of an unread save. */
    .page { --stage-height: calc(100svh - 3.25rem); }
    .page:has(> .alert) { --stage-height: calc(100svh - 5.5rem); }

    .masthead { flex-wrap: nowrap; min-height: 2.75rem; padding-block: 0; }
    .masthead h1 { flex: none; }
    .masthead nav { order: 2; }
    .masthead .wide-only { display: none; }
    .pool-name, .date { white-space: nowrap; }
    .pool-name { overflow: hidden; text-overflow: ellipsis; }

    .stage {
      /* The buttons and the caption get at least as much as on the smallest upright phone. */
      --beside-rock: 19rem;

      --rock-width: min(100% - var(--beside-rock), var(--stage-height) * var(--rock-shape));
      align-content: start;
      min-height: calc(var(--stage-height) + 2px);
      padding-left: var(--rock-width);
    }

    #pool { position: absolute; left: 0; grid-column: auto; }

    /* The widest of these have the compact panels of a short window in the wide layout. */
    @media (width > 56rem) {
      .census { --portrait-size: 2.5rem; }
      .notebook { min-height: 0; }
    }
  }
}
