@import "stet/look";

@palette { color: #e2ae4c; gray: warm }

/* This sheet has three sections: how each part looks, how the parts shrink in a small window, and
   the layouts, which say where they go. */

/* ## The parts */

:root {
  --font-heading: "Iowan Old Style", Palatino, Georgia, serif;
  --radius: 10px;
  --mark: #7fd8ff;
  --small-control: 2.1rem; /* The side of a button where room is short, which still fits a finger. */
}

html, body { height: 100%; overflow: hidden; }

main {
  display: grid;
  grid-template: auto minmax(0, 1fr) auto / minmax(0, 1fr);
  height: 100dvh;
  background: #1b1512;
}

/* The liquids have the same colors here as in scene/palette.stet. */
.liquid-water { --liquid: #a4e0f4; --motif: #2a6a84; }
.liquid-red { --liquid: #e02840; }
.liquid-orange { --liquid: #f87c1c; }
.liquid-yellow { --liquid: #f8d22c; --motif: #8f7714; }
.liquid-green { --liquid: #2cb45c; }
.liquid-blue { --liquid: #2c6ce8; }
.liquid-violet { --liquid: #9c48dc; }

.swatch, .valve-name { display: inline-grid; place-items: center; flex: none; border-radius: 50%; }
.swatch { width: 1.6em; height: 1.6em; color: var(--motif, #fff4e4); background: var(--liquid); }
.swatch svg { width: 0.75em; height: 0.75em; fill: currentColor; }
.valve-name { width: 1.5em; height: 1.5em; font-weight: 700; line-height: 1; color: #2a1c08; background: #f4dca0; }

.masthead { display: flex; align-items: center; gap: 0.5rem 1.5rem; padding: 0.6rem 1.25rem; }
.masthead hgroup { flex: 1; min-width: 0; }
.masthead h1 { margin: 0; font-size: 1.4rem; color: #f4dca0; }
.masthead p { margin: 0; font-size: 0.9rem; line-height: 1.35; }
.tools { --gap: 0.25rem; flex-wrap: nowrap; }
.foreman { flex: none; align-content: center; min-height: var(--small-control); margin-inline: 0.5rem; }

.stage { position: relative; overflow: hidden; border-block: 1px solid #4a3820; }
.stage canvas { position: absolute; inset: 0; width: 100%; height: 100%; touch-action: none; }
.stage canvas:focus-visible { outline-offset: -2px; }
.stage canvas.can-tap { cursor: pointer; }
.stage canvas.has-wrench { cursor: crosshair; }
.notice { position: absolute; inset: 40% 1rem auto; text-align: center; }

.look-ahead { position: absolute; inset: 0; pointer-events: none; }
.look-ahead:has(p) { box-shadow: inset 0 0 0 3px var(--mark), inset 0 0 2.5rem #7fd8ff50; }
.look-ahead p { position: absolute; inset: auto auto 0 0; display: flex; gap: 0 0.7em; margin: 0; padding: 0.2em 0.8em; border-start-end-radius: var(--radius); font-size: 0.9rem; color: #08202c; background: var(--mark); }

/* One em of the labels is one cell of the works. */
.labels { position: absolute; inset: 0; pointer-events: none; user-select: none; }
.labels > * { position: absolute; translate: -50% -50%; font-size: max(0.22em, 9px); }
.labels .caption { translate: -100% -50%; white-space: nowrap; font-family: var(--font-heading); font-style: italic; color: #ecd8b0; }
.labels.upright .caption { translate: -50% -100%; writing-mode: vertical-rl; }
.labels .more { translate: 0 -50%; padding-inline: 0.3em; border-radius: 1em; white-space: nowrap; line-height: 1.2; color: #f1e7d2; background: #1b1512; }
.labels.upright .more { translate: -50% 0; writing-mode: vertical-rl; }
.labels .valve-name { box-shadow: 0 1px 3px #000; }

.desk { display: grid; align-items: center; gap: 0.5rem 1rem; padding: 0.6rem 1.25rem 0.75rem; }

.plan {
  grid-area: plan;
  display: flex;
  align-items: center;
  height: 2.9rem;
  padding-inline: 0.4rem;
  overflow: auto hidden;
  scrollbar-width: thin;
  white-space: nowrap;
  border-radius: var(--radius);
  background: #0f0b09;
}

/* While a plan is being made, the strip stays scrolled to its newest step. */
.plan.is-idle { flex-direction: row-reverse; }
.plan > * { flex: none; }
.plan p { flex: initial; margin: 0 auto 0 0.4rem; line-height: 1.1; white-space: normal; }
.plan ul { display: flex; flex-wrap: nowrap; gap: 0.35rem; margin: 0 auto 0 0; padding: 0; }
.plan li { position: relative; display: flex; align-items: center; gap: 0.3rem; padding: 0.1rem 0.2rem; border-radius: 2rem; background: #2e251f; }
.plan li button { width: 1.6rem; min-width: 0; height: 1.8rem; min-height: 0; padding: 0; }

/* The dots by which a step is moved, which extra/sortable draws. */
.plan .sortable-handle { width: 1.5rem; margin: 0 -0.3rem 0 0; padding: 0.35rem 0.3rem 0.35rem 0.6rem; background-origin: content-box; background-clip: content-box; opacity: 0.5; }

/* All of a step is its button, apart from the handle and the minus, which lie on top. */
.plan li > button, .step > * { position: relative; z-index: 1; }
.plan li .step { position: static; z-index: auto; display: flex; align-items: center; gap: 0.3rem; width: auto; }
.plan li .step::before { content: ""; position: absolute; inset: 0; border-radius: inherit; }
.plan li:has(.flag) { background: #4a1d18; box-shadow: inset 0 0 0 2px #ff6a58; }
.plan .flag { display: flex; color: #ff6a58; }
.plan .flag svg { fill: currentColor; }
.plan .mark { position: absolute; z-index: 2; inset-block: -0.15rem; width: 3px; translate: -50%; scroll-margin-inline: 6rem; pointer-events: none; background: var(--mark); box-shadow: 0 0 0 1px #0f0b09; }
.plan .mark::before { content: ""; position: absolute; top: 0; left: 50%; translate: -50%; border: 6px solid transparent; border-top-color: var(--mark); }

.verdict { grid-area: verdict; display: flex; align-items: center; justify-content: end; gap: 0.9rem; height: 2.9rem; }
.verdict p { margin: 0; font-size: 0.85rem; line-height: 1.15; text-align: end; }
.verdict .tally, .verdict button { flex: none; }
.verdict .tally b { display: block; font-size: 1.05rem; }

.rating { display: inline-flex; flex: none; gap: 0.1em; color: #6a5a48; }
.rating .earned { color: #f8c840; fill: currentColor; }
.verdict .rating { font-size: 1.4rem; }

.taps { grid-area: taps; display: flex; gap: 0.4rem; container-type: inline-size; }
.taps button { min-width: fit-content; touch-action: manipulation; }
.taps .tap { flex-shrink: 1; min-width: 0; }
.tap { gap: 0.4rem; padding-inline: 0.6rem; font-size: 1.1rem; }

/* A desk with no room for the words on the mark's buttons says `--mark-words: none`. That's no
   length, so it takes away their padding too, and they shrink to their least width. */
.marks { --mark-padding: 0.5rem; grid-area: marks; display: flex; justify-content: end; }
.marks span { display: var(--mark-words, inline); }
.marks button { gap: 0.15rem; min-width: var(--small-control); padding-inline: var(--mark-words, var(--mark-padding)); touch-action: manipulation; }

.switch { grid-area: switch; flex-wrap: nowrap; justify-content: end; }
.switch .primary { flex: none; min-width: 7rem; font-size: 1.05rem; }

.taps button, .marks button, .switch button { height: 2.75rem; min-height: 0; }

.toasts { --toasts-inset: auto 1rem 8.5rem auto; }

.order-book, .help { width: min(50rem, 100% - 1.5rem); max-width: none; }
dialog header { display: flex; align-items: center; justify-content: space-between; }
.order-book ol { display: grid; grid-template-columns: repeat(auto-fill, minmax(9.5rem, 1fr)); gap: 0.6rem; padding: 0; list-style: none; }
.order-book li { margin: 0; }
.docket { display: grid; grid-template: auto 1fr auto / 1fr; align-items: start; gap: 0.4rem; width: 100%; height: 100%; padding: 0.7rem; text-align: start; border-radius: var(--radius); background: #2e251f; }
.docket:hover { background: #40342a; }
.docket[aria-current="true"] { box-shadow: inset 0 0 0 1px var(--primary); }
.sample { display: flex; height: 1.8rem; overflow: hidden; border-radius: 3px; }
.sample span { flex: 1; background: var(--liquid); }
.help .columns { --column-width: 12rem; }
.help p { margin-block: 0 0.8rem; }
.help b { color: #f4dca0; }
.clashes { display: flex; flex-wrap: wrap; gap: 0.4rem 1.2rem; padding: 0; list-style: none; }
.clashes li { display: flex; align-items: center; gap: 0.35rem; margin: 0; }

/* ## Smaller parts

   A window may be narrow, or short, or both, when the short sizes win. */

/* Narrow */
@media (width < 60rem) {
  .masthead { flex-wrap: wrap; gap: 0.1rem 0.5rem; padding: 0.4rem 0.75rem; }
  .masthead hgroup { display: contents; }
  .masthead h1 { font-size: 1.05rem; line-height: 1.1; }
  .masthead p { font-size: 0.8rem; }
  .tools { --gap: 0; }
  .tools .icon { width: 2rem; min-width: 0; }
  .look-ahead p { font-size: 0.7rem; line-height: 1.2; }

  .desk { gap: 0.35rem; padding: 0.4rem 0.6rem; }
  .plan p { font-size: 0.85rem; }
  .taps { gap: min(0.25rem, 0.6vw); }
  .taps button { flex: 1; gap: 0.1rem; padding-inline: 0.2rem; font-size: 0.9rem; }
  .marks { --mark-padding: 0.3rem; }
  .marks button { height: 2.2rem; font-size: 0.75rem; }
  .verdict { justify-content: start; gap: 0.15rem 0.5rem; }
  .verdict button { height: 1.7rem; min-height: 0; padding-inline: 0.5rem; font-size: 0.75rem; }
  .verdict p { font-size: 0.7rem; text-align: start; }
  .verdict p:first-child { flex: 100%; }
  .verdict .tally b { font-size: 0.8rem; }
  .verdict .rating { font-size: 1rem; }
  .switch { --gap: 0.1rem; }
  .switch button { padding-inline: 0.5rem; }
  .switch .primary { min-width: 5.2rem; }
  .switch .to-mark { width: 5.2rem; font-size: 0.85rem; line-height: 1; white-space: normal; }
  .toasts { --toasts-inset: auto 0.5rem 13rem auto; }

  /* Unless it's tall, the works need the height that the desk can spare. */
  @media (height < 45rem) {
    .desk { row-gap: 0.2rem; padding-block: 0.2rem; }
    .taps button { height: 2.25rem; }
  }

  /* Upright works leave only a corner free, beside the tanks, and small ones that lie down only an edge. */
  @media (width < 40rem) {
    .look-ahead p { font-size: 0.66rem; }
    .labels.upright ~ .look-ahead p { flex-direction: column; width: 5.4rem; padding-inline: 0.4em 0; }
    .labels:not(.upright) ~ .look-ahead p { padding-block: 0; }
  }

  /* On a narrow phone, the pump's switch has to leave room for the verdict. */
  @media (width < 25rem) {
    .switch button { min-width: 2.25rem; }
    .switch .icon { width: 2.25rem; }
    .foreman, .spare { font-size: 0.8rem; }
  }

  /* On the narrowest, the tally takes one line. */
  @media (width < 23rem) {
    .verdict .tally b { display: inline; margin-inline-end: 0.3em; font-size: 0.7rem; }
  }
}

/* Short */
@media (height < 30rem) {
  .masthead { padding-block: 0.1rem; }
  .masthead p { font-size: 0.7rem; line-height: 1.1; }
  .desk { --mark-words: none; row-gap: 0.15rem; padding-block: 0.2rem; }
  .tools button, .plan, .taps button, .marks button, .switch button { height: var(--small-control); }
  .tools button, .plan, .plan ul { min-height: 0; }

  /* A mouse's scrollbar needs some height under the steps. */
  @media (pointer: fine) { .plan { height: 2.6rem; } }
}

/* Where many liquids share a narrow row, the words are smaller, and counts go under their swatches. */
@container (width < 28rem) {
  .taps:has(.tap:nth-child(5)) button { gap: 0; font-size: 0.75rem; line-height: 1; }
  .taps:has(.tap:nth-child(5)) .tap { flex-direction: column; padding: 0; }
  .taps:has(.tap:nth-child(5)):not(:has(.number)) .tap { font-size: 0.9rem; }
}

/* ## The layouts

   Every window gets just one of these four, and the desk's grid is set nowhere else.

                         width, in rem
   height, in rem   under 35   35 to 40   40 to 60   60 to 80   80 and up
   30 and up        stacked    stacked    stacked    medium     wide
   25 to 30         stacked    stacked    sideways   sideways   sideways
   under 25         stacked    sideways   sideways   sideways   sideways
*/

/* Wide */
@media (height >= 30rem) and (width >= 80rem) {
  .desk {
    grid-template:
      "plan plan  verdict"
      "taps marks switch" / minmax(0, 1fr) auto 24rem;
  }
}

/* Medium, where the mark's buttons have no room beside the taps. */
@media (height >= 30rem) and (60rem <= width < 80rem) {
  .desk {
    --mark-words: none;
    grid-template:
      "plan marks verdict"
      "taps taps  switch" / minmax(0, 1fr) auto 24rem;
  }
}

/* Stacked, as on an upright phone. The brief goes under the title and the tools. */
@media (height >= 30rem) and (width < 60rem),
       (25rem <= height < 30rem) and (width < 40rem),
       (height < 25rem) and (width < 35rem) {
  .masthead h1 { flex: 1; }
  .masthead p { order: 1; width: 100%; }
  .verdict { flex-wrap: wrap; align-content: center; height: 5.3rem; }

  .desk {
    grid-template:
      "plan    plan"
      "taps    taps"
      "verdict marks"
      "verdict switch" / minmax(0, 1fr) auto;
  }

  /* In a short one, the tools go to a row of their own before the title is squeezed. */
  @media (height < 30rem) { .masthead h1 { flex-basis: 5rem; } }

  /* In the narrowest, a switch with the foreman's in it takes a whole row. */
  @media (width < 23rem) {
    .desk:has(.foreman) .verdict { flex-wrap: nowrap; height: 2.2rem; }

    .desk:has(.foreman) {
      --mark-words: none;
      grid-template-areas:
        "plan    plan"
        "taps    taps"
        "verdict marks"
        "switch  switch";
    }
  }
}

/* Sideways, as on a phone that's on its side. The masthead takes one row, and the desk two. */
@media (25rem <= height < 30rem) and (width >= 40rem),
       (height < 25rem) and (width >= 35rem) {
  .masthead h1 { flex: none; }
  .masthead p { flex: 3; }
  .verdict { height: var(--small-control); }
  .desk { column-gap: 0.5rem; }

  @media (width >= 45rem) {
    .desk {
      grid-template:
        "plan marks verdict"
        "taps taps  switch" / minmax(0, 1fr) auto 19rem;
    }
  }

  /* In a small one, the strip and the taps take the room that the verdict and the switch don't need. */
  @media (width < 45rem) {
    .taps { gap: 0.12rem; }
    .switch .ghost { min-width: var(--small-control); }
    .switch .icon { width: var(--small-control); }
    .foreman { margin-inline: 0.2rem; font-size: 0.8rem; }

    .desk {
      grid-template:
        "plan marks marks  verdict"
        "taps taps  switch switch" / minmax(0, 1fr) 4.3rem 1.5rem 14.5rem;
    }
  }
}
