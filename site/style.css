@import "stet/look";

@palette { color: #e2ae4c; gray: warm }

:root { --font-heading: "Iowan Old Style", Palatino, Georgia, serif; --radius: 10px; }
html, body { height: 100%; overflow: hidden; }

main {
  display: grid;
  grid-template: auto minmax(0, 1fr) auto / minmax(0, 1fr);
  height: 100dvh;
  background: #1b1512;
}

/* The liquids have the same colors here as in scene/palette.stet. */
.liquid-water { --liquid: #a4e0f4; --motif: #2a6a84; }
.liquid-red { --liquid: #e02840; }
.liquid-orange { --liquid: #f87c1c; }
.liquid-yellow { --liquid: #f8d22c; --motif: #8f7714; }
.liquid-green { --liquid: #2cb45c; }
.liquid-blue { --liquid: #2c6ce8; }
.liquid-violet { --liquid: #9c48dc; }

.swatch, .valve-name { display: inline-grid; place-items: center; flex: none; border-radius: 50%; }
.swatch { width: 1.6em; height: 1.6em; color: var(--motif, #fff4e4); background: var(--liquid); }
.swatch svg { width: 0.75em; height: 0.75em; fill: currentColor; }
.valve-name { width: 1.5em; height: 1.5em; font-weight: 700; line-height: 1; color: #2a1c08; background: #f4dca0; }

.masthead { display: flex; align-items: center; gap: 0.5rem 1.5rem; padding: 0.6rem 1.25rem; }
.masthead hgroup { flex: 1; min-width: 0; }
.masthead h1 { margin: 0; font-size: 1.4rem; color: #f4dca0; }
.masthead p { margin: 0; font-size: 0.9rem; line-height: 1.35; }
.tools { --gap: 0.25rem; flex-wrap: nowrap; }
.foreman { margin-inline: 0.5rem; }

.stage { position: relative; overflow: hidden; border-block: 1px solid #4a3820; }
.stage canvas { position: absolute; inset: 0; width: 100%; height: 100%; touch-action: none; }
.stage canvas:focus-visible { outline-offset: -2px; }
.stage canvas.can-tap { cursor: pointer; }
.stage canvas.has-wrench { cursor: crosshair; }
.notice { position: absolute; inset: 40% 1rem auto; text-align: center; }

/* One em of the labels is one cell of the works. */
.labels { position: absolute; inset: 0; pointer-events: none; user-select: none; }
.labels > * { position: absolute; translate: -50% -50%; font-size: max(0.22em, 9px); }
.labels .caption { white-space: nowrap; font-family: var(--font-heading); font-style: italic; color: #ecd8b0; }
.labels.upright .caption { writing-mode: vertical-rl; }
.labels .valve-name { box-shadow: 0 1px 3px #000; }

.desk {
  display: grid;
  grid-template-columns: minmax(0, 1fr) auto;
  align-items: center;
  gap: 0.5rem 1rem;
  padding: 0.6rem 1.25rem 0.75rem;
}

.plan {
  grid-column: 1 / -1;
  display: flex;
  align-items: center;
  height: 2.9rem;
  padding-inline: 0.4rem;
  overflow: auto hidden;
  scrollbar-width: thin;
  white-space: nowrap;
  border-radius: var(--radius);
  background: #0f0b09;
}

.plan p { margin: 0 0.4rem; }
.plan ul { display: flex; flex-wrap: nowrap; gap: 0.35rem; margin: 0; padding: 0; }
.plan li { display: flex; align-items: center; gap: 0.3rem; padding: 0.1rem 0.2rem; border-radius: 2rem; background: #2e251f; }
.plan li button { width: 1.6rem; min-width: 0; height: 1.8rem; min-height: 0; padding: 0; }
.plan li > button:first-child { width: 0.6rem; height: 1.1rem; margin-inline-start: 0.4rem; opacity: 0.5; }

.taps { display: flex; gap: 0.4rem; }
.taps button, .switch button { height: 2.75rem; }
.tap { gap: 0.4rem; padding-inline: 0.6rem; font-size: 1.1rem; touch-action: manipulation; }
.switch { flex-wrap: nowrap; }
.switch .primary { min-width: 7rem; font-size: 1.05rem; }

.toasts { --toasts-inset: auto 1rem 8.5rem auto; }
