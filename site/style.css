@import "stet/look";
@import "./guide.css";

@palette { color: #ffd166; gray: warm }

:root {
  --font-heading: Georgia, "Times New Roman", serif;
  --font-title: 700 1.45rem var(--font-heading);
  --night: #1e1526;
  --panel: #2c2037;
  --edge: #4d3a5c;
  --cream: #fff3d9;
  --faint: #c4b2cb;
  --gold: #ffd166;
}

body { background: var(--night) }

main {
  display: flex;
  flex-direction: column;
  height: 100dvh;
  min-height: 20rem;
  background: var(--night);
  color: var(--cream);

  /* The table and the dialog take their colors from these. */
  --background: var(--panel);
  --card: var(--panel);
  --popover: var(--panel);
  --border: var(--edge);
  --muted-foreground: var(--faint);
}

main > header { display: flex; align-items: center; gap: 0.25rem 1.5rem; padding: 0.5rem 1.25rem }
h1 { margin: 0 auto 0 0; font-size: 1.5rem; font-style: italic; white-space: nowrap }

.tools { display: flex }
.figures { display: flex; gap: 1.25rem; margin: 0 }
.figures div { display: flex; align-items: baseline; gap: 0.45rem }
.figures dt { margin: 0; color: var(--faint); font-size: 0.85rem; font-weight: 400; white-space: nowrap }
.figures dd { margin: 0; font-size: 1.2rem; font-weight: 700; font-variant-numeric: tabular-nums }
.figures .balance { color: var(--gold) }

.warning { margin: 0; color: #ffab9b; font-size: 0.8rem; line-height: 1.2 }
header .warning { max-width: 12.5rem }

.stage { position: relative; flex: 1; min-height: 0; container-type: size; --offer-width: 9rem }
canvas { position: absolute; width: 100%; height: 100% }
.stage canvas { touch-action: none; cursor: crosshair }

.notices { position: absolute; inset: 0.5rem 0.75rem auto; display: flex; flex-wrap: wrap; gap: 0.25rem 0.5rem; pointer-events: none }
.notices p { margin: 0; padding: 0.25rem 0.8rem; border-radius: 1rem }
.goal { background: rgb(30 21 38 / 0.92) }
.move { background: var(--cream); color: var(--night); font-weight: 700 }

/* This is on the wall, away from the seat and from the buttons that a thumb is busy with. */
.take-back { position: absolute; inset: 0.5rem 0.75rem auto auto; width: var(--offer-width); height: 2.75rem; padding: 0 0.2rem; border: 2px solid var(--gold); border-radius: 0.75rem; background: var(--night); color: var(--gold); font-weight: 700; line-height: 1.1; white-space: normal }
.stage:has(.take-back) .notices { margin-right: calc(var(--offer-width) + 0.25rem) }

.stars { color: var(--gold); white-space: nowrap }

.hint {
  position: absolute;
  inset: auto 0.75rem 4%;
  width: fit-content;
  margin: 0 auto;
  padding: 0.6rem 1.2rem;
  border-radius: 1.4rem;
  background: rgb(30 21 38 / 0.92);
  text-align: center;
  pointer-events: none;
}

/* A short picture has no room for it under the seat, so there it goes on the wall, below the goal. */
@container (max-height: 31rem) {
  .hint { inset: 2.5rem 0.75rem auto; padding: 0.2rem 0.8rem; border-radius: 1rem; font-size: 0.8rem; line-height: 1.25; text-wrap: balance }
}

.hint strong, .help strong { color: var(--gold) }
kbd { border-color: var(--faint); background: var(--panel); color: var(--cream) }
.help { width: 36rem; max-width: calc(100vw - 2rem) }
.help ul { display: grid; gap: 0.5rem; margin: 1rem 0; padding: 0; list-style: none }
.help .primary { width: 100%; margin-top: 1rem }

h2 { margin: 0; font: 600 0.8rem var(--font-sans); letter-spacing: 0.04em; color: var(--gold) }

.dock { display: flex; align-items: center; gap: 0.5rem 1.5rem; height: 6rem; padding: 0.5rem 1.25rem; outline: none }
.commentary { flex: 1; min-width: 0 }
.remark { margin: 0.25rem 0 0; font: italic 1.15rem/1.25 var(--font-heading) }
.remark::before { content: "“" }
.remark::after { content: "”" }

.buttons { display: flex; gap: 0.5rem; width: 32rem; height: 4rem }
.buttons button { flex: 1 1 0; height: 100%; min-width: 0; padding: 0 0.4rem; border-radius: 0.75rem }
.buttons .roll { flex: 0 0 5rem; font-size: 1.15rem; font-weight: 700 }
.choice, .lean { border: 2px solid var(--edge); background: var(--panel); color: var(--cream) }
.choice { gap: 0.4rem; text-align: left; line-height: 1.15; white-space: nowrap }
.choice small { display: block; color: var(--faint); font-size: 0.72rem }
.choice[aria-pressed="true"], .lean.held { border-color: var(--gold); background: #47354a }
.lean { font-size: 1.05rem; touch-action: none; user-select: none; -webkit-user-select: none }

.token {
  display: inline-grid;
  flex: none;
  place-items: center;
  aspect-ratio: 1;
  border-radius: 50%;
  box-shadow: inset 0 0 0 2px rgb(255 255 255 / 0.55);
  color: var(--night);
  font: 700 0.72rem/1 var(--font-sans);
}

.ending {
  display: grid;
  flex: 1;
  grid-template: "warning warning" auto "cutaway statement" minmax(10rem, 1fr) "things statement" auto "receipt statement" auto / 1fr 22rem;
  min-height: 0;
  overflow-y: auto;
  animation: lights-out 1.2s;
}

.ending > .warning { grid-area: warning; padding: 0.5rem 0.75rem; background: var(--edge); font-size: 0.95rem; text-align: center }
.cutaway { position: relative; grid-area: cutaway }

.lost-things { display: flex; flex-wrap: wrap; grid-area: things; justify-content: center; gap: 0.15rem 0.9rem; margin: 0; padding: 0.5rem 0.75rem 0; font-size: 0.9rem; list-style-position: inside }
.lost-things li { margin: 0; white-space: nowrap }
.lost-things li::marker { color: var(--gold); font-weight: 700 }

.receipt {
  position: relative;
  display: flex;
  flex-wrap: wrap;
  grid-area: receipt;
  justify-content: center;
  gap: 0.5rem 0;
  margin: 0;
  padding: 0.75rem 0.25rem;
}

.receipt li {
  display: grid;
  flex: 1 0 4.4rem;
  grid-template-rows: 2.9rem auto;
  place-items: center;
  max-width: 6.5rem;
  margin: 0;
  color: var(--faint);
  font-size: 0.78rem;
  text-align: center;
}

.receipt .banked { color: var(--gold); font-weight: 700 }
.receipt li:not(.banked) .token { opacity: 0.55 }

.statement { display: grid; grid-area: statement; grid-auto-rows: max-content; align-content: safe center; gap: 0.8rem; padding: 1.25rem; overflow-y: auto; background: var(--panel) }
.statement h2, .help h2 { font: var(--font-title); letter-spacing: 0 }
.rating { display: grid; grid-template-columns: auto 1fr; align-items: center; column-gap: 0.8rem }
.rating .stars { grid-row: span 2; font-size: 2.2rem; line-height: 1 }
.rating p { margin: 0 }
.rating strong { color: var(--gold) }
.offers { display: flex; flex-wrap: wrap; gap: 0.5rem }
.offers button { flex: 1 1 auto; height: 3rem; padding: 0 0.5rem; font-size: 1rem; font-weight: 700 }
.statement :is(div, table, thead, tr, th, td) { --row-background: var(--panel); background: var(--panel) }
.total { display: flex; justify-content: space-between; margin: 0; font-size: 1.2rem }
.total strong { color: var(--gold) }

@keyframes lights-out { from { opacity: 0 } }

@media (max-width: 900px) {
  main > header:has(.warning) { flex-wrap: wrap; row-gap: 0 }
  header .warning { order: 2; width: 100%; max-width: none; text-align: right }
  .open-guide { padding-inline: 0.6rem }
  .open-guide span { display: none }
}

@media (max-width: 720px) {
  main > header { flex-wrap: wrap; gap: 0 0.5rem; padding: 0.4rem 0.75rem }
  h1 { font-size: 1.2rem }
}

@media (max-width: 600px) {
  .figures { order: 1; width: 100% }
  .stage { --offer-width: 4rem }
  header .warning { text-align: left }
}

/* A phone on its side, or a small window, needs all the room that it can get for the sofa. */
@media (max-height: 480px), (max-width: 860px) and (orientation: landscape) {
  main > header { padding-block: 0 }
  .dock { flex-wrap: wrap; gap: 0.25rem 0.75rem; height: auto; min-height: 4.25rem; padding: 0.25rem 0.75rem }
  .commentary { flex-basis: 14rem }
  .remark { margin: 0; font-size: 0.85rem }
  .buttons { width: 17rem; height: 3.25rem }
  .choice > span:last-child { display: none }
}

@media (max-width: 860px) and (orientation: portrait) {
  .ending { display: block }
  .cutaway { aspect-ratio: 1280 / 740 }
  .dock { flex-flow: column; align-items: stretch; height: 12rem; padding: 0.75rem }
  .commentary { flex-basis: 0 }
  .remark { font-size: 1.02rem }
  .buttons { width: auto; height: 5.25rem }
  .choice { flex-direction: column; gap: 0.15rem; text-align: center }
}
