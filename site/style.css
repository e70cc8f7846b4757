@import "stet/look";

@palette { color: #f0b45a; gray: cool }

:root {
  --font-heading: "Iowan Old Style", "Palatino Linotype", Palatino, Georgia, serif;
  --font-size: 14px;
  --ink: #e9eefb;
  --faint-ink: #aebbd9;
  --lantern: #ffcf80;
  --cold: #9cc6ff;
  --blossom: #ffa3bd;
}

html, body { height: 100%; margin: 0; overflow: hidden; background: #0b1226; }
main { color: var(--ink); outline: none; }
canvas { position: fixed; inset: 0; width: 100%; height: 100%; touch-action: none; cursor: crosshair; }

.panel {
  border: 1px solid #ffffff1c;
  border-radius: 12px;
  background: #0b1329c4;
  backdrop-filter: blur(8px);
}

.notice { position: fixed; inset: 45% 0 auto; text-align: center; font-size: 1.3rem; }
.toasts { --toasts-inset: auto 1rem 7rem auto; }

/* The toolbar. The valley can be clicked through everything but its buttons. */
main > footer {
  position: fixed;
  inset: auto 0 0.6rem;
  display: grid;
  justify-items: center;
  gap: 0.35rem;
  pointer-events: none;
}

.hint { margin: 0 0.5rem; padding: 0.1rem 0.7rem; border-radius: 1rem; background: #0b132999; text-align: center; }
.hint b { color: var(--lantern); font-weight: 600; white-space: nowrap; }
.tools { display: flex; gap: 2px; max-width: 100vw; padding: 4px; pointer-events: auto; }
.tools button { min-width: 44px; min-height: 44px; color: var(--ink); }
.tools button[aria-pressed="true"] { background: #ffcf8026; box-shadow: inset 0 0 0 1px var(--lantern); }
.tool-peach svg { color: #ff7fa4; }
.tool-apple svg { color: #ffc9d4; }
.tool-pear svg { color: #fff6d6; }
.tools hr { width: 1px; height: auto; margin: 4px; border: 0; background: #ffffff24; }

/* The panels that only show things. They let clicks through to the valley. */
.almanac, .ledger { position: fixed; top: 0.7rem; padding: 0.6rem 0.85rem; pointer-events: none; }
.almanac p, .almanac h1, .almanac h2, .ledger dl { margin: 0; }

.almanac { left: 0.7rem; width: 17rem; }
.almanac h1 { font-size: 1.25rem; font-weight: 500; }
.forecast, .winds, .report p { color: var(--faint-ink); }
.night { display: flex; align-items: center; gap: 0.45rem; margin: 0.2rem 0; color: var(--faint-ink); }
.night progress { flex: 1; min-width: 0; height: 4px; }
.blossom b { color: var(--blossom); font-size: 1.15rem; font-variant-numeric: tabular-nums; }
.legend, .report { margin-top: 0.5rem; padding-top: 0.5rem; border-top: 1px solid #ffffff24; }
.report h2 { color: var(--lantern); font-size: 1.15rem; font-weight: 500; }
.scale { display: flex; }
.scale span:first-child { margin-left: 0.4em; }
.scale span { flex: 1; color: white; font-weight: 600; text-align: center; text-shadow: 0 0 3px black; }

.ledger { right: 0.7rem; width: 16.5rem; font-size: 0.8rem; }
.ledger dl { display: block; }
.ledger dl > div { display: flex; justify-content: space-between; color: var(--tone, var(--ink)); }
.ledger dt, .ledger dd { margin: 0; color: inherit; font-size: inherit; font-weight: 400; font-variant-numeric: tabular-nums; }
.pooled { --tone: var(--cold); }
.mixed { --tone: var(--lantern); }
.drained { --tone: #a5e0b4; }
.shares { display: flex; height: 4px; margin-top: 0.4rem; overflow: hidden; border-radius: 2px; background: #ffffff24; }
.shares span { background: var(--tone); }

dialog.help { width: 38rem; }
dialog.help .shortcuts { display: block; columns: 2; column-gap: 2rem; }
dialog.help h2 { outline: none; }
dialog.help p { color: var(--ink); }
dialog, .toast { background: #131d38; }

.probe { position: fixed; right: 0.7rem; bottom: 0.7rem; width: 16.5rem; overflow: hidden; padding-bottom: 0.4rem; font-size: 0.8rem; pointer-events: none; }
.probe svg { display: block; width: 100%; margin-bottom: 0.3rem; }
.probe p { margin: 0 0.6rem; }
.probe .fog { fill: #9cc6ff99; stroke: #cfe4ff; }
.probe .hedge { fill: #3d7a4a; }
.probe .ground { fill: #27352f; }
.probe .spot { fill: var(--lantern); }
.probe .wood { stroke: #7a5a44; stroke-width: 2; stroke-linecap: round; }
.probe .flowers { stroke: var(--blossom); stroke-width: 5; stroke-linecap: round; }

/* In a narrower window there's no room for it beside the toolbar, which is wider on a touch screen. */
@media (max-width: 1430px), (pointer: coarse) and (max-width: 1510px) {
  .probe { top: 7.8rem; bottom: auto; }
}

@media (max-width: 1000px) {
  .tools button { flex: 0 1 auto; flex-direction: column; gap: 0; height: auto; padding: 0 0.2rem; font-size: 0.72rem; line-height: 1.15; white-space: normal; }
}

/* On a phone that's held sideways, the panels shrink to stay above the toolbar. */
@media (max-height: 420px) {
  .almanac, .ledger, .probe { width: 14.5rem; font-size: 0.68rem; }
  .almanac, .ledger { top: 0.4rem; padding: 0.4rem 0.5rem; }
  .almanac h1, .report h2 { font-size: 1rem; }
  .legend, .report { margin-top: 0.25rem; padding-top: 0.25rem; }
  .probe { top: 6.4rem; bottom: auto; }
  main > footer { bottom: 0.2rem; }
  .hint { font-size: 0.72rem; }
}

/* On a phone, the toolbar gets a strip of its own, and the panels share the tall sky. */
@media (max-width: 600px) {
  canvas { height: calc(100% - 6.4rem); }
  main > footer { inset: auto 0 0; }
  .hint { font-size: 0.72rem; }
  .tools { flex-wrap: wrap; justify-content: center; align-content: center; gap: 2px 0; width: 100%; height: 6.4rem; border-radius: 0; }
  .tools button { flex: 1 1 0; padding: 0; font-size: 0.68rem; }
  .tools hr { flex-basis: 100%; height: 0; margin: 0; }
  .almanac, .ledger, .probe { width: calc(50% - 0.6rem); font-size: 0.68rem; }
  .almanac, .ledger { top: 0.4rem; padding: 0.4rem 0.5rem; }
  .almanac { left: 0.4rem; }
  .almanac h1, .report h2 { font-size: 1rem; }
  .ledger, .probe { right: 0.4rem; }
  .probe { top: 6.4rem; }
  .toasts { --toasts-inset: auto 0.5rem 9rem auto; }
}
