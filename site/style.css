@import "stet/look";

@palette { color: #f0b45a; gray: cool }

:root {
  --font-heading: "Iowan Old Style", "Palatino Linotype", Palatino, Georgia, serif;
  --font-size: 14px;
  --ink: #e9eefb;
  --faint-ink: #aebbd9;
  --lantern: #ffcf80;
  --cold: #9cc6ff;
  --blossom: #ffa3bd;
}

html, body { height: 100%; margin: 0; overflow: hidden; background: #0b1226; }
main { color: var(--ink); }
canvas { position: fixed; inset: 0; width: 100%; height: 100%; touch-action: none; cursor: crosshair; }

.panel {
  border: 1px solid #ffffff1c;
  border-radius: 12px;
  background: #0b1329c4;
  backdrop-filter: blur(8px);
}

.notice { position: fixed; inset: 45% 0 auto; text-align: center; font-size: 1.3rem; }
.toasts { --toasts-inset: auto 1rem 7rem auto; }

/* The toolbar. The valley can be clicked through everything but its buttons. */
main > footer {
  position: fixed;
  inset: auto 0 0.6rem;
  display: grid;
  justify-items: center;
  gap: 0.35rem;
  pointer-events: none;
}

.hint { margin: 0 0.5rem; padding: 0.1rem 0.7rem; border-radius: 1rem; background: #0b132999; text-align: center; }
.hint b { color: var(--lantern); font-weight: 600; }
.tools { display: flex; gap: 2px; padding: 4px; pointer-events: auto; }
.tools button { color: var(--ink); }
.tools button[aria-pressed="true"] { background: #ffcf8026; box-shadow: inset 0 0 0 1px var(--lantern); }
.tool-peach svg { color: #ff7fa4; }
.tool-apple svg { color: #ffc9d4; }
.tool-pear svg { color: #fff6d6; }
