@import "stet/look";
@palette { color: #f0a03e; gray: warm }

:root { --font-size: 14px; --font-heading: "Iowan Old Style", Palatino, Georgia, serif; }

html, body { margin: 0; height: 100%; overflow: hidden; }
main { display: flex; flex-direction: column; height: 100dvh; background: #17111a; }

.park { position: relative; flex: 1; min-height: 0; overflow: hidden; user-select: none; }
.park > * { position: absolute; margin: 0; pointer-events: none; }
.park canvas { width: 100%; height: 100%; pointer-events: auto; touch-action: none; cursor: crosshair; }
.park hgroup { top: 0.9rem; left: 1.1rem; max-width: 20rem; text-shadow: 0 1px 6px #0a1c40, 0 0 2px #0a1c40; }
.park h1 { font-size: 1.7rem; color: white; }
.park hgroup p { color: white; }
.park .alert { top: 50%; left: 50%; translate: -50% -50%; }

.toolbar { padding: 0.5rem 0.75rem; --gap: 0.4rem; }

@media (max-width: 1100px) {
  [aria-pressed="false"] > .tool-name { display: none; }
}
