@import "stet/look";
@palette { color: #f0a03e; gray: warm }

:root { --names: 21rem; --font-size: 14px; --font-heading: "Iowan Old Style", Palatino, Georgia, serif; }

html, body { margin: 0; height: 100%; overflow: hidden; }
main { display: flex; flex-direction: column; height: 100dvh; background: #17111a; }

.park { container-type: size; position: relative; flex: 1; min-height: 0; overflow: hidden; user-select: none; }
.park > * { position: absolute; margin: 0; pointer-events: none; }
.park canvas { width: 100%; height: 100%; pointer-events: auto; touch-action: none; cursor: crosshair; }
.park hgroup { top: 0.9rem; left: 1.1rem; max-width: 20rem; text-shadow: 0 1px 6px #0a1c40, 0 0 2px #0a1c40; }
.park h1 { font-size: 1.7rem; color: white; }
.park hgroup p { padding: 0.3rem 0.6rem; border-radius: 0.4rem; color: white; background: #17111acc; text-shadow: none; }
.park .alert { top: 50%; left: 50%; translate: -50% -50%; }

.toolbar { padding: 0.5rem 0.75rem; --gap: 0.4rem; }
.toolbar > .ghost:not(.icon) { padding-inline: 0.5rem; }
.toolbar > .icon[aria-pressed="true"] { color: var(--primary-text); }
/* Its size doesn't depend on what's in it, or the slider would resize the picture that it's shown for. */
.middle { display: flex; align-items: center; gap: 1rem; flex: 1 1 17rem; min-width: 0; height: 2rem; }
.legend { display: flex; flex: none; align-items: center; gap: 0.4rem; margin: auto; }
.legend i { width: 7rem; height: 0.5rem; border-radius: 1rem; background: linear-gradient(to right, #174ea6, #1495c8, #3fd9cb, #f3eea0, #ff8f7a); }
.toasts { --toasts-inset: 1rem 1rem auto auto; }
.walk { flex: 1; min-width: 0; }

.words { width: 22rem; }
.shelf { width: 30rem; }
.shelf form { display: flex; flex-direction: row; gap: 0.5rem; }
.shelf form label { flex: 1; min-width: 0; }
.shelf form button { align-self: end; }
.shelf li small { white-space: normal; }
.shelf li, .toast, dialog.confirm { overflow-wrap: anywhere; }

.kind-unknown, .kind-hole { --kind: #b3a8b5; }
.kind-geyser { --kind: #ffb454; }
.kind-spouter { --kind: #ff8f7a; }
.kind-steam_vent { --kind: #eef0fa; }
.kind-pool { --kind: #52d6d0; }
.marker { flex: none; display: grid; place-items: center; width: 1.15rem; height: 1.15rem; border-radius: 50%; font-size: 0.7rem; line-height: 1; color: #17111a; background: var(--kind); }

.sign { display: flex; align-items: center; left: var(--across); max-width: calc(var(--room) - 1rem); translate: 0.8rem 0; border-radius: 1rem; font: 0.8rem/1 var(--font-heading); white-space: nowrap; background: #17111acc; }
.sign span { padding: 0 0.55rem 0 0.35rem; overflow: hidden; text-overflow: ellipsis; line-height: 1.15rem; }
/* A visitor's words may be long, so they wrap short of the next vent, and of the picture's edge unless that's very near. */
.sign.worded { align-items: start; width: max-content; max-width: calc(min(var(--room), max(100% - var(--across), 8rem)) - 1rem); border-radius: 0.575rem; white-space: normal; overflow-wrap: anywhere; }
.gauge { display: grid; left: var(--across); translate: 3rem -110%; padding: 0.3rem 0.6rem; border-radius: 0.4rem; white-space: nowrap; font-variant-numeric: tabular-nums; background: #17111ae0; }
.gauge.flipped { translate: calc(-100% - 2.2rem) -110%; }

/* The height is fixed, so that the picture doesn't move under the pointer when a vent opens. */
.traces { display: grid; grid-auto-rows: minmax(min-content, 1fr); gap: 3px; height: min(7.5rem, 20dvh); padding: 0 0.75rem; overflow-y: auto; }
.traces > p { place-self: center; text-align: center; }
.lane { display: grid; grid-template: minmax(0, 1fr) / 1.65rem calc(var(--names) - 1.65rem) 1fr; align-items: center; min-height: 1.2rem; }
.lane > div { display: flex; flex-wrap: wrap; align-items: baseline; column-gap: 0.5rem; line-height: 1.15; }
.lane button { max-width: calc(100% - 0.25rem); overflow-wrap: anywhere; }
.lane strong { font-family: var(--font-heading); color: var(--kind); text-decoration: underline dotted; text-underline-offset: 0.15em; }
.lane svg { contain: size; width: 100%; height: 100%; border-radius: 3px; background: #ffffff0a; }
.lane path { fill: currentColor; }
.lane .heat { fill: none; stroke: currentColor; vector-effect: non-scaling-stroke; }
.water { color: #35b6e0; }
.steam { color: #aeb2c6; }
.heat { color: #ff8a4c; }
.axis { display: flex; justify-content: space-between; margin: 0.15rem 0.75rem 0.25rem; padding-left: var(--names); font-size: 0.7rem; }
.axis i { display: inline-block; width: 0.5rem; height: 0.5rem; margin: 0 0.25rem 0 0.6rem; background: currentColor; }

@media (max-width: 1500px) {
  .legend:has(+ .walk) { display: none; }
}

/* Names give way to icons, so that the toolbar stays on one row. */
@media (max-width: 1270px) {
  .minor > .tool-name { display: none; }
}

@media (max-width: 1200px) {
  .toolbar > .ghost > .tool-name { display: none; }
}

@media (max-width: 1100px) {
  .middle { flex-basis: 8rem; }
  .legend, :not([aria-pressed="true"]) > .tool-name { display: none; }
}

@media (max-width: 700px) {
  :root { --names: 11.5rem; }
  .tool-name, .axis > :first-child, .axis > :last-child { display: none; }
  .axis { justify-content: end; padding: 0; }
  .lane { min-height: 2.1rem; }
  .lane > div { flex-direction: column; }
  .park h1 { font-size: 1.3rem; }

  /* There's no room beside the pointer, so it goes above, and slides to stay in the picture. */
  .gauge, .gauge.flipped { translate: calc(-1 * var(--across)) calc(-100% - 2rem); }
}

/* The surface can be two fifths of the way down, so in a low picture the title and the hint share a strip of sky. */
@container (max-height: 17rem) {
  .park hgroup { display: flex; align-items: center; gap: 0.6rem; inset: 0.25rem 0.5rem auto; max-width: none; }
  .park h1 { font-size: 1rem; }
  .park hgroup p { margin: 0; padding: 0.15rem 0.4rem; font-size: 0.75rem; line-height: 1.2; }
}
