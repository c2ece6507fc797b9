@import "stet/look";
@palette { color: #3fb6f0; gray: cool }

:root { --font-size: 14px; }
html, body { margin: 0; height: 100%; }

main {
  display: grid;
  grid-template: "panel stage" minmax(0, 1fr) "panel toolbar" auto / auto minmax(0, 1fr);
  height: 100dvh;
}

.stage { grid-area: stage; position: relative; overflow: hidden; }
.stage canvas { position: absolute; inset: 0; width: 100%; height: 100%; touch-action: none; }
.stage canvas.over-sun { cursor: grab; }
.stage canvas:focus-visible { outline-offset: -3px; }
#keys-hint { display: none; position: absolute; inset: auto auto 0.5rem 0.5rem; max-width: calc(100% - 9rem); margin: 0; padding: 0.3rem 0.6rem; border-radius: var(--radius); background: var(--background); pointer-events: none; }
.stage canvas:focus-visible + #keys-hint { display: block; }
.stage .alert { position: absolute; inset: 1rem 1rem auto; }

.toolbar {
  grid-area: toolbar;
  display: flex;
  flex-wrap: wrap;
  align-items: center;
  gap: 0.5rem 1.5rem;
  padding: 0.6rem 1rem;
  border-top: 1px solid var(--border);
}

.dial { flex: 1 1 9.5rem; display: grid; grid-template-columns: auto 1fr auto; align-items: center; gap: 0.1rem 0.5rem; }
.dial.drought { flex-basis: 12.5rem; }
.dial .number { color: var(--muted-foreground); text-align: start; }
.dial .auto { color: var(--muted-foreground); font-weight: normal; }
.dial input[type=range] { grid-column: 1 / -1; width: 100%; }
.dial.drought input { accent-color: #e0a35c; }
.dial.sun input { accent-color: #ffd95e; }

.tools { height: auto; }
.tools button { flex: 1; flex-direction: column; gap: 0.1rem; height: auto; padding: 0.35rem 0.6rem; font-size: 0.8rem; }
.tools button[aria-pressed=true] { color: var(--primary-text); }
.planting { display: flex; gap: 0.5rem; }
.hint { flex: 1 0 100%; display: flex; align-items: center; gap: 0.75rem; min-height: 1.75rem; margin: 0; color: var(--muted-foreground); }

aside {
  grid-area: panel;
  display: flex;
  flex-direction: column;
  gap: 0.7rem;
  width: 21rem;
  padding: 1rem 1.1rem;
  overflow-y: auto;
  border-right: 1px solid var(--border);
}
aside > * { flex: none; margin: 0; }
aside header { display: flex; align-items: center; justify-content: space-between; }
h1 { margin: 0; font: 600 1.4rem/1.2 Georgia, "Times New Roman", serif; }
.story { min-height: 4.5em; line-height: 1.5; }

.line-dryness { --ink: #d69a55; }
.line-air { --ink: #f2efe6; }
.line-shut, .key-shut { --ink: #7d948a; }
.line-lost { --ink: #b6e84a; }
.line-breath, .breath-top { --ink: #3fb6f0; }

.chart { display: grid; grid-template: ". top" "shares lines" ". times" / auto minmax(0, 1fr); gap: 0.1rem 0.35rem; font-size: 0.8rem; line-height: 1rem; color: var(--muted-foreground); font-variant-numeric: tabular-nums; }
.chart .breath-top { grid-area: top; text-align: end; color: var(--ink); }
.chart .shares { grid-area: shares; display: grid; align-content: space-between; margin-block: -0.4rem; text-align: end; }
.chart .times { grid-area: times; display: flex; justify-content: space-between; }
.chart svg { grid-area: lines; width: 100%; border-radius: var(--radius); background: var(--muted); }
.chart polyline { fill: none; stroke: var(--ink); stroke-width: 1.1; stroke-linejoin: round; }

.figures { display: grid; gap: 0.1rem; }
.figures div { display: flex; align-items: center; gap: 0.5rem; }
.figures div::before { content: ""; width: 0.9rem; height: 2px; background: var(--ink); }
/* A count that has no line in the chart gets the key's mark. */
.figures :is(.count-plugged, .count-dead)::before { width: 0.65rem; height: 0.65rem; margin-inline: 0.125rem; border-radius: 50%; }
.figures dt { flex: 1; color: var(--muted-foreground); }
.figures dd { margin: 0; font-variant-numeric: tabular-nums; }

.accounts { display: flex; justify-content: space-between; padding-block: 0.5rem; border-block: 1px solid var(--border); }
.accounts span { display: grid; text-align: center; font-variant-numeric: tabular-nums; }

.key { display: grid; grid-template-columns: repeat(3, auto); gap: 0.2rem 0.5rem; padding: 0; list-style: none; font-size: 0.8rem; line-height: 1rem; color: var(--muted-foreground); }
.key li { display: flex; align-items: center; gap: 0.4rem; margin: 0; }
.key li::before { content: ""; width: 0.65rem; height: 0.65rem; border-radius: 50%; background: var(--ink); }
.key-water { --ink: #35b5ff; }
.key-taut { --ink: #ffc233; }
.key-breaking { --ink: #ff5236; }
.key-air { --ink: #e9e7df; }
.key-plugged, .count-plugged { --ink: #ff30b3; }
.key-link { --ink: #c48cff; }
.key-dead, .count-dead { --ink: #bcb3a6; }
.key .key-dead::before, .figures .count-dead::before { border-radius: 0; clip-path: polygon(0 0, 25% 0, 50% 40%, 80% 0, 100% 10%, 62% 60%, 62% 100%, 38% 100%, 38% 60%); }

.lens canvas { display: block; width: 100%; height: clamp(8rem, 100dvh - 39rem, 19rem); border-radius: var(--radius); background: black; }
/* The rows for the gauge and its figures keep their room while they're empty, so that nothing jumps. */
.lens figcaption { display: grid; grid-template: auto 0.35rem 1.2rem / 1fr auto; gap: 0.25rem; margin-top: 0.5rem; color: var(--foreground); font-variant-numeric: tabular-nums; }
.lens span, .lens small:last-child { text-align: end; }
.gauge { grid-column: 1 / -1; border-radius: 1rem; overflow: hidden; background: var(--muted); }
.gauge div { height: 100%; background: #35b5ff; }
.gauge.taut div { background: #ffc233; }
.gauge.breaking div { background: #ff5236; }

dialog.guide { width: min(38rem, 100vw - 2rem); }
.guide h2 { outline: none; }
.guide li { margin-block: 0.4rem; }
.guide .shortcuts { font-size: 0.85rem; }

@media (max-width: 50rem) {
  main { grid-template: "stage" min(100vw, 65dvh) "toolbar" auto "panel" auto / minmax(0, 1fr); height: auto; min-height: 100dvh; }
  aside { width: auto; border-right: 0; border-top: 1px solid var(--border); }
  .toolbar { column-gap: 0.75rem; padding-inline: 0.6rem; }
  .tools { width: 100%; }
  .dial.drought { order: 1; flex-basis: 70%; }
  .dial.sun { order: 3; flex-basis: 60%; }
  .toolbar > button { order: 2; }
  .planting, .hint { order: 4; }
  .tools button { padding-inline: 0.1rem; font-size: 0.7rem; }
}
