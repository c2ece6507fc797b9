@import "stet/look";
@palette { color: #3fb6f0; gray: cool }

:root { --font-size: 14px; }
html, body { margin: 0; height: 100%; }

main {
  display: grid;
  grid-template: "panel stage" minmax(0, 1fr) "panel toolbar" auto / auto minmax(0, 1fr);
  height: 100dvh;
}

.stage { grid-area: stage; position: relative; overflow: hidden; }
.stage canvas { position: absolute; inset: 0; width: 100%; height: 100%; touch-action: none; }
.stage canvas.over-sun { cursor: grab; }
.stage .alert { position: absolute; inset: 1rem 1rem auto; }

.toolbar {
  grid-area: toolbar;
  display: flex;
  flex-wrap: wrap;
  align-items: center;
  gap: 0.5rem 1.5rem;
  padding: 0.6rem 1rem;
  border-top: 1px solid var(--border);
}

.dial { flex: 1 1 11rem; display: grid; grid-template-columns: auto 1fr auto; align-items: center; gap: 0.1rem 0.5rem; }
.dial .number { color: var(--muted-foreground); text-align: start; }
.dial .auto { color: var(--muted-foreground); font-weight: normal; }
.dial input[type=range] { grid-column: 1 / -1; width: 100%; }
.dial.drought input { accent-color: #e0a35c; }
.dial.sun input { accent-color: #ffd95e; }

.tools { height: auto; }
.tools button { flex: 1; flex-direction: column; gap: 0.1rem; height: auto; padding: 0.35rem 0.6rem; font-size: 0.8rem; }
.tools button[aria-pressed=true] { color: var(--primary-text); }
.hint { flex: 1 0 100%; display: flex; align-items: center; gap: 0.75rem; min-height: 1.75rem; margin: 0; color: var(--muted-foreground); }
