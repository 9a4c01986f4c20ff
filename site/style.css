@import "stet/look";
@import "./styles/rundown.css";

@palette { color: #3f8cff; gray: cool }

/* A gallery is a dark room, in which red means on air and green means next. */
:root {
  --font-size: 14px;
  --radius: 6px;
  --room: #090c12;
  --panel: #121722;
  --raised: #1b2230;
  --line: #273044;
  --dim: #97a3b9;
  --on-air: #ff5257;
  --next: #3ddc8b;
  --caution: #ffc145;
  --digits: ui-monospace, "SF Mono", "Cascadia Mono", Menlo, Consolas, monospace;
}

.kind-presenter { --kind: #6fb1ff }
.kind-report { --kind: #b99bff }
.kind-interview { --kind: #ff9f5a }

body { background: var(--room) }

.time { font-family: var(--digits); font-variant-numeric: tabular-nums; white-space: nowrap }

.panel {
  display: flex;
  flex-direction: column;
  min-width: 0;
  min-height: 0;
  background: var(--panel);
  border: 1px solid var(--line);
  border-radius: 10px;
}

.panel > header { display: flex; flex-wrap: wrap; align-items: center; gap: 6px; min-height: 44px; padding: 6px 12px }

.panel h2 {
  margin: 0 auto 0 0;
  color: var(--dim);
  font-size: 12px;
  font-weight: 700;
  letter-spacing: 0.09em;
  text-transform: uppercase;
}
