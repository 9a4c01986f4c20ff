@import "stet/look";
@import "./styles/advice.css";
@import "./styles/chart.css";
@import "./styles/gallery.css";
@import "./styles/monitors.css";
@import "./styles/rundown.css";
@import "./styles/narrow.css";

@palette { color: #3f8cff; gray: cool }

/* A gallery is a dark room, in which red means on air and green means next. */
:root {
  --font-size: 14px;
  --radius: 6px;
  --room: #090c12;
  --panel: #121722;
  --raised: #1b2230;
  --line: #273044;
  --dim: #97a3b9;
  --on-air: #ff5257;
  --next: #3ddc8b;
  --caution: #ffc145;
  --digits: ui-monospace, "SF Mono", "Cascadia Mono", Menlo, Consolas, monospace;
}

.kind-presenter { --kind: #6fb1ff }
.kind-report { --kind: #b99bff }
.kind-interview { --kind: #ff9f5a }

html, body { background: var(--room) }

.time { font-family: var(--digits); font-variant-numeric: tabular-nums; white-space: nowrap }

.panel {
  display: flex;
  flex-direction: column;
  min-width: 0;
  min-height: 0;
  background: var(--panel);
  border: 1px solid var(--line);
  border-radius: 10px;
}

.panel > header {
  display: flex;
  flex-wrap: wrap;
  align-items: center;
  gap: 6px;
  min-height: 44px;
  padding: 6px 12px;
}

.panel h2 {
  margin: 0 auto 0 0;
  color: var(--dim);
  font-size: 12px;
  font-weight: 700;
  letter-spacing: 0.09em;
  text-transform: uppercase;
}

.scroller { position: relative; overflow-y: auto; scrollbar-width: thin }
.buttons { display: flex; align-items: center; gap: 6px }

.over { color: var(--on-air) }
.under { color: var(--caution) }
.on-time { color: var(--next) }

.app {
  display: flex;
  flex-direction: column;
  gap: 10px;
  max-width: 1800px;
  margin: auto;
  padding: 10px 14px;
  background: none;
}

.app > main {
  display: grid;
  flex: 1;
  grid-template-columns: minmax(0, 1fr);
  gap: 10px;
  min-height: 0;
}

.gallery { display: flex; flex-direction: column; gap: 10px; min-height: 0 }

.masthead { display: grid; grid-template-columns: 1fr auto 1fr; align-items: center; gap: 8px }
.masthead > .buttons { justify-content: end }

.masthead h1 {
  display: flex;
  flex-wrap: wrap;
  align-items: center;
  gap: 2px 10px;
  margin: 0;
  color: var(--dim);
  font-size: 15px;
  font-weight: 400;
}

.masthead h1 b {
  padding: 5px 9px;
  background: #d3202b;
  color: #fff;
  font-size: 17px;
  font-weight: 800;
  letter-spacing: 0.04em;
  text-transform: uppercase;
}

/* With enough room, everything is in sight at once and the lists scroll by themselves. */
@media screen and (min-width: 1100px) {
  .app { height: 100dvh }

  /* The first row always has room for the monitors, which grow with the width, and for a plan. */
  .app > main {
    grid-template: minmax(calc(min(15.5vw, 280px) + 355px), 1fr) max-content / minmax(0, 5fr) minmax(570px, 4fr);
  }
}

/* A toast may name many stories, whose titles may be long. */
.toast { max-height: 40dvh; align-items: start; overflow-y: auto; overflow-wrap: anywhere }

dialog.editor { width: 34rem; background: var(--panel) }

.fields {
  display: grid;
  grid-template-columns: repeat(auto-fill, minmax(130px, 1fr));
  align-items: start;
  gap: 12px;
}

.fields > svg { width: 106px; height: 60px; border-radius: 6px }
