.story-grid {
  display: grid;
  flex: 1;
  grid-template-columns: 40px minmax(0, 1fr) 48px 64px 64px 58px;
  align-items: center;
  gap: 0 8px;
}

.headings {
  flex: none;
  padding: 0 8px 6px 32px;
  color: var(--dim);
  font-size: 11.5px;
  text-align: right;
  white-space: nowrap;
}

.headings .about { grid-column: span 2; text-align: left }

.rundown { outline: none }
.stories { display: block; min-height: 0; margin: 0; padding: 0; list-style: none }

.stories > li {
  display: flex;
  align-items: center;
  gap: 2px;
  margin: 0;
  padding: 0 8px 0 4px;
  background: var(--panel);
  border: 0;
  border-top: 1px solid var(--line);
  border-radius: 0;
}

.stories > li > button { flex: none; width: 26px; min-width: 0; margin: 0 }

/* A story that goes on air while another is in hand stays in the same list, but can't be moved. */
.stories > li:has(.current, .aired) > button { visibility: hidden }

/* rundown.stet counts on this height when it scrolls to the story on air. */
.stories.reached > li { height: 43px; padding-left: 32px }

/* That leaves one line for the details, so a fixed start or a wait runs on under the times. */
@media (width >= 680px) {
  .reached .details { flex-wrap: nowrap; overflow: hidden; white-space: nowrap }

  .reached .story:has(.fixed-start, .waits) {
    align-content: center;

    & .kind { grid-row: span 2 }
    & .about { display: contents }
    & .details { grid-area: 2 / 2 / 3 / -1 }
  }
}

.story { min-height: 42px; padding: 3px 0; line-height: 1.25 }

.story .title {
  display: block;
  overflow: hidden;
  font-weight: 600;
  text-overflow: ellipsis;
  white-space: nowrap;
}

.story .time { font-size: 12.5px; text-align: right }
.story .actions { display: flex; justify-content: end }
.story .actions button { color: var(--dim) }
.story .back-time { color: var(--dim) }

.kind {
  padding: 3px 0;
  background: color-mix(in srgb, var(--kind) 16%, transparent);
  border-radius: 4px;
  color: var(--kind);
  font-size: 10px;
  font-weight: 700;
  text-align: center;
  text-transform: uppercase;
}

.details {
  display: flex;
  flex-wrap: wrap;
  align-items: center;
  gap: 1px 6px;
  color: var(--dim);
  font-size: 11.5px;
}

.details .channel {
  padding: 0 4px;
  background: #b99bff;
  border-radius: 3px;
  color: var(--room);
  font-size: 10.5px;
}

.details .fixed-start { color: var(--foreground) }
.details .mark { color: #6fd6d0 }

.rundown .scroller { border-radius: 0 0 10px 10px }

.stories > li:has(.current) {
  background: color-mix(in srgb, var(--on-air) 20%, var(--panel));
  box-shadow: inset 4px 0 var(--on-air);
}

.story.aired { opacity: 0.55 }
.story.dropped :is(.title, .breakdown) { color: var(--dim); text-decoration: line-through }
.story .title-line { display: flex; align-items: baseline; gap: 8px }
.story .verb { font-size: 11.5px; text-transform: none }
.story .gone { grid-column: 3 / -2; color: var(--dim); font-size: 12px; text-align: center }
.story :is(.changed, .waits) { color: var(--caution) }

.rundown .as-run { min-height: 0; margin: 0 0 8px; border: 0; font-variant-numeric: tabular-nums }
.as-run tr { --row-background: var(--panel) }
.as-run th { background: var(--panel) }

/* A long title is cut short, so a wait or a hold has a line to itself. */
.as-run small { display: block; white-space: normal }
