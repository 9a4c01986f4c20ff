.panel.chart {
  --names: 208px;
  position: relative;
  grid-column: 1 / -1;
  gap: 3px;
  padding: 5px 12px 8px;
}

.lane { display: grid; grid-template-columns: var(--names) minmax(0, 1fr); align-items: center }
.lane-name { color: var(--dim); font-size: 12px }
#plan-lane .lane-name { color: var(--next) }

.track {
  position: relative;
  grid-column: -2;
  height: 22px;
  background: #0b0f17;
  border-radius: 4px;
}

.ruler .track { height: 16px; background: none }

/* A time is centred on its second, unless that would push it out of the panel. */
.ruler span {
  position: absolute;
  left: max(var(--at), 1em - var(--names));
  translate: -50%;
  color: var(--dim);
  font-size: 11px;
}

.ruler span:first-child { color: #fff; font-weight: 700 }

.block {
  position: absolute;
  container-type: inline-size;
  height: 100%;
  overflow: hidden;
  background: var(--kind);
  border-radius: 3px;
  box-shadow: inset -1px 0 var(--room);
  color: var(--room);
  font-size: 11px;
  font-weight: 600;
  line-height: 22px;
}

.track .block:focus-visible { z-index: 1; outline: 2px solid #fff }

.block span {
  display: block;
  padding: 0 4px;
  overflow: hidden;
  text-overflow: ellipsis;
  white-space: nowrap;
}

.block.kind-report.phase-talk { background: #7a62b8 }

.block.loading {
  background: repeating-linear-gradient(135deg, #4b3f75 0 4px, #2d2749 0 8px);
  color: #e2d7ff;
}

.block.phase-wait, .block.late {
  background: repeating-linear-gradient(135deg, var(--caution) 0 4px, #d19417 0 8px);
  color: #000;
}

.block.phase-hold {
  background: repeating-linear-gradient(135deg, #566178 0 4px, #3b4458 0 8px);
  color: #fff;
}

#fixed-lane .track { background: none }

.block.fixed {
  min-width: 4px;
  border-left: 4px solid #fff;
  border-radius: 0;
  box-shadow: none;
  color: #fff;
}

.block.cued { background: linear-gradient(#5d4f8f 0 0) center / 100% 2px no-repeat }
.block.cued span { display: none }
@container (width < 36px) { .block span { display: none } }

.markers {
  position: absolute;
  inset: 21px 12px 5px calc(var(--names) + 12px);
  pointer-events: none;
}

.playhead {
  position: absolute;
  height: 100%;
  background: #12172266;
  border-right: 2px solid var(--on-air);
}

.fixed-line { position: absolute; height: 100%; border-left: 1px dashed #fff }

.past-the-hour {
  position: absolute;
  right: 0;
  height: 100%;
  background: #ff525726;
  border-left: 2px solid #fff;
}

.deck {
  display: flex;
  align-items: center;
  gap: 7px;
  height: 30px;
  padding-right: 8px;
  font-size: 12px;
  line-height: 1.2;
}

.deck b { flex: none; width: 12px; color: #b99bff; font-size: 15px }
.deck > svg { flex: none; width: 48px; height: 27px; border-radius: 3px }
.deck div { min-width: 0 }
.deck div span { display: block; overflow: hidden; text-overflow: ellipsis; white-space: nowrap }

.activity { color: var(--dim); font-size: 11px; font-variant-numeric: tabular-nums }
.activity-loading { color: var(--caution) }
.activity-cued { color: var(--next) }
.activity-playing { color: #ff8488 }
