.monitors { display: grid; flex: none; grid-template-columns: repeat(2, minmax(0, 1fr)); gap: 10px }

.monitor {
  --tally: #566178;
  overflow: hidden;
  background: #000;
  border: 2px solid var(--tally);
  border-radius: 10px;
}

#on-air.lit { --tally: var(--on-air); box-shadow: 0 0 24px -4px #ff525780 }
#next-up.lit { --tally: var(--next) }

.monitor footer {
  display: flex;
  flex-wrap: wrap;
  align-items: center;
  gap: 0 8px;
  min-height: 32px;
  padding: 4px 8px;
}

.monitor h2 {
  margin: 0;
  padding: 2px 7px;
  background: var(--tally);
  border-radius: 3px;
  color: #000;
  font-size: 11px;
  font-weight: 800;
  letter-spacing: 0.05em;
  text-transform: uppercase;
}

.monitor:not(.lit) h2 { color: #fff }
.monitor .source { flex: 1; color: var(--dim); font-size: 12px; white-space: nowrap }
.monitor .time { font-size: 15px; font-weight: 700 }
.monitor .ending { color: var(--caution) }

/* Captions are sized by the screen's width, so that they scale with its picture. */
.screen {
  position: relative;
  container-type: inline-size;
  overflow: hidden;
  aspect-ratio: 16 / 9;
  line-height: 1.25;
}

.screen > svg { position: absolute; inset: 0; width: 100%; height: 100% }

.lower-third { position: absolute; inset: auto 4cqw 3cqw; display: grid; justify-items: start }

.lower-third > * {
  max-width: 92cqw;
  padding: 0.6cqw 2cqw;
  overflow: hidden;
  text-overflow: ellipsis;
  white-space: nowrap;
}

.lower-third strong { background: #c4161f; color: #fff; font-size: 4.6cqw }
.lower-third span { background: #fffffff0; color: #14161c; font-size: 3.4cqw }

.live-bug {
  position: absolute;
  top: 3cqw;
  right: 3cqw;
  padding: 0.4cqw 1.8cqw;
  background: #c4161f;
  color: #fff;
  font-size: 3.4cqw;
  font-weight: 800;
  text-transform: uppercase;
}

.caption-card { position: absolute; inset: 0; display: grid; place-items: center }

.caption-card p {
  display: grid;
  margin: 0;
  padding: 2.5cqw 6cqw;
  background: #000000e0;
  color: #fff;
  font-size: 4cqw;
  text-align: center;
}

.caption-card strong { font-size: 6.5cqw; letter-spacing: 0.05em; text-transform: uppercase }

.bars {
  background:
    linear-gradient(90deg, #000, #ddd) bottom / 100% 16% no-repeat,
    linear-gradient(90deg, #b4b4b4 14.3%, #b4b41e 0 28.6%, #1eb4b4 0 42.9%, #1eb41e 0 57.1%, #b41eb4 0 71.4%, #b41e1e 0 85.7%, #1e1eb4 0);
}

@media (prefers-reduced-motion: no-preference) {
  .drift { animation: drift 4s ease-in-out infinite alternate }
  .bob { animation: bob 1.3s ease-in-out infinite alternate }
  .pulse { animation: pulse 1.6s ease-in-out infinite alternate }
  .spin { animation: spin 9s linear infinite }
  .talk { animation: talk 0.7s linear infinite }

  /* Pictures move only on the on-air monitor, and only while the clock runs. */
  svg :is(.drift, .bob, .pulse, .spin, .talk) {
    transform-box: fill-box;
    transform-origin: center;
    animation-play-state: var(--motion, paused);
  }

  .rolling { --motion: running }
}

@keyframes drift { to { translate: 18px 0 } }
@keyframes bob { to { translate: 0 4px; rotate: 6deg } }
@keyframes pulse { to { opacity: 0.08 } }
@keyframes spin { to { rotate: 1turn } }
@keyframes talk { 20%, 75% { scale: 0.9 0.3 } 45% { scale: 0.75 1.1 } }
