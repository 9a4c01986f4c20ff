.advice { flex: 1; outline: none }
.advice p { margin: 0 }
.advice .scroller { display: flex; flex: 1; flex-direction: column; padding: 0 12px 10px }
.advice .headline { font-size: 20px; font-weight: 700 }

/* Undo plan has no redo, so it mustn't turn up where Trim first was a moment ago. */
.advice > header .buttons { margin-left: auto }

.advice > footer {
  display: flex;
  align-items: center;
  justify-content: space-between;
  gap: 8px;
  padding: 7px 12px;
  border-top: 1px solid var(--line);
}

/* However many fixed starts it gives, the outcome leaves room for the list of changes. */
#outcome { max-height: 6.2em; overflow-y: auto; overflow-wrap: anywhere; scrollbar-width: thin }

.advice .accept { flex: none; background: var(--next); color: #04150c; font-weight: 700 }

.steps {
  display: grid;
  grid-template-columns: repeat(auto-fit, minmax(160px, 1fr));
  gap: 10px;
  margin: 12px 0 0;
  padding: 0;
  list-style: none;
}

.steps li {
  margin: 0;
  padding: 12px;
  background: var(--raised);
  border-radius: 8px;
  color: var(--dim);
}

.steps b { display: block; margin-bottom: 4px; color: var(--foreground); font-size: 15px }
.steps b::before { content: counter(list-item); margin-right: 8px; color: var(--caution) }

.no-plan {
  display: grid;
  justify-items: center;
  gap: 6px;
  margin: auto;
  padding: 8px 0 20px;
  color: var(--dim);
  overflow-wrap: anywhere;
  text-align: center;
}

.changes { margin: 0; padding: 0; list-style: none }

.changes li {
  display: grid;
  grid-template-columns: 72px minmax(0, 1fr) auto auto;
  align-items: center;
  gap: 8px;
  margin: 0;
}

.changes li + li { border-top: 1px solid var(--line) }
.changes .what, .late-tapes strong { overflow-wrap: anywhere }
.changes :is(small, button) { color: var(--dim) }

.verb {
  color: var(--next);
  font-size: 11px;
  font-weight: 700;
  text-transform: uppercase;
  white-space: nowrap;
}

.verb-drop { color: #ff8488 }
.verb-trim { color: var(--caution) }

.late-tapes p {
  display: flex;
  gap: 8px;
  margin-bottom: 6px;
  padding: 6px 10px;
  background: #3a2a08;
  border: 1px solid #8a671b;
  border-radius: 6px;
  color: #ffe2a3;
  font-size: 13px;
  line-height: 1.35;
}

.late-tapes svg { flex: none; margin-top: 2px }

.left-alone {
  display: flex;
  flex-wrap: wrap;
  align-items: center;
  gap: 6px;
  padding-top: 6px;
  color: var(--dim);
  font-size: 12px;
}

.left-alone button { max-width: 100% }
.left-alone button span { overflow: hidden; text-overflow: ellipsis }

.advice .unruly { margin-top: 14px }

.debrief .met { overflow-wrap: anywhere }

.debrief dl {
  display: grid;
  grid-template-columns: repeat(auto-fit, minmax(130px, 1fr));
  gap: 10px;
  margin: 12px 0;
}

.debrief dl > div { padding: 12px; background: var(--raised); border-radius: 8px }
.debrief dt { color: var(--dim); font-size: 13px }
.debrief dd { margin: 0; font-size: 28px; font-weight: 700 }
