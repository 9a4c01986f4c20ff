.clocks { display: flex; gap: 6px; margin: 0 }

.clocks > div {
  min-width: 124px;
  padding: 4px 14px;
  background: #000;
  border: 1px solid var(--line);
  border-radius: 8px;
  text-align: center;
}

.clocks dt { color: var(--dim); font-size: 11px; font-weight: 400 }
.clocks dd { margin: 0; font-size: 25px; font-weight: 700; line-height: 1.15 }

.clocks > .verdict {
  min-width: 196px;
  background: color-mix(in srgb, currentcolor 12%, #000);
  border-color: currentcolor;
}

.clocks:has(#next-fixed) { flex-wrap: wrap; justify-content: center }
#next-fixed { min-width: 0; max-width: 300px; border-color: currentcolor }
#next-fixed dt { display: flex; justify-content: center; white-space: pre }
#next-fixed .title { overflow: hidden; color: var(--foreground); text-overflow: ellipsis }
#next-fixed dd { font-size: 18px; line-height: 1.6 }
#next-fixed .countdown { margin-right: 0.4em }
#next-fixed .countdown:not(.over) { color: var(--foreground) }

.panel.transport {
  flex: none;
  flex-flow: row wrap;
  justify-content: space-between;
  gap: 8px;
  padding: 8px;
}

.transport .play { min-width: 144px }

.transport .hint {
  width: 58px;
  color: var(--dim);
  font-size: 11px;
  line-height: 1.15;
  text-align: right;
}

.transport .extend { padding-inline: 8px; color: var(--caution); font-size: 13px }
.transport .take { border-color: var(--on-air); color: #ff9295; font-weight: 700 }
