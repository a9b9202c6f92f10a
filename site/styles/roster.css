.roster {
  display: grid;
  grid-template-columns: repeat(auto-fit, minmax(8.5rem, 1fr));
  gap: 0.5rem;
  list-style: none;
}

.ticket {
  margin: 0;
  padding: 0.45rem 0.5rem 0.55rem;
  border-top: 4px solid var(--coat);
  border-radius: 0.5rem;
  background: #202140;
  font-size: 0.8rem;
  line-height: 1.4;
}

.ticket :is(h2, p, dl, dd) { margin: 0 }
.ticket h2 { flex: 1; font-size: 1rem; color: var(--cream) }
.ticket :is(.heading, .stage) { display: flex; align-items: center; justify-content: space-between }
.ticket .stage { margin-top: 0.3rem; font-weight: 700 }

/* The name and both buttons share a line, since a phone has no height to spare. */
.ticket .heading { flex-wrap: wrap; gap: 0.2rem }
.ticket button { width: min(27%, 3.25rem); min-width: max-content; padding-inline: 0.2rem }

.ticket .stop { margin-top: 0.15rem; white-space: nowrap; color: var(--haze) }
.ticket .stop.due { font-weight: 700; color: #7fd6c3 }
.ticket .stop.missed { font-weight: 700; color: #f59a93 }

.ticket.vacant {
  display: grid;
  place-items: center;
  min-height: 9rem;
  border: 2px dashed #41426b;
  background: none;
  font: italic 1.1rem var(--font-heading);
  color: var(--haze);
}

/* This stays on one line, so that the picture above doesn't jump as the words change. */
.activity {
  overflow: hidden;
  white-space: nowrap;
  text-overflow: ellipsis;
  font-size: 0.75rem;
  color: var(--brass);
}

.ticket dl { display: grid; grid-template-columns: 1fr auto; gap: 0; margin-top: 0.2rem }
.ticket :is(dt, dd) { font: inherit; font-variant-numeric: tabular-nums; color: var(--haze) }

.pips { display: flex; gap: 2px }
.pips span { width: 6px; height: 6px; border-radius: 50%; background: #41426b }
.pips .reached { background: var(--cream) }
