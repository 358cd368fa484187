/* The tabs wrap rather than scroll, so that a failing leg is never out of sight. */
.leg-tabs {
  display: flex;
  flex-wrap: wrap;
  gap: 0;
  margin: 0 -1px 0 0;
  padding: 0;
  border: 0;
  box-shadow: none;
}

.leg-tabs [role="tab"] {
  display: grid;
  flex: 1 0 10.5rem;
  min-width: 0;
  grid-template-columns: auto 1fr;
  gap: 0.1rem 0.6rem;
  height: auto;
  margin: 0;
  padding: 0.6rem 0.2rem 0.6rem 0.8rem;
  border: solid var(--border);
  border-width: 0 1px 1px 0;
  border-radius: 0;
  outline-offset: -3px;
  background: var(--tint);
  box-shadow: none;
  text-align: left;
}

.leg-tabs [role="tab"][aria-selected="true"] {
  border-bottom-color: transparent;
  background: var(--paper);
  box-shadow: inset 0 3px var(--primary-text);
}

.leg-number { color: var(--muted-foreground) }

.leg-name {
  grid-column: 1 / -1;
  overflow: hidden;
  color: var(--foreground);
  font-weight: 600;
  text-overflow: ellipsis;
}

.left-behind {
  display: flex;
  gap: 0.5rem;
  margin: 0;
  padding: 0.3rem 1rem;
  background: color-mix(in srgb, var(--incomplete) 12%, var(--paper));
  color: var(--incomplete);
  font-size: 0.9rem;
  font-weight: 700;
  line-height: 1.4rem;
  overflow-wrap: anywhere;
}

.left-behind svg { flex: none; height: 1.4rem }

.leg-panel {
  display: grid;
  grid-template-columns: minmax(0, 1fr);
  gap: 1.2rem;
  margin: 0;
  padding: 1rem;
}

/* Until the aircraft is complete, there's only a message and a button. */
.leg-panel:has(> button) { grid-template: none / minmax(0, 26rem); gap: 0.6rem }

.report { display: flex; flex-direction: column; gap: 0.6rem; outline: none }

.findings {
  padding: 0.6rem 0.8rem;
  border-radius: var(--radius);
  background: color-mix(in srgb, var(--verdict) 10%, var(--paper));
}

.findings h2 { color: var(--verdict) }
.findings p { margin: 0.2rem 0 0; font-size: 0.9rem }
.findings .draining { color: var(--incomplete); font-weight: 700 }

.report h3 { margin: 0.3rem 0 0; font-size: 0.95rem }
.report h3 small { color: var(--muted-foreground); font-weight: 400 }

:is(.moves, .ways) { margin: 0; padding: 0; list-style: none }

:is(.moves, .ways) li {
  display: flex;
  align-items: center;
  gap: 0.6rem;
  margin: 0;
  padding: 0.35rem 0.4rem;
  border-top: 1px solid var(--border);
  font-size: 0.9rem;
  line-height: 1.3;
}

:is(.moves, .ways) li:hover { background: var(--tint) }
:is(.moves, .ways) li > div { flex: 1 }
:is(.moves, .ways) small { display: block; color: var(--muted-foreground); font-size: 0.8rem }

/* A way takes one line where it can, so that more of them fit under the findings and the advice. */
.ways li > div { display: flex; flex-wrap: wrap; align-items: baseline; column-gap: 0.5rem }
.report > .hint { margin: 0; line-height: 1.3 }
.report > .advice { margin-top: -0.4rem }

.more-below { display: none }

.margins { display: grid; grid-template-columns: 1fr auto; gap: 0; padding-inline: 0.8rem }
.margins > * { margin: 0; padding-block: 0.65rem; border-bottom: 1px solid var(--border) }
.margins dd { font-weight: 700; text-align: right }

/* The height is fixed, so that the grid below doesn't jump while she's typing in it. */
@media screen and (min-width: 48rem) {
  .leg-panel {
    --height: 21rem;
    grid-template: var(--height) / minmax(0, 1fr) minmax(0, 1fr) minmax(0, 1.3fr);
  }

  .left-behind + .leg-panel { --height: 19rem }
  .report { margin-bottom: -1rem; overflow-y: auto; scroll-padding-bottom: 1.2rem }
  .ways li { padding-block: 0.15rem }

  /* Nor may the browser scroll the page to follow something that moves inside the report. */
  .report { overflow-anchor: none }

  /* Many laptops hide their scrollbars. This strip sticks in the panel's padding while there's more
     to see, and otherwise rests at the report's end, where a blank one covers it. */
  .more-below {
    position: sticky;
    bottom: 0;
    display: flex;
    flex: none;
    align-items: center;
    justify-content: center;
    gap: 0.3rem;
    height: 1rem;
    margin: -0.6rem 0 0;
    border-radius: 4px 4px 0 0;
    background: var(--primary);
    color: var(--primary-foreground);
    font-size: 0.75rem;
    font-weight: 700;
    line-height: 1;
  }

  .report::after {
    content: "";
    position: relative;
    flex: none;
    height: 1rem;
    margin-top: -1.6rem;
    background: var(--paper);
  }
}

@media screen and (48rem <= width < 72rem) {
  .leg-panel { grid-template: var(--height) 10rem / minmax(0, 1fr) minmax(0, 1fr) }
  .cabin { grid-column: 1 / -1 }
  .side-view { display: none }
}
