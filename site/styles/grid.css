/* These keep a tick under her pointer. A scrollbar that came or went would move it sideways. */
@media screen {
  html { overflow-y: scroll }
  .steady { padding-top: var(--room-above) }

  .steady::after {
    content: "";
    position: absolute;
    top: 0;
    left: 0;
    width: 1px;
    height: var(--least-page-height);
  }
}

.load-grid {
  margin: 0;
  padding: 0;
  background: var(--paper);
  font-size: 0.85rem;
  font-variant-numeric: tabular-nums;
}

.load-grid tr { --row-background: var(--tint) }
.load-grid .load { --row-background: var(--paper) }

.load-grid :is(th, td) {
  height: 2.1rem;
  padding: 0.1rem 0.25rem;
  background: var(--row-background);
  font-size: 0.85rem;
}

.load-grid tr > :first-child { position: sticky; left: 0; z-index: 1; padding-left: 0.8rem }

/* Whatever takes the focus is scrolled clear of that pinned column. */
.load-grid { scroll-padding-left: 12rem }

.load-grid thead th:not(.phase) { text-align: left }
.load-grid thead tr > :first-child { z-index: 3 }
.load-grid tbody th { color: var(--foreground); font-weight: 600 }
.load-grid .note { color: var(--muted-foreground); white-space: normal }

.load-grid :is(.phase, .leg) { text-align: center }
.load-grid :is(.takeoff, .leg) { border-left: 1px solid var(--border) }
.load-grid .phase { min-width: 4.85rem; padding-inline: 0.2rem }
.load-grid th.phase { padding-block: 0.4rem; color: var(--foreground) }

.load-grid th.phase small {
  display: block;
  max-width: 4.4rem;
  margin-inline: auto;
  overflow: hidden;
  color: var(--muted-foreground);
  font-weight: 400;
  text-overflow: ellipsis;
}

.load-grid :is(input:not([type="checkbox"]), select) {
  height: 1.75rem;
  min-height: 0;
  padding-block: 0;
  padding-left: 0.4rem;
  border-color: var(--border);
  border-radius: 5px;
  box-shadow: none;
  font-size: inherit;
}

.load-grid :is(input, select):focus-visible:valid { outline: 2px solid var(--primary-text) }
.load-grid input.figure { width: 4rem; padding-right: 0.4rem }

/* The browser's own arrow is narrower than the look's, which lets four legs fit a laptop. */
.load-grid select {
  width: 6.6rem;
  min-width: 100%;
  padding-right: 0;
  background-image: none;
  text-overflow: ellipsis;
  appearance: auto;
}

/* It's as wide as the longest name, up to 20 of the widest letters. */
.load-grid select.stowage {
  width: auto;
  max-width: 23em;
  border-left: 4px solid var(--stowed, var(--incomplete));
}

.load-grid td label {
  display: inline-flex;
  align-items: center;
  gap: 0.4rem;
  color: inherit;
  font: inherit;
  vertical-align: middle;
}

/* Its words change with its tick, which would move if they were centered. */
.load-grid .refueling label { min-width: 8rem }

.load-grid :is(.refueling, .total-weight) > * { border-top: 2px solid var(--input) }

.load-name { display: flex; align-items: center; gap: 0.3rem; color: var(--muted-foreground) }
.load-name > * { flex: none }
.load-name input { flex: 1 0 auto; width: 6.5rem; color: var(--foreground); font-weight: 600 }

.load-grid thead th.leave { width: 3.4rem; text-align: center; white-space: normal }
.load-grid td.leave label { display: flex; justify-content: center; height: 1.75rem }

/* Unless they're positioned, 60 ticks make Chromium about 40% slower at each edit. */
.load-grid .leave input { position: relative }

/* A load that's left behind needs none of its figures. */
.app .load-grid .stays .missing { border-color: var(--border); background-color: transparent }
.load-grid .stays .leg { padding-left: 0.8rem; font-weight: 700 }

.load-grid .stays .leg,
.load-grid .unrouted { color: var(--incomplete); text-align: left }
.load-grid .ride { padding: 0 }

/* The negative margin carries a bar across the line between two legs. */
.ride .bar {
  position: relative;
  display: block;
  margin-left: -1px;
  background: color-mix(in srgb, var(--stowed, gray) 26%, var(--paper));
  line-height: 1.4rem;
}

.ride .boards {
  margin-left: 0.5rem;
  border-start-start-radius: 1rem;
  border-end-start-radius: 1rem;
}

.ride .leaves { margin-right: 0.5rem; border-start-end-radius: 1rem; border-end-end-radius: 1rem }

.ride .unweighed {
  background: repeating-linear-gradient(135deg, #f2c14e66 0 6px, #f2c14e22 6px 12px);
  font-weight: 700;
}

.load-grid :is(.total-weight, .balance-point) .phase { font-size: 0.95rem; font-weight: 600 }
.load-grid .results button { gap: 0.3rem; padding-inline: 0.2rem; font-size: 0.8rem }
.load-grid .out { text-decoration: underline wavy; text-underline-offset: 0.25em }

/* On a phone, the pinned column has to leave room for a whole leg beside it. */
@media (width < 30rem) {
  .load-grid tr > :first-child { padding-inline: 0.3rem 0 }
  .load-name { gap: 0 }
  .load-name > svg { display: none }
  .load-name input { width: 6rem }
}
