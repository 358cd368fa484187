.stops {
  display: grid;
  grid-template-columns: repeat(auto-fill, minmax(14rem, 1fr));
  gap: 0.6rem;
  margin: 0;
  padding: 0 0.8rem 0.8rem;
}

.stops > li {
  position: relative;
  display: block;
  padding: 0.5rem;
  border: 1px solid var(--border);
  border-radius: var(--radius);
  background: var(--tint);
}

/* This is the handle that extra/sortable draws. */
.stops > li > button { position: absolute; top: 0.6rem; left: 0.2rem }

.stop header { display: flex; align-items: center; gap: 0.35rem; padding-left: 1.6rem }
.stop header input { flex: 1; width: 0; font-weight: 600 }

.stop-number {
  flex: none;
  width: 1.5rem;
  border-radius: 50%;
  background: var(--primary);
  color: var(--primary-foreground);
  font-size: 0.8rem;
  font-weight: 700;
  line-height: 1.5rem;
  text-align: center;
}

.strip-limit {
  display: flex;
  align-items: center;
  gap: 0.4rem;
  margin: 0.4rem 0.3rem 0;
  font-size: 0.85rem;
  font-weight: 700;
}

.strip-limit .figure { width: 5.4rem }

.stop dl {
  display: grid;
  grid-template-columns: minmax(2rem, auto) minmax(0, 1fr);
  gap: 0.2rem 0.5rem;
  margin: 0.5rem 0.3rem 0;
  font-size: 0.85rem;
}

.stop dt { grid-column: 1; font-size: inherit; font-weight: 700 }

.stop dd {
  display: flex;
  grid-column: 2;
  justify-content: space-between;
  gap: 0.5rem;
  margin: 0;
  padding-left: 0.4rem;
  border-left: 3px solid var(--stowed, transparent);
  overflow: hidden;
}

.stop small { color: var(--muted-foreground); font-size: 0.8rem; text-align: right }

/* On the ramp, what stays mustn't be read as more of what goes on. */
.stop dt:has(+ .stays), .stop .stays { color: var(--incomplete); font-weight: 700 }
.stop .stays small { font-weight: 400 }
.stop dt:has(+ .stays), .stop dt + .stays { margin-top: 0.4rem }
