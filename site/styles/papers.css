.papers { display: grid; grid-template-columns: minmax(0, 1fr); gap: 1rem }

@media (min-width: 60rem) {
  .papers { grid-template-columns: repeat(2, minmax(0, 1fr)) }
}

.papers .hint { margin: 0 0.8rem 0.5rem }

.standing {
  display: flex;
  flex-wrap: wrap;
  align-items: center;
  justify-content: space-between;
  gap: 0.5rem 1rem;
  max-width: none;
  margin: 0;
  min-height: 3.4rem;
  padding: 0.6rem 0.8rem;
  border: 1px solid var(--verdict);
  border-radius: 10px;
  background: color-mix(in srgb, var(--verdict) 8%, var(--paper));
}

.standing p { flex: 1 1 20rem; margin: 0 }

.figures {
  display: grid;
  grid-template-columns: repeat(2, minmax(0, 1fr));
  align-items: end;
  gap: 0.9rem;
  padding: 0 0.8rem 0.8rem;
}

.figures label { display: grid; grid-template-columns: minmax(0, 1fr); gap: 0.35rem; margin: 0 }

.papers-table { margin: 0; padding: 0 0.5rem 0.5rem }
.papers-table tr { --row-background: var(--paper) }
.papers-table :is(th, td) { height: auto; padding: 0.25rem 0.3rem; background: var(--paper) }
.papers-table td { text-align: right }
.papers-table .stowage { width: 100%; min-width: 7rem; border-left: 4px solid var(--stowed) }

.envelope-preview .chart { max-height: 17rem; margin-bottom: 0.8rem }
