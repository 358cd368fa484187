html, body { background: var(--snow) }

.app { --gutter: max(clamp(0.6rem, 2vw, 1.5rem), 50vw - 48rem) }

.screen {
  display: grid;
  margin: 0;
  grid-template-columns: minmax(0, 1fr);
  gap: 1rem;
  padding: 1rem var(--gutter);
}

.masthead {
  display: flex;
  flex-wrap: wrap;
  align-items: center;
  gap: 0.6rem 2rem;
  padding: 0.8rem var(--gutter);
  border-bottom: 3px solid #f08a24;
  background: var(--night);
  color: #fff;
}

.masthead hgroup { margin: 0 auto 0 0 }
.masthead h1 { font-size: 1.4rem; letter-spacing: 0.01em }

.masthead p {
  display: flex;
  flex-wrap: wrap;
  align-items: center;
  gap: 0.2rem 0.6rem;
  color: #c3d6e0;
}

.screens { margin: 0; border: 0; box-shadow: none }
.screens [role="tab"] { font-size: 1rem; font-weight: 600 }

.toolbar { display: flex; gap: 0.2rem }
.toolbar button { color: #dce9ef }
.toolbar button:is(:hover, :not(.ghost)) { background: #ffffff22 }

.fictional {
  padding: 0.1rem 0.5rem;
  border-radius: 3px;
  background: #ffd257;
  color: #332400;
  font-size: 0.7rem;
  letter-spacing: 0.04em;
  text-transform: uppercase;
}

.panel {
  overflow: clip;
  border: 1px solid var(--border);
  border-radius: 10px;
  outline: none;
  background: var(--paper);
}

.panel > header {
  display: flex;
  flex-wrap: wrap;
  align-items: center;
  gap: 0.5rem;
  padding: 0.6rem 0.8rem;
}

.panel > header > :first-child { margin: 0 auto 0 0 }
.panel h2 { font-size: 1.1rem }

input.figure { width: 4.6rem; font-variant-numeric: tabular-nums; text-align: right }

.app :is(input, select).missing {
  border-color: var(--incomplete);
  background-color: color-mix(in srgb, #f2c14e 22%, var(--paper));
}

.app input:invalid { outline: 2px solid var(--failing) }

.hint { color: var(--muted-foreground); font-size: 0.85rem }

.app > footer {
  display: flex;
  flex-wrap: wrap;
  align-items: baseline;
  justify-content: space-between;
  gap: 0 2rem;
  padding: 0 var(--gutter) 2rem;
}

@media (width < 30rem) {
  .panel > header > :first-child { width: 100% }
}
