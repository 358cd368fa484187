.cabin { display: flex; flex-direction: column; gap: 0.4rem; min-height: 0 }
.cabin > .hint { margin: 0; font-size: 0.8rem; text-align: center }

.compartments { display: flex; flex: 1; gap: 0.3rem; min-height: 0; overflow-x: auto }

@media (width < 48rem) {
  .compartments { flex-wrap: wrap }
}

.compartment {
  display: flex;
  flex: 1 0 5.3rem;
  flex-direction: column;
  min-width: 0;
  padding: 0.25rem;
  border-top: 3px solid var(--stowed);
  border-radius: 0 0 6px 6px;
  background: color-mix(in srgb, var(--stowed) 11%, var(--paper));
}

.compartment :is(h3, p) {
  flex: none;
  margin: 0;
  font-size: 0.78rem;
  line-height: 1.3;
  text-align: center;
}

.compartment h3 { overflow-wrap: anywhere }
.compartment span { overflow: hidden; text-overflow: ellipsis; white-space: nowrap }

.compartment ul {
  flex: 1;
  align-content: start;
  gap: 0.2rem;
  min-height: 2.5rem;
  margin-top: 0.25rem;
  overflow-y: auto;
}

.compartment li {
  position: relative;
  display: block;
  flex: none;
  min-width: 0;
  min-height: 0;
  padding: 0.15rem 0.35rem;
  border: 1px solid var(--border);
  border-radius: 5px;
  background: var(--paper);
  font-size: 0.78rem;
  line-height: 1.25;
}

.compartment li span { display: block; font-weight: 600 }
.compartment li small { display: flex; align-items: center; gap: 0.2rem; font-size: inherit }

.compartment li > button {
  position: absolute;
  right: 0;
  bottom: 0;
  width: 1.3rem;
  height: 1.3rem;
  min-height: 0;
}

.side-view {
  flex: none;
  width: 100%;
  max-height: 9.4rem;
  border-radius: var(--radius);
  background: linear-gradient(light-dark(#bfe0f0, #0e2740), light-dark(#fdf0dc, #2c4c5e));
}

.far-range { fill: light-dark(#a9c2d4, #39566c) }
.snowcap { fill: light-dark(#fff, #9db6c7) }
.near-range { fill: light-dark(#7fa39f, #1d3c40) }

.airplane { transform-origin: 200px 80px; stroke-linecap: round; stroke-linejoin: round }
.tail-heavy { rotate: 5deg }
.nose-heavy { rotate: -4deg }

.hull { fill: #fff; stroke: var(--night); stroke-width: 1.5 }
.paint { fill: #f08a24; stroke: var(--night) }
.window { fill: #29506a }
.strut { fill: none; stroke: var(--night); stroke-width: 3 }
.tire { fill: #dfe6ea; stroke: var(--night); stroke-width: 10 }
.tail-wheel { stroke-width: 4 }
.propeller { fill: var(--night); opacity: 0.3 }
.disc { fill: var(--stowed); stroke: #fff; stroke-width: 1.5 }

@media (prefers-reduced-motion: no-preference) {
  .airplane { transition: rotate 0.6s }
  .disc { transition: r 0.4s }
}
