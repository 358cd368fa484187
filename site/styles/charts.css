.column-plot { display: block; width: 4rem; height: 4rem; margin: 0.2rem auto; overflow: visible }

.envelope {
  fill: color-mix(in srgb, var(--primary-text) 11%, transparent);
  stroke: var(--primary-text);
  stroke-linejoin: round;
}

.weight-limit { stroke: var(--muted-foreground); stroke-dasharray: 3 3; stroke-width: 0.75 }
.marker { fill: var(--verdict); stroke: var(--paper); stroke-linejoin: round }
