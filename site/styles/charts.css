.column-plot { display: block; width: 4rem; height: 4rem; margin: 0.2rem auto; overflow: visible }

.envelope {
  fill: color-mix(in srgb, var(--primary-text) 11%, transparent);
  stroke: var(--primary-text);
  stroke-linejoin: round;
}

.weight-limit { stroke: var(--muted-foreground); stroke-dasharray: 3 3; stroke-width: 0.75 }
.marker { fill: var(--verdict); stroke: var(--paper); stroke-linejoin: round }

.leg-chart { display: flex; flex-direction: column; gap: 0.3rem; min-height: 0; margin: 0 }

.chart { width: 100%; min-height: 0; max-height: 22rem }
.chart text { fill: var(--muted-foreground); font-size: 11px }
.chart .rule { stroke: var(--border); stroke-width: 0.75 }
.chart .envelope { stroke-width: 1.5 }

.track { fill: currentColor; stroke: currentColor; stroke-width: 1.5 }
.other-leg { color: var(--muted-foreground); opacity: 0.6 }

.preview .track { color: var(--passing); stroke-width: 4 }
.chart .preview text { fill: var(--passing); font-weight: 700 }

.legend { display: flex; justify-content: center; gap: 1.5rem; font-size: 0.85rem }
.legend > div { display: block }
.legend dd { margin: 0 }
.legend dt { color: var(--verdict); font-weight: 700 }
.legend .takeoff::before { content: "▲ " / "" }
.legend .landing::before { content: "▼ " / "" }
