@import "stet/look";
@import "./styles/frame.css";
@import "./styles/grid.css";
@import "./styles/papers.css";
@import "./styles/stops.css";
@import "./styles/briefing.css";
@import "./styles/charts.css";
@import "./styles/cabin.css";
@import "./styles/print.css";

@palette { color: #17607d }

:root {
  --font-size: 15px;
  --radius: 8px;
  --night: #102a3b;
  --snow: light-dark(#eef3f5, #0b151c);
  --paper: light-dark(#fff, #14222c);
  --tint: light-dark(#f4f8f9, #192b37);
  --passing: light-dark(#146c43, #62d39b);
  --failing: light-dark(#bf2b1c, #ff8f80);
  --incomplete: light-dark(#8a5a00, #f2c14e);
}

[data-verdict="passing"] { --verdict: var(--passing) }
[data-verdict="failing"] { --verdict: var(--failing) }
[data-verdict="incomplete"] { --verdict: var(--incomplete) }

/* Compartments keep away from red, green and amber, which are for verdicts. */
[data-hue="0"] { --stowed: #3b7dd8 }
[data-hue="1"] { --stowed: #9a7b5b }
[data-hue="2"] { --stowed: #17a2b8 }
[data-hue="3"] { --stowed: #8a63d2 }
[data-hue="4"] { --stowed: #c75fa8 }
[data-hue="5"] { --stowed: #6b7f90 }

.verdict {
  display: inline-flex;
  align-items: center;
  gap: 0.3em;
  color: var(--verdict);
  font-weight: 700;
}

.out { color: var(--failing); font-weight: 700 }
