@media screen {
  .print-only { display: none }
}

@page { size: landscape; margin: 1cm }

@media print {
  html, body { background: none }
  .app { --gutter: 0.6rem; zoom: 0.72; print-color-adjust: exact }
  .screen { display: block }
  .left-behind { margin-bottom: 0.5rem }
  .panel { margin-top: 1rem; overflow: visible }

  /* The sheet is as wide as eight and a half legs, and the loads' own columns take up to 5.4. */
  .load-grid { zoom: min(1, 8.5 / (5.4 + var(--legs))) }
  .stops > li, .load-grid tr { break-inside: avoid }

  .screen-only, .briefing, .screens, .toolbar { display: none }
  .app :is(button.icon, .panel > header button, .stops > li > button) { display: none }

  .app .panel :is(input:not([type="checkbox"]), select) {
    min-width: 0;
    padding-right: 0;
    border-color: transparent;
    background: none;
    opacity: 1;
    appearance: none;
  }
}
