@media screen {
  .print-only { display: none }
}

@page { size: landscape; margin: 1cm }

@media print {
  html, body { background: none }
  .app { --gutter: 0; zoom: 0.72; print-color-adjust: exact }
  .screen { display: block }
  .panel { margin-top: 1rem; overflow: visible }
  .stops > li, .load-grid tr { break-inside: avoid }

  .screen-only, .briefing, .screens, .toolbar { display: none }
  .app :is(button.icon, .panel > header button, .stops > li > button) { display: none }

  .app .panel :is(input:not([type="checkbox"]), select) {
    min-width: 0;
    padding-right: 0;
    border-color: transparent;
    background: none;
    opacity: 1;
  }
}
