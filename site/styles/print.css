/* Only the sheet is printed. This file comes last, so that it overrides the others. */
@media print {
  .top-bar, .rehearsal, .app > .alert, .toasts { display: none }
  .app, .screen, .calls-screen, .paper { display: block; height: auto; padding: 0; overflow: visible }
  .maps figure { break-inside: avoid }
  .maps { grid-template-columns: 1fr 1fr }
  .calls { columns: 2 }
  .calls p { font-size: 14px }
  .calls b { font-size: 16px }
  :root, body, .app { background: white }
  .sheet { max-width: none; padding: 0; print-color-adjust: exact }
}
