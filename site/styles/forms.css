/* The dialogs' fields. */
dialog:has(.fields) { width: min(34rem, 100vw - 2rem) }

.fields {
  display: grid;
  grid-template-columns: repeat(4, minmax(0, 1fr));
  gap: 12px;
  align-items: end;

  &.thirds { grid-template-columns: repeat(3, minmax(0, 1fr)) }
  .double { grid-column: span 2 }
  .whole { grid-column: 1 / -1; margin-top: -6px }
  input { width: 100% }
}

input:user-invalid { border-color: var(--destructive) }
dialog footer .apart { margin-inline-end: auto }

dialog.help { width: min(42rem, 100vw - 2rem) }
.help h2 { outline: none }

.legend {
  display: flex;
  flex-wrap: wrap;
  gap: 6px;
  padding: 0;
  list-style: none;

  li { margin: 0; padding: 2px 10px; border-radius: 4px; background: var(--department); color: #12151b; font-weight: 600 }
}
.help dl.shortcuts { display: grid; grid-template-columns: repeat(auto-fit, minmax(16rem, 1fr)); gap: 0 24px }
