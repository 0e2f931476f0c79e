/* The dialogs' fields. */
dialog:has(.fields) { width: min(34rem, 100vw - 2rem) }

.fields {
  display: grid;
  grid-template-columns: repeat(4, minmax(0, 1fr));
  gap: 12px;
  align-items: end;

  &.thirds { grid-template-columns: repeat(3, minmax(0, 1fr)) }
  .double { grid-column: span 2 }
  .whole { grid-column: 1 / -1; margin-top: -6px }
  input { width: 100% }
}

input:user-invalid { border-color: var(--destructive) }
form footer .apart { margin-inline-end: auto }
