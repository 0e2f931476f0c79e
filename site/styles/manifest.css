/* The list of cases. */
.manifest {
  display: flex;
  flex-direction: column;
  border-right: 1px solid var(--border);
  background: var(--sidebar);

  > header { display: grid; gap: 6px; padding: 14px 14px 8px }
  > header p { font-size: 12px }
  > footer { display: grid; padding: 10px 14px; border-top: 1px solid var(--border) }
  ul { flex: 1; gap: 0; min-height: 0; padding: 0 6px 10px; overflow-y: auto; align-content: start }
  li { gap: 0; padding: 0; border: 0; background: none }
  li:has([aria-pressed=true].plain) { background: var(--selected) }
}

.case-row {
  display: flex;
  flex: 1;
  gap: 6px;
  align-items: center;
  min-width: 0;
  padding-right: 6px;

  .plain { display: flex; flex: 1; justify-content: start; gap: 9px; align-items: center; min-width: 0; padding: 4px 2px; background: none; text-align: start; user-select: none }
  .words { display: grid; min-width: 0; line-height: 1.25 }
  .words > * { overflow: hidden; text-overflow: ellipsis; white-space: nowrap }
  b { font-weight: 550 }
  small { color: var(--muted-foreground); font-size: 11px }
  .is-loose { color: var(--alarm) }
  .is-buried { color: var(--caution) }

  .rank {
    display: grid;
    flex: none;
    place-items: center;
    width: 26px;
    height: 26px;
    border: 1.5px solid var(--department);
    border-radius: 4px;
    background: var(--department);
    color: #12151b;
    font-size: 12px;
    font-weight: 700;
  }

  &.on-dock .rank { border-style: dashed; background: none; color: var(--department) }
}
