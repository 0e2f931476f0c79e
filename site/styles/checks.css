/* The panel of axle loads and faults. */
.verdict {
  display: flex;
  gap: 8px;
  align-items: center;
  padding: 9px 12px;
  border-radius: var(--radius);
  background: var(--destructive-soft);
  color: var(--destructive);

  small { display: block; color: inherit }
  &.ready { background: var(--success-soft); color: var(--success) }
}

.gauge {
  p { display: flex; justify-content: space-between; font-variant-numeric: tabular-nums }
  span { color: var(--muted-foreground) }
  b { color: var(--foreground) }
  .track { height: 6px; margin-top: 3px; border-radius: 3px; background: var(--accent); overflow: hidden }
  .track div { height: 100%; background: var(--success-mark); transition: width 150ms }
  &.over b { color: var(--destructive) }
  &.over .track div { background: var(--alarm) }
}

.count {
  min-width: 22px;
  padding: 1px 7px;
  border-radius: 11px;
  background: var(--alarm);
  color: #12151b;
  letter-spacing: 0;
  text-align: center;

  .buried-cases & { background: var(--caution) }
  &.none { background: var(--accent); color: var(--muted-foreground) }
}

.faults {
  display: grid;
  gap: 4px;
  margin: 0;
  padding: 0;
  list-style: none;

  &:empty { display: none }
  li > * { display: block; width: 100%; padding: 4px 10px; border-left: 3px solid var(--department); border-radius: 0; text-align: start }
  small { display: block; color: var(--muted-foreground) }
}

.setting {
  display: flex;
  align-items: center;
  justify-content: space-between;
  color: var(--muted-foreground);
  font-size: 12px;
  font-weight: 400;

  input { width: 46px; min-height: 28px; padding-block: 0; text-align: center }
}
