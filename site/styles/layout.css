/* The frame of the page. */
.app { display: flex; flex-direction: column; height: 100dvh }

.app :is(.top-bar, .pack) :is(h1, h2, p) { margin: 0 }

.top-bar {
  display: flex;
  gap: 6px 14px;
  align-items: center;
  padding: 8px 14px;
  border-bottom: 1px solid var(--border);
  background: var(--sidebar);

  h1 { display: flex; gap: 8px; align-items: center; font-size: 14px; font-weight: 800; letter-spacing: 0.08em; text-transform: uppercase; white-space: nowrap }
  h1 svg { width: 22px; height: 22px; color: var(--strap) }
  .title { flex: 1; min-width: 0; border-color: transparent; background: none; box-shadow: none; text-overflow: ellipsis }
  .title:hover { border-color: var(--border) }
  .tools { display: flex; gap: 2px }
}

.pack { display: grid; flex: 1; grid-template: minmax(0, 1fr) / 268px minmax(0, 1fr) 264px; min-height: 0; padding: 0 }

.stage { padding: 12px; overflow: auto }

.checks {
  display: flex;
  flex-direction: column;
  gap: 18px;
  padding: 14px;
  border-left: 1px solid var(--border);
  background: var(--sidebar);
  overflow-y: auto;

  section { display: grid; gap: 8px }
}

aside h2 {
  display: flex;
  align-items: center;
  justify-content: space-between;
  font-size: 12px;
  letter-spacing: 0.07em;
  text-transform: uppercase;

  small { color: var(--muted-foreground); font-size: 12px; font-weight: 400; letter-spacing: 0; text-transform: none }
}
