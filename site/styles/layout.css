/* The frame of the page. */
.app { display: grid; grid-template: auto minmax(0, 1fr) / minmax(0, 1fr); height: 100dvh }

.pack { display: grid; grid-template-columns: minmax(0, 1fr) 272px; min-height: 0; padding: 0 }

.stage { padding: 12px; overflow: auto }

.checks {
  display: flex;
  flex-direction: column;
  gap: 18px;
  padding: 14px;
  border-left: 1px solid var(--border);
  background: var(--sidebar);
  overflow-y: auto;

  section { display: grid; gap: 8px }
}

aside h2 {
  display: flex;
  align-items: center;
  justify-content: space-between;
  font-size: 12px;
  letter-spacing: 0.07em;
  text-transform: uppercase;

  small { color: var(--muted-foreground); font-size: 12px; font-weight: 400; letter-spacing: 0; text-transform: none }
}
