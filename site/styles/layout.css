/* The frame of the page. */
.app { display: flex; flex-direction: column; height: 100dvh }

.app :is(.top-bar, .pack) :is(h1, h2, p) { margin: 0 }

.top-bar {
  display: flex;
  gap: 6px 14px;
  align-items: center;
  padding: 8px 14px;
  border-bottom: 1px solid var(--border);
  background: var(--sidebar);

  h1 { display: flex; gap: 8px; align-items: center; font-size: 14px; font-weight: 800; letter-spacing: 0.08em; text-transform: uppercase; white-space: nowrap }
  h1 span { margin-right: 64px }
  h1 svg { width: 22px; height: 22px; color: var(--strap) }
  .title { flex: 1; min-width: 0; border-color: transparent; background: none; box-shadow: none; text-overflow: ellipsis }
  .title:hover { border-color: var(--border) }
  [role=tablist] { flex: none; margin: 0; border: 0; box-shadow: none }
  .tools { display: flex; gap: 2px }
  .truck span { max-width: 12rem; overflow: hidden; text-overflow: ellipsis; white-space: nowrap }
}

.screen { display: flex; flex: 1; flex-direction: column; min-height: 0; margin: 0; padding: 0; outline: none }

.pack { display: grid; flex: 1; grid-template: minmax(0, 1fr) / 268px minmax(0, 1fr) 264px; min-height: 0; padding: 0 }

.stage { position: relative; display: flex; flex-direction: column; min-height: 0 }

.toolbar { display: flex; flex-wrap: wrap; gap: 4px; align-items: center; padding: 8px 12px 0 }
.toolbar .end { margin-inline-start: auto }

/* Both drawings are as large as will fit, but never too small to read. */
.drawings {
  container-type: size;
  display: grid;
  flex: 1;
  place-content: safe center;
  min-height: 0;
  padding: 0 10px;
  overflow: auto;

  .drawing { width: max(min(100cqw, 100cqh * var(--aspect) - 2px), var(--least-height, 360px) * var(--aspect)) }
}

/* This floats over the road, so that the drawings don't move when it appears. */
.refusal {
  display: flex;
  align-items: end;
  justify-content: center;
  height: 0;
  pointer-events: none;
  z-index: 1;

  span { margin: 8px; padding: 6px 14px; border-radius: var(--radius); background: var(--alarm); color: #12151b; font-weight: 600 }
}

.inspector {
  display: grid;
  gap: 7px;
  align-content: center;
  min-height: 134px;
  padding: 8px 14px;
  border-top: 1px solid var(--border);
  background: var(--sidebar);
  outline: none;

  > p { text-align: center }
  .about { padding-left: 10px; border-left: 3px solid var(--department) }
  small, .whereabouts { color: var(--muted-foreground); font-size: 12px }
  .buttons, .rollers { display: flex; flex-wrap: wrap; gap: 6px }
  .rollers { gap: 2px }
}

/* Its height is fixed, so that the drawings don't move as the gaps change. */
.bracers {
  display: grid;
  grid-template-columns: repeat(4, minmax(0, 140px));
  gap: 6px;

  button { flex-direction: column; gap: 0; height: 38px; padding: 0; line-height: 1.2 }
  button small { font-weight: 400 }
  button:not(.idle) small { color: var(--brace) }
  button[aria-pressed=true] { border-color: var(--brace); background: var(--brace); color: #12151b }
  button[aria-pressed=true] small { color: inherit }
  button.idle[aria-pressed=true] { border: 1px dashed var(--caution); background: none; color: var(--caution) }
}

.checks {
  display: flex;
  flex-direction: column;
  gap: 18px;
  padding: 14px;
  border-left: 1px solid var(--border);
  background: var(--sidebar);
  overflow-y: auto;

  section { display: grid; gap: 8px }
}

aside h2 {
  display: flex;
  align-items: center;
  justify-content: space-between;
  font-size: 12px;
  letter-spacing: 0.07em;
  text-transform: uppercase;

  small { color: var(--muted-foreground); font-size: 12px; font-weight: 400; letter-spacing: 0; text-transform: none }
}
