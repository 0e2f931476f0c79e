/* Stepping through the calls, with the view from the door. */
.rehearsal {
  display: flex;
  flex-direction: column;
  gap: 14px;
  padding: 20px;
  border-right: 1px solid var(--border);
  background: var(--sidebar);
  overflow-y: auto;

  > .primary { flex: none; margin-top: auto }
}

.door-view {
  flex: 0 1 auto;
  min-height: 200px;

  .nose { fill: #2a2724 }
  .lining { fill: #38342f; stroke: #1a1816; stroke-width: 0.5 }
  .lining.top { fill: #211f1d }
  .lining.bottom { fill: #4a4136 }
  .track { fill: #69707c }
  .face { fill: color-mix(in srgb, var(--department) 60%, black); stroke: var(--ink); stroke-width: 0.7; stroke-linejoin: round }
  .face.top { fill: color-mix(in srgb, var(--department) 70%, white) }
  .shell { stroke-width: 1 }
  .corners { stroke-width: 2 }
  .webbing { fill: var(--strap); stroke: var(--ink); stroke-width: 0.5; rx: 0 }
  .slack { fill: none; stroke: var(--strap); stroke-width: 2.5; stroke-dasharray: 6 3 }
  .called { filter: brightness(0.72); transition: filter 400ms }
  .called.latest { filter: drop-shadow(0 0 2px white) }
}

@media (prefers-reduced-motion: no-preference) {
  .called.latest { transform-origin: 50% 10%; animation: roll-in 500ms ease-out }
}

@keyframes roll-in { from { opacity: 0; scale: 1.3 } }

/* Its size doesn't depend on its words, so a long shared call doesn't move the controls. */
.now-calling {
  display: grid;
  flex: 1 0 150px;
  align-content: start;
  overflow-y: auto;

  small { color: var(--strap); font-weight: 650; letter-spacing: 0.07em; text-transform: uppercase }
  b { font-size: 24px; line-height: 1.25; overflow-wrap: anywhere }
  p { margin: 0; color: var(--muted-foreground); white-space: pre-line }
}

.transport {
  display: flex;
  gap: 6px;
  align-items: center;

  > :first-child { width: 88px }
  input { flex: 1; min-width: 0; margin-inline: 6px }
}
