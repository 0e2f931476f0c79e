/* The sheet of loading calls. */
.calls-screen { display: grid; flex: 1; grid-template: minmax(0, 1fr) / minmax(320px, 2fr) minmax(0, 3fr); min-height: 0; padding: 0 }

.paper { padding: 20px; overflow-y: auto }

.sheet {
  display: grid;
  gap: 12px;
  max-width: 860px;
  margin: 0 auto;
  padding: 28px;
  border-radius: 4px;
  background: white;
  color: #12151b;

  :is(h2, p, figure, ol, ul) { margin: 0 }
  h2 { font-size: 22px; font-weight: 800 }
  h2 small { margin-left: 12px; font-size: 16px; font-weight: 500; overflow-wrap: anywhere }
  :is(.figures, figcaption, footer, .calls small) { color: #4a505b; font-size: 12px }
}

.cautions {
  padding: 8px 12px;
  border: 2px solid #c62820;
  border-radius: 4px;
  font-size: 13px;
  list-style: none;

  &:empty { display: none }
  li { margin: 0 }
  b { color: #c62820 }
}

.maps { display: grid; grid-template-columns: repeat(auto-fill, minmax(min(290px, 100%), 1fr)); gap: 6px 16px }

.map {
  display: block;
  width: 100%;

  .wall { fill: none; stroke: #8d96a5; stroke-width: 5 }
  [data-department] rect { fill: color-mix(in srgb, var(--department) 60%, white); stroke: #12151b; stroke-width: 1.5 }
  text { fill: #12151b; font-size: 24px; font-weight: 700; text-anchor: middle }
  .brace rect { stroke-width: 2 }
  .brace.idle rect { fill: white; stroke: #c62820 }
  .slot-numbers text { fill: #4a505b; font-size: 15px; font-weight: 400 }
}

.calls {
  padding: 0;
  columns: 290px;
  column-gap: 20px;
  list-style: none;

  li { display: flex; gap: 10px; margin: 0; padding: 5px 4px; border-top: 1px solid #dfe2e8; break-inside: avoid }
  li > div { min-width: 0; overflow-wrap: anywhere }
  p { font-size: 12px; line-height: 1.3; white-space: pre-line }
  .call-number { display: grid; flex: none; place-items: center; width: 28px; height: 28px; border-radius: 4px; background: var(--department); font-weight: 700 }
  .strap-call, .hook-call { background: #fdf3cf }
  .strap-call .call-number { border-radius: 50%; background: var(--strap) }
  .hook-call .call-number { border: 2px solid var(--strap); border-radius: 50%; background: white }
  .brace-call { background: #eaf8e0 }
  .brace-call .call-number { border-radius: 50%; background: var(--brace) }
  .dock-call { color: #c62820 }
  .dock-call .call-number { border: 1.5px dashed; background: none }
}
