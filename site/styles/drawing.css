/* The truck and its cases. Lengths inside a drawing are centimeters. */
.drawing {
  --steel: #8d96a5;
  --ink: #12151b;
  display: block;
  width: 100%;
  user-select: none;

  text { text-anchor: middle }
  .cab { fill: #323946; stroke: var(--steel); stroke-width: 1.5 }
  .mirror, .chassis { fill: #262b35 }
  .glass { fill: #131821 }
  .lamp { fill: #f5c431 }
  .hold { fill: #211f1d }
  .plank { stroke: #2d2a26 }
  .rail { stroke: #35332f; stroke-width: 8 }
  .wall { fill: none; stroke: var(--steel); stroke-width: 6; stroke-linejoin: round }
  .door { stroke: var(--steel); stroke-width: 2; stroke-dasharray: 7 5 }
  .road { stroke: var(--border); stroke-width: 2 }
  .note { fill: var(--muted-foreground); font-size: 11px; letter-spacing: 3px }
}

.wheel {
  .tire { fill: #0b0d11; stroke: var(--steel); stroke-width: 1.5 }
  .hub { fill: var(--steel) }
  text { fill: var(--foreground); font-size: 16px; font-weight: 650 }
  &.over :is(.hub, text) { fill: var(--destructive) }
}

.case {
  .shell { fill: var(--department); stroke: var(--ink); stroke-width: 1.5 }
  .corners { fill: none; stroke: #eef1f6; stroke-width: 2.5; stroke-linejoin: round }
  .caster { fill: var(--ink); stroke: var(--steel); stroke-width: 1.5 }
  text { fill: var(--ink); font-size: 11.5px; font-weight: 650 }
  &.covered .shell { fill: color-mix(in srgb, var(--department) 68%, black) }
}

#view-top .case.stacked .shell { filter: brightness(1.12) drop-shadow(0 0 4px #000c) }

.marks { pointer-events: none }

.strap {
  path { fill: none; stroke: var(--strap); stroke-width: 4.5; stroke-linejoin: round; filter: drop-shadow(0 0 1px black) }
  circle { fill: var(--ink); stroke: var(--strap); stroke-width: 2.5 }
  .ratchet { fill: #e8ebf0; stroke: var(--ink); stroke-width: 1.5 }
}

.brace :is(rect, polygon) { fill: var(--brace); stroke: #12151b; stroke-width: 0.7; rx: 0 }
.brace.idle rect { fill: #12151b; stroke: var(--caution); stroke-width: 2; stroke-dasharray: 3 1.5 }

.fouled { stroke: var(--alarm); stroke-width: 4; stroke-linecap: round }

.loose {
  rect { fill: none; stroke: var(--alarm); stroke-width: 3 }
  path { fill: var(--alarm); stroke: var(--ink); stroke-width: 1.5 }
  &.dependent rect { stroke-width: 2; stroke-dasharray: 5 4 }
}

.buried {
  color: var(--ink);
  circle:first-child { fill: var(--caution); stroke: var(--ink); stroke-width: 1.5 }
  svg { width: 14px; height: 14px }
}

.selection { fill: #fff2; stroke: white; stroke-width: 3; pointer-events: none }

/* A press on the empty truck lands on the drawing itself, which clears the selection. */
.drawing > [aria-hidden] { pointer-events: none }

.pack .case { cursor: grab }
.pack .case:hover .shell { stroke: white }
.ghost-case { fill: #ff5a5255; stroke: var(--alarm); stroke-width: 3; stroke-dasharray: 8 5; pointer-events: none }

.carried {
  position: fixed;
  z-index: 10;
  padding: 8px 12px;
  border-radius: 4px;
  background: var(--department);
  box-shadow: 0 6px 18px #000a;
  color: #12151b;
  font-weight: 650;
  white-space: nowrap;
  pointer-events: none;
  translate: -50% -50%;
}

.slot-numbers {
  path { stroke: var(--ink); stroke-width: 5 }
  text { fill: var(--muted-foreground); font-size: 11px }
}

.slot {
  cursor: pointer;
  outline: none;

  rect { fill: transparent }
  circle { fill: var(--ink); stroke: #e8ebf0; stroke-width: 1.5 }
  &[aria-pressed=true] circle { fill: var(--strap); stroke: var(--ink) }
  &:is(:hover, :focus-visible) circle { stroke: var(--strap); stroke-width: 5 }
}

.preview > rect { fill: #f5c43144; stroke: var(--strap); stroke-width: 2 }
.preview .strap path { stroke: white; stroke-dasharray: 8 4 }
.strapping .case { filter: brightness(0.72); pointer-events: none }
