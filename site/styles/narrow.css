/* On a tablet or a phone the page scrolls, with the truck first. */
@media screen and (max-width: 1100px) {
  .app { height: auto; min-height: 100dvh }
  .pack { grid-template: "stage stage" auto "manifest checks" auto / 1fr 1fr }
  .stage { grid-area: stage; min-width: 0 }
  .drawings { --least-height: 470px; flex: none; height: clamp(490px, 76vw, 72dvh) }
  .refusal { position: fixed; inset: auto 0 0 }
  .manifest { grid-area: manifest; min-width: 0; max-height: 80dvh }
  .checks { grid-area: checks }
  .manifest, .checks { border-top: 1px solid var(--border) }
  .top-bar h1 span { position: absolute; width: 1px; overflow: hidden; clip-path: inset(50%) }
  .calls-screen { grid-template: auto auto / minmax(0, 1fr) }
  .door-view { max-height: 55dvh }
  .now-calling { flex: none; min-height: 150px }
}

@media screen and (max-width: 720px) {
  .pack { grid-template: "stage" auto "checks" auto "manifest" auto / minmax(0, 1fr) }
  .top-bar { flex-wrap: wrap }
  .top-bar .title { flex-basis: 120px }
  .top-bar .tools { flex-basis: 100%; min-width: 0 }
  .top-bar .truck { flex: 1; justify-content: start; min-width: 0; padding-inline: 2px }
  .toolbar > * { flex: auto }
  .toolbar .segmented { flex-basis: 100% }
  .toolbar .segmented > * { flex: 1 }
  .toolbar > button { padding-inline: 4px }
  .toolbar > button svg { display: none }
  .bracers { grid-template-columns: 1fr 1fr }
  .paper { padding: 10px }
  .sheet { padding: 14px }
  .sheet h2 small { display: block; margin: 0 }
  .fields, .fields.thirds { grid-template-columns: repeat(2, minmax(0, 1fr)) }
  form .segmented { flex-wrap: wrap }
}
