import ./views/checks { AxleLoads, Faults, Verdict }
import ./views/drawing { Drawing }

view Page() {
  <div class="app dark">
    <main class="pack">
      <div class="stage">
        <Drawing angle={:top}/>
        <Drawing angle={:side}/>
      </div>
      <aside class="checks" aria-label="Checks">
        <Verdict/>
        <AxleLoads/>
        <Faults/>
      </aside>
    </main>
  </div>
}
