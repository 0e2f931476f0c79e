import widgets/toasts
import widgets/tooltips
import ./session
import ./views/case_list { CaseList }
import ./views/checks { AxleLoads, Faults, Verdict }
import ./views/drawing { Drawing }
import ./views/top_bar { TopBar }

view Page() {
  <div class="app dark">
    <TopBar/>
    if session.is_unreadable {
      <p class="alert warning" role="alert">
        "The pack that was saved in this browser couldn't be read, so this is the sample."
      </p>
    }
    <main class="pack">
      <CaseList/>
      <div class="stage">
        <Drawing angle={:top}/>
        <Drawing angle={:side}/>
      </div>
      <aside class="checks" aria-label="Checks">
        <Verdict/>
        <AxleLoads/>
        <Faults/>
      </aside>
    </main>
    <toasts.ToastList/>
    <tooltips.Tooltips/>
  </div>
}
