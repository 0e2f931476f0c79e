import widgets/toasts
import widgets/tooltips
import ./keys
import ./session
import ./views/carried { Carried }
import ./views/case_list { CaseList }
import ./views/checks { AxleLoads, Faults, Verdict }
import ./views/stage { Stage }
import ./views/top_bar { TopBar }

view Page() {
  <div class="app dark" on.keydown={keys.press(event)}>
    <TopBar/>
    if session.is_unreadable {
      <p class="alert warning" role="alert">
        "The pack that was saved in this browser couldn't be read, so this is the sample."
      </p>
    }
    <main class="pack">
      <CaseList/>
      <Stage/>
      <aside class="checks" aria-label="Checks">
        <Verdict/>
        <AxleLoads/>
        <Faults/>
      </aside>
    </main>
    <Carried/>
    <toasts.ToastList/>
    <tooltips.Tooltips/>
  </div>
}
