import widgets/toasts
import widgets/tooltips
import ./keys
import ./carry
import ./session
import ./views/carried { Carried }
import ./views/case_list { CaseList }
import ./views/checks { AxleLoads, Faults, Verdict }
import ./views/drawing { Drawing }
import ./views/inspector { Inspector }
import ./views/top_bar { TopBar }

view Page() {
  <div class="app dark" on.keydown={keys.press(event)}>
    <TopBar/>
    if session.is_unreadable {
      <p class="alert warning" role="alert">
        "The pack that was saved in this browser couldn't be read, so this is the sample."
      </p>
    }
    <main class="pack">
      <CaseList/>
      <div class="stage">
        <div class="drawings">
          <Drawing angle={:top}/>
          <Drawing angle={:side}/>
        </div>
        <p class="refusal" role="status">
          if carry.refusal is some(reason) { <span>{reason}</span> }
        </p>
        <Inspector/>
      </div>
      <aside class="checks" aria-label="Checks">
        <Verdict/>
        <AxleLoads/>
        <Faults/>
      </aside>
    </main>
    <Carried/>
    <toasts.ToastList/>
    <tooltips.Tooltips/>
  </div>
}
