import site
import widgets/tabs
import widgets/toasts
import widgets/tooltips
import ./editors
import ./keys
import ./screens
import ./session
import ./views/calls_screen { CallsScreen }
import ./views/carried { Carried }
import ./views/case_form { CaseForm }
import ./views/case_list { CaseList }
import ./views/checks { AxleLoads, Faults, Verdict }
import ./views/help { Help }
import ./views/replace_question { ReplaceQuestion }
import ./views/stage { Stage }
import ./views/top_bar { TopBar }
import ./views/truck_form { TruckForm }

const config = site.Config { base: "./" }

view Page() {
  <div class="app dark" on.keydown={keys.press(event)}>
    <TopBar/>
    if session.is_unreadable {
      <p class="alert warning" role="alert">
        "The pack that was saved in this browser couldn't be read, so this is the sample."
      </p>
    }
    <tabs.Panel id="screens" class="screen">
      match screens.showing {
        :pack => <PackScreen/>
        :calls => <CallsScreen/>
      }
    </tabs.Panel>
    if editors.showing is some(editor) { <Editor editor={editor}/> }
    <Carried/>
    <toasts.ToastList/>
    <tooltips.Tooltips/>
  </div>
}

view PackScreen() {
  <main class="pack">
    <CaseList/>
    <Stage/>
    <aside class="checks" aria-label="Checks">
      <Verdict/>
      <AxleLoads/>
      <Faults/>
    </aside>
  </main>
}

view Editor(editor: editors.Editor) {
  match editor {
    :new_case => <CaseForm key="new" original={none}/>
    :case(case) => <CaseForm key={case.id} original={case}/>
    :truck(truck) => <TruckForm original={truck}/>
    :replace(replacement, _) => <ReplaceQuestion replacement={replacement}/>
    :help => <Help/>
  }
}
