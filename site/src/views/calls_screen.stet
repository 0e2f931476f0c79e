// The screen that shows the loading calls.
import icons { Icon }
import ../rules/calls
import ../session
import ./sheet { Sheet }

pub view CallsScreen() {
  live all = calls.loading_calls(session.current)

  <main class="calls-screen">
    <div class="rehearsal">
      <button class="primary" on.click={Window.print()}>
        <Icon name={icons.printer}/>"Print the calls"
      </button>
    </div>
    <div class="paper"><Sheet calls={@all}/></div>
  </main>
}
