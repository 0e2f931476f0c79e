import icons { Icon }
import widgets/tabs
import ../editors
import ../screens { Screen }
import ../session

pub view TopBar() {
  <header class="top-bar">
    <h1><Icon name={icons.truck}/><span>"Tour Truck Pack"</span></h1>
    <tabs.Tabs
      id="screens"
      aria-label="Screens"
      items={Screen.all}
      selected={screens.showing}
      on.select={screens.show(value)}
    >
      view label(screen) { {screen.label} }
    </tabs.Tabs>
    <input
      class="title"
      aria-label="Name of this pack"
      placeholder="Name this pack"
      value={session.current.title}
      on.change={session.change(draft => draft.title = value.trim())}
    />
    <div class="tools">
      <button class="ghost truck" aria-label="Change the truck" on.click={editors.open(:truck)}>
        <Icon name={icons.settings_2}/><span>{session.current.load.truck.name}</span>
      </button>
      <button
        class="ghost icon"
        aria-label="Undo"
        data-tip="Undo"
        disabled={not session.can_undo}
        on.click={session.step_back()}
      >
        <Icon name={icons.undo_2}/>
      </button>
      <button
        class="ghost icon"
        aria-label="Redo"
        data-tip="Redo"
        disabled={not session.can_redo}
        on.click={session.step_forward()}
      >
        <Icon name={icons.redo_2}/>
      </button>
    </div>
  </header>
}
