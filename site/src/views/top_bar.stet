import icons { Icon }
import uploads
import widgets/menus
import widgets/tabs
import ../editors
import ../files
import ../screens { Screen }
import ../session

pub view TopBar() {
  <header class="top-bar">
    <h1><Icon name={icons.truck}/><span>"Tour Truck Pack"</span></h1>
    <tabs.Tabs
      id="screens"
      aria-label="Screens"
      items={Screen.all}
      selected={screens.showing}
      on.select={screens.show(value)}
    >
      view label(screen) { {screen.label} }
    </tabs.Tabs>
    <input
      class="title"
      aria-label="Name of this pack"
      placeholder="Name this pack"
      value={session.current.title}
      on.input={session.rename(value)}
      on.keydown.enter={session.finish_renaming()}
      on.blur={session.finish_renaming()}
    />
    <div class="tools">
      <button
        class="ghost truck"
        aria-label="Change the truck"
        on.click={editors.open(:truck(session.current.load.truck))}
      >
        <Icon name={icons.settings_2}/><span>{session.current.load.truck.name}</span>
      </button>
      <button
        class="ghost icon"
        aria-label="Undo"
        data-tip="Undo"
        disabled={not session.can_undo}
        on.click={session.step_back()}
      >
        <Icon name={icons.undo_2}/>
      </button>
      <button
        class="ghost icon"
        aria-label="Redo"
        data-tip="Redo"
        disabled={not session.can_redo}
        on.click={session.step_forward()}
      >
        <Icon name={icons.redo_2}/>
      </button>
      <FileTools/>
      <button
        class="ghost icon"
        aria-label="How it works"
        data-tip="How it works"
        on.click={editors.open(:help)}
      >
        <Icon name={icons.circle_question_mark}/>
      </button>
    </div>
  </header>
}

view FileTools() {
  <menus.Menu class="ghost icon" aria-label="New pack" data-tip="New pack">
    view label() { <Icon name={icons.file_plus}/> }
    <menus.MenuItem on.click={files.start_empty()}>"Start with no cases"</menus.MenuItem>
    <menus.MenuItem on.click={files.open_sample()}>"Open the sample"</menus.MenuItem>
  </menus.Menu>
  <uploads.FileButton
    class="ghost icon"
    aria-label="Open a file"
    data-tip="Open a file"
    accept=".json,application/json"
    multiple={false}
    on.files={for file in value { files.open(file) }}
  >
    <Icon name={icons.folder_open}/>
  </uploads.FileButton>
  <button
    class="ghost icon"
    aria-label="Save to a file"
    data-tip="Save to a file"
    on.click={files.download()}
  >
    <Icon name={icons.download}/>
  </button>
}
