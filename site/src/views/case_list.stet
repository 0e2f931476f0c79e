// Every case, in the order that the next hall needs them.
import icons { Icon }
import extra/sortable { Sortable }
import ../carry
import ../editors
import ../handling
import ../rules/cases { Case }
import ../session
import ../wording

pub view CaseList() {
  <aside class="manifest" aria-label="Cases">
    <header>
      <h2>
        "Cases"
        <small>"{session.current.load.pieces.size} of {session.current.cases.size} aboard"</small>
      </h2>
      <p class="muted">"In the order that the next hall needs them."</p>
    </header>
    if session.current.cases.is_empty() {
      <p class="empty">
        "There are no cases yet. Add each one once, and they'll be here every night."
      </p>
    }
    <Sortable
      items={session.current.cases}
      id={case => case.id}
      name={case => case.name}
      label="Order of need"
      by_handle_only
      on.move={session.change(draft => draft.need_before(value.id, value.before))}
    >
      view row(case) { <CaseRow case={case}/> }
    </Sortable>
    <footer>
      <button on.click={editors.open(:new_case)}><Icon name={icons.plus}/>"Add a case"</button>
    </footer>
  </aside>
}

view CaseRow(case: Case) {
  fn load() {
    session.select(case.id)
    handling.roll_in(case)
  }

  rank = (session.current.cases.find_where(it => it.id == case.id) else return) + 1
  is_on_dock = session.current.load.find(case.id) is none

  <div
    id="case-{case.id}"
    class="case-row"
    class.on-dock={is_on_dock}
    data-department={case.department.name}
  >
    <button
      class="plain"
      aria-label="Select {case.name}"
      aria-pressed={session.selected?.id == case.id}
      on.click={session.select(case.id)}
      on.dblclick={editors.open(:case(case))}
      on.pointerdown={carry.begin_in_list(case.id, event)}
      on.touchmove={if carry.drag.is_lifted { event.prevent_default() }}
    >
      <span class="rank">"{rank}"</span>
      <span class="words"><b>{case.name}</b> <small>{wording.measures(case)}</small></span>
    </button>
    if is_on_dock {
      <button class="small" aria-label="Load {case.name}" on.click={load()}>"Load"</button>
    }
    if session.report.looseness(case.id) is not none {
      <Icon name={icons.move} class="is-loose" role="img" aria-label="Free to roll"/>
    }
    if session.report.burial(case.id) is not none {
      <Icon name={icons.shovel} class="is-buried" role="img" aria-label="Buried too deep"/>
    }
  </div>
}
