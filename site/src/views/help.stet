// The dialog that explains the checks and lists the keys.
import widgets/dialog
import widgets/shortcuts
import ../editors
import ../keys
import ../rules/cases { Department }
import ../rules/paths { thickness }
import ../rules/securing { most_play }
import ../rules/straps { Rail, slack }
import ../wording

pub view Help() {
  heights = wording.listed(Rail.all.map(rail => "{rail.height}"))

  <dialog.Dialog class="help" aria-label="How it works" on.close={editors.close()}>
    <h2 tabindex="-1" autofocus>"How it works"</h2>
    <ul class="legend">
      for department in Department.all {
        <li data-department={department.name}>{department.label}</li>
      }
    </ul>
    <p>
      <b>"Secured. "</b>
      "A case needs a wall, a strap or a secured case within {slack} cm on all four sides, or a brace that bears on one, and anything under it has to be secured too. Small gaps add up, and a case that could run more than {most_play} cm as they close is loose. The door doesn't count. A tipped case, marked ↷, can slide, so it's held to the same rule."
    </p>
    <p>
      <b>"Could topple. "</b>
      "A stacked case is loose if its middle is outside the smallest rectangle around the floor cases that carry it. That's the only test of balance."
    </p>
    <p>
      <b>"Straps. "</b>
      "The rails are {heights} cm above the floor. A strap goes from its slots round the back of the row beside them, and stops the cases that it's against from rolling back. It grips them sideways too, but only if it touches their backs. A strap that runs straight across also stops those behind it from rolling forward. If a case would cover its slots, the calls have it hooked in first, and tightened later."
    </p>
    <p>
      <b>"Braces. "</b>
      "Select a case to brace any of its sides. A brace reaches to the nearest wall, strap or case that would stop it, and leaves no gap. It's idle, and holds nothing, if there's no gap, if the gap is more than the longest brace, if there's nothing to bear on, or if other cases leave it no clear path {thickness} cm wide and high."
    </p>
    <p>
      <b>"Shared calls. "</b>
      "Like cases in one row share a call, as in “Sub ×4”. They need the same sizes, weight, department and marks, and the same name apart from a number at the end. One is called later if it has to wait for another case, or if sharing would upset a brace."
    </p>
    <p>
      <b>"Buried. "</b>
      "The list of cases is in the order that the next hall needs the cases. Drag a row's handle to change it. A case is buried when too many that are needed later are on it or between it and the door."
    </p>
    <p>
      <b>"Not checked. "</b>
      "The page doesn't know how strong a strap, a brace, a slot or a lid is, or whether a tall case could fall over. Its axle loads are estimates."
    </p>
    <h3>"Keys"</h3>
    <shortcuts.Sheet commands={keys.all}/>
    <footer><button on.click={editors.close()}>"Close"</button></footer>
  </dialog.Dialog>
}
