// The dialog that asks before a pack with work in it is replaced.
import widgets/dialog
import ../editors
import ../files { Replacement }

pub view ReplaceQuestion(replacement: Replacement) {
  question = replacement.source.question

  <dialog.AlertDialog aria-label={question} on.close={editors.close()}>
    <h2>{question}</h2>
    <p>
      "This replaces the present pack, which is the only one that this browser keeps. Undo brings it back, but not after a reload."
    </p>
    <footer>
      <button class="apart" on.click={files.download()}>"Save it to a file"</button>
      <button autofocus on.click={editors.close()}>"Cancel"</button>
      <button class="danger" on.click={files.agree_to(replacement)}>"Replace it"</button>
    </footer>
  </dialog.AlertDialog>
}
