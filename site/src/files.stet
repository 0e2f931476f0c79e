// Replacing the whole pack, and keeping a copy of it in a file. Each replacement can be undone.
import browser
import json
import widgets/toasts
import ./editors
import ./rules/draft { Draft }
import ./rules/plan { Plan }
import ./rules/sample
import ./session

pub table Source | question: Str          | news: Str {
  empty          | "Start with no cases?" | "Started an empty pack."
  sample         | "Open the sample?"     | "Opened the sample."
  file           | "Open this file?"      | "Opened the file."
}

pub data Replacement { source: Source, pack: Draft }

pub fn start_empty() { offer(:empty, Draft { truck: session.current.load.truck }) }

pub fn open_sample() { offer(:sample, sample.tour()) }

pub fn download() {
  title = session.current.title
  name = if title.is_blank() { "truck-pack.json" } else { "{title}.json" }
  Files.download(File([json.encode(session.current.to_draft())], name))
}

pub action open(file: File) {
  queue if running

  text = await Files.read_text(file) else ""
  if json.try_decode<Draft>(text) is some(found) {
    offer(:file, found)
  } else {
    toasts.show("That file isn't a truck pack, or it's damaged. Nothing was changed.", kind: :error)
  }
}

// Asks first if there's any work to lose.
fn offer(source: Source, pack: Draft) {
  present = session.current
  if present.cases.is_empty() or present == Plan.of(sample.tour()) {
    session.change(draft => draft = copy pack)
    announce(source)
  } else {
    editors.open(:replace(Replacement { source, pack }, original: present))
  }
}

pub fn agree_to(replacement: Replacement) {
  if editors.finish(draft => draft = copy replacement.pack) { announce(replacement.source) }
}

fn announce(source: Source) {
  session.select(none)
  toasts.show("{source.news} Undo brings back the last pack.")
}
