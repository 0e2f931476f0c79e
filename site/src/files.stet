// Replacing the whole pack, and keeping a copy of it in a file. Each replacement can be undone.
import browser
import json
import widgets/toasts
import ./rules/draft { Draft }
import ./rules/sample
import ./session

pub fn start_empty() {
  replace_with(Draft { truck: session.current.load.truck }, "Started an empty pack.")
}

pub fn open_sample() { replace_with(sample.tour(), "Opened the sample.") }

pub fn download() {
  title = session.current.title
  name = if title.is_blank() { "truck-pack.json" } else { "{title}.json" }
  Files.download(File([json.encode(session.current.to_draft())], name))
}

pub action open(file: File) {
  queue if running

  text = await Files.read_text(file) else ""
  if json.try_decode<Draft>(text) is some(found) {
    replace_with(found, "Opened the file.")
  } else {
    toasts.show("That file isn't a truck pack, or it's damaged. Nothing was changed.", kind: :error)
  }
}

fn replace_with(other: Draft, news: Str) {
  session.select(none)
  session.change(draft => draft = copy other)
  toasts.show("{news} Undo brings back the last pack.")
}
