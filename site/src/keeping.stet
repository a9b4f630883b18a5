// The books as a whole: starting afresh, and keeping a copy outside the browser.
import browser
import json
import uploads
import widgets/dialog
import widgets/toasts
import ./books { Books, read_books }
import ./days { date_of }
import ./editor
import ./example { example_books }
import ./state

pub view ExampleNote() {
  if state.books.is_example {
    <small>
      "Fern & Flint, an example. "
      <button class="link" on.click={start_empty()}>"Start your own"</button>
    </small>
  }
}

pub view UnreadableWarning() {
  if state.is_unreadable {
    <p class="alert danger" role="alert">
      "Your saved books couldn’t be read, so this is the example."
    </p>
  }
}

pub view UnsavedWarning() {
  if state.is_unsaved {
    <p class="alert danger unsaved" role="alert">
      "Your latest changes couldn’t be saved in this browser. Download a copy to keep them."
    </p>
  }
}

pub view Keeping() {
  <footer class="keeping">
    <small>
      if state.is_unsaved {
        "Your books are sent nowhere."
      } else {
        "Your books are saved in this browser, and sent nowhere."
      }
    </small>
    <button on.click={download_copy()}>"Download a copy"</button>
    <uploads.FileButton
      class="open-copy"
      accept=".json"
      multiple={false}
      on.files={if value.first() is some(file) { open_copy(file) }}
    >
      "Open a copy"
    </uploads.FileButton>
    <button on.click={start_empty()}>"Start empty"</button>
    <button on.click={load_example()}>"Load the example"</button>
  </footer>
}

fn download_copy() {
  Files.download(File([json.encode(state.books)], "books-{date_of(state.today)}.json"))
}

fn may_replace(question: Str) -> Bool {
  detail = "This takes the place of every bill, invoice and customer that’s here now."
  await dialog.confirm(question, detail: detail, accept: "Replace", is_destructive: true)
}

action start_empty() {
  skip if running

  if await may_replace("Start with empty books?") {
    state.replace_books(Books())
    editor.open(:cash(state.books.cash))
  }
}

action load_example() {
  skip if running

  if await may_replace("Load the example?") { state.replace_books(example_books(state.today)) }
}

action open_copy(file: File) {
  queue if running

  text = await Files.read_text(file)
  opened = read_books(text else "")
    else return toasts.show("That file isn’t a copy of your books.", kind: :error)

  if await may_replace("Open this copy?") { state.replace_books(opened) }
}
