// Brings a whole collection in, from the clipboard or from files, and saves it as one text file.
import browser
import icons { Icon }
import storage
import uploads
import widgets/dialog
import ../desk
import ../navigation
import ../puzzles/collection { Draft }

const example = """
  Title: On the Farm
  CAT#
  O#OX
  WET#
  Across
  1 Mouser
  3 Beast in a yoke
  4 Soaked
  Down
  1 Dairy animal
  2 Toddler
  """

// What's in the dialog stays with this tab until it's added or canceled.
live pasted = storage.slot("pasted-collection", "", area: :session)
var unreadable: List<Text> = []

fn open(files: List<File>) {
  if not read.running { @unreadable = [] }
  read(files)
}

// This isn't the dialog's own, since Escape closes that and the reading goes on.
action read(files: List<File>) {
  queue if running

  var drafts = List<Draft>()
  for file in files {
    match await Files.read_text(file) {
      some(contents) => drafts.append(collection.read(contents))
      none => @unreadable.push(file.name)
    }
  }

  if not drafts.is_empty() {
    @pasted.set(collection.write(collection.read(@pasted.value) + drafts))
  }
}

pub view CollectionButtons() {
  var is_importing = false

  fn save() {
    text = collection.write(desk.items.map(item => item.draft))
    Files.download(File([text], "puzzles.txt"))
  }

  <div class="collection-buttons">
    <button class="ghost" on.click={@is_importing = true}>
      <Icon name={icons.clipboard_paste}/>"Paste or open many"
    </button>
    <button class="ghost" disabled={desk.items.is_empty()} on.click={save()}>
      <Icon name={icons.download}/>"Save as a text file"
    </button>
    <button class="ghost" disabled={desk.items.is_empty()} on.click={desk.remove_all()}>
      <Icon name={icons.trash_2}/>"Remove all"
    </button>
  </div>
  if @is_importing { <Import on.close={@is_importing = false}/> }
}

view Import(on.close) {
  live drafts = collection.read(@pasted.value)

  fn add() {
    navigation.choose(desk.add_all(@drafts) else return)
    finish()
  }

  fn finish() {
    read.stop()
    @unreadable = []
    @pasted.set("")
    on.close()
  }

  <dialog.AlertDialog class="import" aria-label="Add a collection" on.close={on.close()}>
    <h2>"Add a collection"</h2>
    <form on.submit={add()}>
      <uploads.DropZone on.files={open(value)}>
        <label>
          "Begin each puzzle with a Title line, then any By, Note and Explanation lines, its grid and its clues."
          <textarea
            aria-label="Collection"
            wrap="off"
            spellcheck="false"
            autofocus
            placeholder={example}
            value={@pasted.value}
            on.input={@pasted.set(value)}
          ></textarea>
        </label>
      </uploads.DropZone>
      for index, name in @unreadable key index {
        <p class="danger" role="alert">"{name} isn't a text file in UTF-8."</p>
      }
      <div class="reading">
        <p role="status">
          if read.running { "Reading the files…" }
        </p>
      </div>
      <footer>
        <uploads.FileButton accept=".txt,text/plain" on.files={open(value)}>
          "Open text files"
        </uploads.FileButton>
        <button type="button" class="end" on.click={finish()}>"Cancel"</button>
        <button class="primary" disabled={read.running or @drafts.is_empty()}>
          "Add {@drafts.size.with_noun("puzzle", "puzzles")}"
        </button>
      </footer>
    </form>
  </dialog.AlertDialog>
}
