// What the rules and the index both need in order to be saved, and to be replaced with an Undo.
import icons { Icon }
import json { Json }
import storage
import uploads
import widgets/toasts

pub view OpenButton(children: view(), on.text: Text) {
  action open(file: File) {
    // The handler may go on for as long as its Undo is offered, and the next file mustn't wait.
    overlap if running

    if await Files.read_text(file) is some(text) {
      await on.text(text.replace("\r\n", "\n").replace("\r", "\n"))
    } else {
      toasts.show("That file isn't UTF-8 text. Open it elsewhere, and paste it in.", kind: :error)
    }
  }

  <uploads.FileButton
    class="small"
    accept=".txt,.csv,.tsv,text/*"
    multiple={false}
    on.files={for file in value { open(file) }}
  >
    <Icon name={icons.folder_open}/>
    children()
  </uploads.FileButton>
}

// Saves each change to its owner's var, and offers an Undo when the whole of that is replaced.
// `work` reads the var, and `on.put` sets it. A plain value wouldn't do, since an action keeps the
// arguments that it began with, and Redo would lose what was typed before the Undo.
pub helper keeper<T: Json + Copy + Owned + Equal>(
  work: fn() -> T,
  saved: storage.slot<T>,
  undo_lasts: Duration,
  on.put: T,
) {
  task save {
    restart on work()

    if work() != saved.value { saved.set(work()) }
  }

  // An Undo that's still on offer is withdrawn, since it would erase what another tab has just
  // saved.
  pub fn load() {
    replace_with.stop()
    on.put(saved.value)
  }

  pub action replace_with(replacement: T, notice: Text) {
    overlap if running

    var set_aside = swap_in(replacement), is_undone = false
    while await offer_swap(notice, is_undone, undo_lasts) {
      set_aside = swap_in(set_aside)
      is_undone = not is_undone
    }
  }

  // Returns what was there.
  fn swap_in(other: T) -> T {
    replaced = work()
    on.put(other)
    replaced
  }
}

// Offers Undo and Redo in turn, and returns whether that was pressed before it went away. An Undo
// replaces a text too, which may have been worked on since, so it has to be offered back as well.
fn offer_swap(notice: Str, is_undone: Bool, duration: Duration) -> Bool {
  if is_undone {
    await toasts.show_with_button("The change was undone.", "Redo", duration: duration)
  } else {
    await toasts.show_with_button(notice, "Undo", duration: duration)
  }
}
