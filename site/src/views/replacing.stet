// What the rules and the index both need in order to have their whole text replaced.
import icons { Icon }
import uploads
import widgets/toasts

pub view OpenButton(children: view(), on.text: Text) {
  action open(file: File) {
    // The handler may go on for as long as its Undo is offered, and the next file mustn't wait.
    overlap if running

    if await Files.read_text(file) is some(text) {
      await on.text(text.replace("\r\n", "\n").replace("\r", "\n"))
    } else {
      toasts.show("That file isn't UTF-8 text. Open it elsewhere, and paste it in.", kind: :error)
    }
  }

  <uploads.FileButton
    class="small"
    accept=".txt,.csv,.tsv,text/*"
    multiple={false}
    on.files={for file in value { open(file) }}
  >
    <Icon name={icons.folder_open}/>
    children()
  </uploads.FileButton>
}

// Offers Undo and Redo in turn, and returns whether that was pressed before it went away. An Undo
// replaces a text too, which may have been worked on since, so it has to be offered back as well.
pub fn offer_swap(notice: Str, is_undone: Bool, duration: Duration) -> Bool {
  if is_undone {
    await toasts.show_with_button("The change was undone.", "Redo", duration: duration)
  } else {
    await toasts.show_with_button(notice, "Undo", duration: duration)
  }
}
