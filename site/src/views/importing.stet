// What the panel for quotes and the one for changes share: opening a file, and parts of its
// preview.
import ../survey/sheet { Skipped }
import ../words

pub data OpenedFile { name: Text, text: Text }

// Reads the file that was chosen or dropped, and keeps the reason if it's refused.
pub helper file_opener(on.open: OpenedFile) {
  pub var problem = ""

  pub action open(files: List<File>) {
    restart if running

    @problem = ""
    [file] = files else return refuse("Open one file at a time.")
    text = await Files.read_text(file) else return refuse("That file isn’t UTF-8 text.")
    await on.open(OpenedFile { name: Files.name(file), text })
  }

  pub fn refuse(reason: Str) { @problem = reason }
}

// Without `most_explained`, every row has its reason, in a list that scrolls.
pub view SkippedRows(skipped: [Skipped], most_explained: Size? = none) {
  if skipped.is_empty() { return }

  <p class="lost">"{words.counted(skipped.size, "row")} will be skipped."</p>
  if most_explained is some(most) {
    <ul><Reasons skipped={skipped[..min(skipped.size, most)]}/></ul>
  } else {
    <ul class="scrolling" aria-label="Skipped rows" tabindex="0"><Reasons skipped={skipped}/></ul>
  }
}

view Reasons(skipped: [Skipped]) {
  for it in skipped { <li>"Row {it.row}: {it.mistake.message()}"</li> }
}

pub view ReplacedRows(count: Int) {
  if count > 0 {
    <p>"Adding replaces what’s here for {words.counted(count, "row")}."</p>
  }
}
