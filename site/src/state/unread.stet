// The text of each survey in storage that couldn't be read, which is kept until it's discarded.
import storage

import ./saved

pub var texts = List<Text>()

live other_tabs = storage.watch("survey.unread", on.outside_change: find_texts())

task follow_survey {
  restart on saved.survey, saved.is_unreadable

  find_texts()
}

fn find_texts() {
  @texts = Set.of(keys().filter_map(key => Storage.get(:local, key))).keys()
}

// The survey's slot leaves such a text in place until the next save, and then copies it to
// "survey.unread", or to "survey.unread.2" and so on if that's taken.
fn keys() -> List<Text> {
  var found = Storage.keys(:local).filter(key => key.starts_with("survey.unread"))
  if saved.is_unreadable { found.push("survey") }
  found
}

// It goes by the text and not by its key, since another tab may have saved a survey there by now.
pub fn discard(text: Str) {
  // This tab may not have heard of that save. Unless it looks now, it goes on taking what's under
  // "survey" for unreadable, and would offer a good survey's text to be discarded.
  saved.read_again()
  for key in keys() {
    if Storage.get(:local, key) != text { continue }
    shown = copy saved.survey
    _ = Storage.set(:local, key, none)

    if key == "survey" {
      // The text was removed behind the slot's back. This has the slot take that as it would
      // another tab's save, so it falls back to the sample, and Undo's history is dropped.
      saved.read_again()

      // The survey on the screen takes the text's place, or it would be lost with it.
      saved.store(shown)
    }
  }

  find_texts()
}
