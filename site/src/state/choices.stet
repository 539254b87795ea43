// The home market and the farmer, which the browser keeps apart from the survey. As with the
// survey, every edit is made to the newest saved value.
import json { Json }
import storage

import ../rules/trip { Farmer }
import ./saved

internal data Choices is Json { home: Text = "", farmer: Farmer = Farmer {} }

live slot = storage.slot("choices", Choices {}, shows_notice: false)

pub live farmer = @slot.value.farmer
pub live home_name = @slot.value.home
pub live are_unstored = @slot.has_failed

pub fn set_home(name: Str) { @slot.change(it => it.home = name) }

pub fn edit_farmer(make_edit: pure fn(edit Farmer)) {
  @slot.change(it => make_edit(edit it.farmer))
}

internal fn replace_with(chosen: Choices) { @slot.set(chosen) }

// There may be room for the choices once the survey has been edited. A slot that has failed tries
// again at any edit, even an empty one.
task retry {
  restart on saved.survey

  if @slot.has_failed {
    @slot.change(_ => {})
  }
}
