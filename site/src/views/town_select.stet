// A field for one of the survey's towns.
import ../state/saved

pub view TownSelect(label: Str, edit town: Text) {
  <label>
    {label}
    <select value={edit @town}>
      for it in saved.survey.towns { <option value={it.name}>{it.name}</option> }
    </select>
  </label>
}
