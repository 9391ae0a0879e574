// The field for a family's other spellings. It says how they're read, and names the short forms
// that are searched too, and any spelling that isn't fully searched.
import ../coding/added { Added, max_added, max_characters }
import ../coding/branches { max_codes }
import ../coding/letters { is_read_as_written, read_as }
import ../coding/search { Target }

pub view AlsoSearch(edit field: Text, added: Added, targets: [Target]) {
  live refused = added.searched().filter(
    name => not targets.any(
      it => it.method == :sound_rules and it.source is :added(_, other) and other == name
    )
  )

  <div class="also side-added">
    <label>
      <span class="eyebrow">"Also search for"</span>
      <input
        aria-label="Also search for"
        aria-describedby="also-hint"
        value={edit @field}
        autocomplete="off"
        spellcheck="false"
      />
    </label>
    <small id="also-hint" class="muted">
      "Up to {max_added} more spellings, with commas between them."
    </small>
    <div class="how-read" role="status">
      for name in added.placed if not is_read_as_written(name) {
        <p>"{name} is read as {read_as(name)}."</p>
      }
    </div>
    <div class="short-forms" role="status">
      if not added.short_forms.is_empty() {
        <p>"Also searched without a prefix: {added.short_forms.join(", ")}."</p>
      }
    </div>
    <div class="left-out danger" role="status">
      <NotSearched names={added.no_letters} why="since only the letters A to Z can be coded"/>
      <NotSearched names={added.too_many} why="since only {max_added} can be added"/>
      <NotSearched
        names={added.too_long}
        why="since a spelling can have only {max_characters} characters"
      />
      <NotSearched
        names={@refused}
        why="except by Soundex, since the sound rules give more than {max_codes} codes"
      />
    </div>
  </div>
}

view NotSearched(names: [Text], why: Str) {
  if not names.is_empty() {
    <p>"{names.join(", ")} {if names.size == 1 { "isn't" } else { "aren't" }} searched, {why}."</p>
  }
}
