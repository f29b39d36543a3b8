// The groups of fields that several forms share.
import widgets/combobox { Option, SearchableSelect }
import ../../src/cards { BullLink }
import ../../src/herd_book
import ./layout { Field }

const breeds: List<Text> = [
  "Angus", "Brahman", "Brangus", "Charolais", "Gelbvieh", "Hereford", "Limousin", "Red Angus",
  "Shorthorn", "Simmental", "Texas Longhorn",
]

// A field that says `list="breeds"` suggests these.
pub view BreedList() {
  <datalist id="breeds">
    for breed in breeds { <option value={breed}></option> }
  </datalist>
}

// Two bulls can share a name, so the label has the number too.
pub fn as_option(bull: BullLink) -> Option {
  Option { value: bull.id, label: "{bull.name} · {bull.number}" }
}

pub view BullPicker(label: Str, name: HtmlName) {
  var typed = ""
  live found = Server.herd_book.suggest(@typed)

  <div>
    <label>
      {label}
      <SearchableSelect
        name={name}
        options={@found.map(bulls => bulls.map(as_option))}
        placeholder="Search by name or number"
        no_options="No such bull is in the herd book."
        required
        on.search={@typed = value}
      />
    </label>
  </div>
}

// These fill a parameter `father: bulls.Father`.
pub view FatherFields(may_be_unknown: Bool) {
  var choice = "listed"

  <fieldset class="father">
    <legend>"His father"</legend>
    <div class="row">
      <label>
        <input type="radio" name="father" value="listed" checked on.change={@choice = "listed"}/>
        "In the herd book"
      </label>
      <label>
        <input type="radio" name="father" value="unlisted" on.change={@choice = "unlisted"}/>
        "Not in it yet"
      </label>
      if may_be_unknown {
        <label>
          <input type="radio" name="father" value="unknown" on.change={@choice = "unknown"}/>
          "Unknown"
        </label>
      }
    </div>
    match @choice {
      "listed" => <BullPicker label="Father" name="father.listed"/>
      "unlisted" => <UnlistedFatherFields/>
      else => <p class="alert warning">
        "Each of his matches will be flagged until his father is named."
      </p>
    }
  </fieldset>
}

view UnlistedFatherFields() {
  <div class="field-grid">
    <Field label="Father's name" name="father.unlisted.name" required/>
    <Field label="Father's number" name="father.unlisted.number" required/>
    <Field label="Father's breed" name="father.unlisted.breed" list="breeds" required/>
    <Field label="Father's year of birth" name="father.unlisted.born" inputmode="numeric" required/>
  </div>
}
