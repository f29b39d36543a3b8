// The forms that set up a ranch and edit it.
import editing { Draft }
import ../../src/ranches { RanchDetails }
import ./layout { Field, FormButtons, FormDialog }

pub view RanchSetUp() {
  var draft = Draft<RanchDetails>.blank()

  <hgroup>
    <h1>"Tell us about your ranch"</h1>
    <p>"Other members will see this beside the bulls that you offer."</p>
  </hgroup>
  <form
    class="card short"
    edits={edit @draft}
    key={1}
    on.submit={await Server.ranches.set_up(form)}
  >
    <RanchFields ranch={edit @draft}/>
    <button class="primary">"Set up my ranch"</button>
  </form>
}

pub view RanchEditor(details: RanchDetails, on.close) {
  var draft = Draft.of(details)

  <FormDialog title="Your ranch" on.close={on.close()}>
    <form
      edits={edit @draft}
      key={1}
      on.submit={
        await Server.ranches.update(form)
        on.close()
      }
    >
      <RanchFields ranch={edit @draft}/>
      <FormButtons accept="Save" on.cancel={on.close()}/>
    </form>
  </FormDialog>
}

view RanchFields(edit ranch: Draft<RanchDetails>) {
  <Field label="Ranch name" value={edit @ranch.name} required/>
  <Field label="Nearest town" value={edit @ranch.place} placeholder="Ely, Nevada" required/>
  <label>
    "Heifers are first bred"
    <select value={edit @ranch.heifer_age}>
      <option value="yearling">"As yearlings"</option>
      <option value="two_year_old">"As two-year-olds"</option>
    </select>
    <small>"This says when a bull's daughters will join your breeding herd."</small>
  </label>
}
