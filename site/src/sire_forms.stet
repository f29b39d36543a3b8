// The dialogs that list a bull among the herd's sires, and change his years.
import calls
import editing { Draft }
import widgets/dialog
import ../../src/herds { Sire }
import ../../src/sires
import ./bull_fields { BullPicker }
import ./layout { Field, FormDialog, FormButtons }

pub view SireAdder(on.close) {
  <FormDialog title="Add a sire" on.close={on.close()}>
    <form
      on.submit={
        await Server.sires.add(form)
        on.close()
      }
    >
      <BullPicker label="Bull" name="bull_id"/>
      <p class="muted">
        "If he isn't in the herd book yet, " <a href="/new-bull">"record him"</a> "."
      </p>
      <Field label="First year he served" name="first_year" inputmode="numeric" required/>
      <Field
        label="Last year he served"
        name="last_year"
        inputmode="numeric"
        placeholder="Blank if he still does"
      />
      <FormButtons accept="Add" on.cancel={on.close()}/>
    </form>
  </FormDialog>
}

pub view YearsEditor(sire: Sire, on.close) {
  var draft = Draft.of(sire.years)
  live decision = calls.deciding_on(sire.years)

  <FormDialog title="{sire.bull.name} in your herd" on.close={on.close()}>
    <form
      edits={edit @draft}
      key={sire.bull.id}
      on.submit={
        await Server.sires.change_years(sire.bull.id, form)
        on.close()
      }
    >
      <Field
        label="First year he served"
        value={edit @draft.first_year}
        inputmode="numeric"
        required
      />
      <Field
        label="Last year he served"
        value={edit @draft.last_year}
        inputmode="numeric"
        placeholder="Blank if he still does"
      />
      <button
        type="button"
        class="link danger"
        on.click={
          detail = "His kin will no longer be kept from your herd. Only do this if he was listed by mistake."
          if await dialog.confirm(
            "Take {sire.bull.name} off your list of sires?",
            detail,
            accept: "Take him off",
            is_destructive: true,
          ) {
            await Server.sires.remove(sire.bull.id, @decision.seen)
          }
        }
      >
        "He never served here"
      </button>
      <FormButtons accept="Save" on.cancel={on.close()}/>
    </form>
  </FormDialog>
}
