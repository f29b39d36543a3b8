// A bull's health tests, on his page.
import icons { Icon }
import locale
import ../../src/bull_page { BullPage, ShownTest }
import ../../src/cards { BullCard }
import ../../src/health
import ../../src/records { Outcome, TestKind }
import ./layout { Field, FormButtons, FormDialog }

pub view HealthPapers(page: BullPage) {
  var is_recording = false

  <h2>"Health papers"</h2>
  if page.tests.is_empty() {
    <p class="muted">"No tests are on record."</p>
  } else {
    <ul class="list tests">
      for test in page.tests { <TestRow test={test}/> }
    </ul>
  }
  if page.actions.has(:record_test) {
    <div><button on.click={@is_recording = true}><Icon name={icons.plus}/>"Record a test"</button></div>
  }
  if @is_recording { <TestRecorder bull={page.bull} on.close={@is_recording = false}/> }
}

view TestRow(test: ShownTest) {
  <li>
    <div>
      <p>
        "{kind_label(test.kind)}: "
        <strong class.danger={test.outcome is :failed}>{outcome_label(test.outcome)}</strong>
        " on {locale.date(test.date)}"
      </p>
      <small>"Vet: {test.vet} · recorded by {test.author}"</small>
    </div>
  </li>
}

// No field has a default, since a test that's saved by mistake can't be taken back.
view TestRecorder(bull: BullCard, on.close) {
  <FormDialog title="Record a test of {bull.name}" on.close={on.close()}>
    <form
      on.submit={
        _ = await Server.health.record(bull.id, form)
        on.close()
      }
    >
      <fieldset>
        <legend>"Kind"</legend>
        for kind in TestKind.all {
          <label><input type="radio" name="kind" value={kind.name} required/>{kind_label(kind)}</label>
        }
      </fieldset>
      <fieldset>
        <legend>"Result"</legend>
        for outcome in Outcome.all {
          <label><input type="radio" name="outcome" value={outcome.name} required/>{outcome_label(outcome)}</label>
        }
      </fieldset>
      <Field label="Date of the test" name="date" type="date" required/>
      <Field label="Vet's name" name="vet" required/>
      <p class="muted">"Every member can see this, and it can't be edited or deleted."</p>
      <FormButtons accept="Save the test" on.cancel={on.close()}/>
    </form>
  </FormDialog>
}

table kind_label(kind: TestKind) -> Str {
  :trich     => "Trich"
  :soundness => "Breeding soundness"
}

table outcome_label(outcome: Outcome) -> Str {
  :passed => "Passed"
  :failed => "Failed"
}
