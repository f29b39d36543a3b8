// A bull's health tests, on his page.
import icons { Icon }
import locale
import ../../src/bull_page { BullPage, ShownTest }
import ../../src/cards { BullCard }
import ../../src/health
import ../../src/records { Outcome, TestKind }
import ./layout { Field, FormButtons, FormDialog }
import ./papers_view { PapersStatus }
import ./ruling_forms { ReasonField }

pub view HealthPapers(page: BullPage) {
  var is_recording = false

  <h2>"Health papers"</h2>
  <div class="card"><PapersStatus papers={page.papers}/></div>
  if page.tests.is_empty() {
    <p class="muted">"No tests are on record."</p>
  } else {
    <ul class="list tests">
      for test in page.tests {
        <TestRow bull={page.bull} test={test}/>
      }
    </ul>
  }
  if page.actions.has(:record_test) {
    <div>
      <button on.click={@is_recording = true}><Icon name={icons.plus}/>"Record a test"</button>
    </div>
  }
  if @is_recording {
    <TestRecorder bull={page.bull} on.close={@is_recording = false}/>
  }
}

view TestRow(bull: BullCard, test: ShownTest) {
  var is_striking = false

  <li>
    <div>
      if test.strike is none {
        <p class.danger={test.outcome is :failed}>{summary(test)}</p>
      } else {
        <p class="muted"><s>{summary(test)}</s></p>
      }
      <small>"Vet: {test.vet} · recorded by {test.author}"</small>
      if test.strike is some(strike) {
        <p class="ruling">"Struck out by {strike.secretary}: {strike.reason}"</p>
      }
    </div>
    if test.may_strike and test.strike is none {
      <button class="ghost" aria-label="Strike out {summary(test)}" on.click={@is_striking = true}>
        "Strike out"
      </button>
      if @is_striking {
        <TestStriker bull={bull} test={test} on.close={@is_striking = false}/>
      }
    }
  </li>
}

view TestStriker(bull: BullCard, test: ShownTest, on.close) {
  <FormDialog title="Strike out a test of {bull.name}" on.close={on.close()}>
    <form on.submit={await Server.health.strike_out(bull.id, test.id, form)}>
      <p>"{summary(test)}. It will stay shown, and count for nothing. This can't be undone."</p>
      <ReasonField/>
      <FormButtons accept="Strike it out" on.cancel={on.close()}/>
    </form>
  </FormDialog>
}

// No field has a default, since a test that's saved by mistake can't be taken back.
view TestRecorder(bull: BullCard, on.close) {
  <FormDialog title="Record a test of {bull.name}" on.close={on.close()}>
    <form
      on.submit={
        _ = await Server.health.record(bull.id, form)
        on.close()
      }
    >
      <fieldset>
        <legend>"Kind"</legend>
        for kind in TestKind.all {
          <label>
            <input type="radio" name="kind" value={kind.name} required/>{kind_label(kind)}
          </label>
        }
      </fieldset>
      <fieldset>
        <legend>"Result"</legend>
        for outcome in Outcome.all {
          <label>
            <input type="radio" name="outcome" value={outcome.name} required/>
            {outcome_label(outcome)}
          </label>
        }
      </fieldset>
      <Field label="Date of the test" name="date" type="date" required/>
      <Field label="Vet's name" name="vet" required/>
      <p class="muted">
        "Every member can see this, and it can't be edited or deleted. A failed trich test ends his trades, and keeps him off the exchange for life."
      </p>
      <FormButtons accept="Save the test" on.cancel={on.close()}/>
    </form>
  </FormDialog>
}

fn summary(test: ShownTest) -> Text {
  "{kind_label(test.kind)}: {outcome_label(test.outcome)} on {locale.date(test.date)}"
}

table kind_label(kind: TestKind) -> Str {
  :trich     => "Trich"
  :soundness => "Breeding soundness"
}

table outcome_label(outcome: Outcome) -> Str {
  :passed => "Passed"
  :failed => "Failed"
}
