// The form that adds a bull to the herd book.
import router
import widgets/toasts
import ../../src/bulls
import ../../src/ranches
import ./bull_fields { BreedList, FatherFields }
import ./layout { Field, Shell }

view NewBull() at "/new-bull" in Shell {
  live ranch = await Server.ranches.mine()
  live has_ranch = @ranch is not none

  <title>"Record a bull"</title>
  <hgroup>
    <h1>"Record a bull"</h1>
    <p>
      "Check his number, year of birth and father with care, since other ranches will rely on them."
    </p>
  </hgroup>
  <form
    class="card long"
    on.submit={
      _ = await Server.bulls.record(form)
      form.reset()
      toasts.show("He's in the herd book.", kind: :success)
      router.push(if @has_ranch { "/" } else { "/bulls" })
    }
  >
    <div class="field-grid">
      <Field label="Name" name="name" required autocomplete="off"/>
      <Field label="Number" name="number" placeholder="Registration, or brand and tag" required/>
      <Field label="Breed" name="breed" list="breeds" required/>
      <Field label="Year of birth" name="born" inputmode="numeric" required/>
    </div>
    <BreedList/>
    <FatherFields may_be_unknown={true}/>
    if @has_ranch { <HerdFields/> }
    <label>
      "Notes"
      <textarea
        name="notes"
        placeholder="Temperament, calving ease, his last soundness exam…"
      ></textarea>
    </label>
    <footer><button class="primary">"Record him"</button></footer>
  </form>
}

view HerdFields() {
  <fieldset>
    <legend>"In your herd"</legend>
    <label><input type="checkbox" name="is_on_ranch" checked/>"He's on my ranch now"</label>
    <div class="field-grid">
      <Field
        label="First year he served"
        name="first_year"
        inputmode="numeric"
        placeholder="Blank if he hasn't"
      />
      <Field
        label="Last year he served"
        name="last_year"
        inputmode="numeric"
        placeholder="Blank if he still does"
      />
    </div>
  </fieldset>
}
