// The secretary's two rulings: to correct a pedigree, or to leave it as it is.
import calls
import editing { Draft }
import widgets/combobox { SelectField }
import ../../src/cards { BullCard }
import ../../src/disputes { ShownDispute }
import ../../src/herd_book
import ../../src/rulings { Pedigree }
import ./bull_fields { as_option }
import ./decisions { deciding_on_bull }
import ./layout { Field, FormButtons, FormDialog }

type Choice = correct | uphold

pub view RulingButtons(dispute: ShownDispute) {
  var choice: Choice? = none
  live decision = deciding_on_bull(dispute.bull)

  <button on.click={@choice = :correct}>"Correct it"</button>
  <button on.click={@choice = :uphold}>"Leave it as it is"</button>
  if @choice is some(:correct) {
    <PedigreeCorrector bull={dispute.bull} dispute_id={dispute.id} on.close={@choice = none}/>
  } else if @choice is some(:uphold) {
    <FormDialog title="Leave {dispute.bull.name}'s pedigree as it is" on.close={@choice = none}>
      <form on.submit={await Server.rulings.uphold(dispute.id, @decision.seen, form)}>
        <ReasonField/>
        <FormButtons accept="Close the dispute" on.cancel={@choice = none}/>
      </form>
    </FormDialog>
  }
}

pub view PedigreeCorrector(bull: BullCard, dispute_id: Text?, on.close) {
  var draft = Draft.of(Pedigree {
    number: bull.number,
    born: bull.born,
    father_id: bull.father.map(it => it.id),
  })

  var typed = ""
  live found = Server.herd_book.suggest(@typed)

  <FormDialog title="Correct {bull.name}'s pedigree" on.close={on.close()}>
    <form
      edits={edit @draft}
      key={bull.id}
      on.submit={
        await Server.rulings.correct(bull.id, dispute_id, form)
        on.close()
      }
    >
      <div>
        <label>
          "Father"
          <SelectField
            value={edit @draft.father_id}
            options={@found.map(bulls => bulls.map(as_option))}
            saved={bull.father.map(as_option)}
            placeholder="Unknown"
            no_options="No such bull is in the herd book. Record him first."
            on.search={@typed = value}
          />
        </label>
      </div>
      <Field label="Year of birth" value={edit @draft.born} inputmode="numeric" required/>
      <Field label="Number" value={edit @draft.number} required/>
      <ReasonField/>
      <FormButtons accept="Save the correction" on.cancel={on.close()}/>
    </form>
  </FormDialog>
}

pub view ReasonField() {
  <label>
    "Your reason"
    <textarea name="reason" placeholder="Every member can read this." required></textarea>
  </label>
}
