// What the reader may do to a bull's record.
import calls
import editing { Draft }
import icons { Icon }
import router
import widgets/dialog
import widgets/menus { Menu, MenuItem }
import widgets/toasts
import ../../src/bull_page { BullPage }
import ../../src/cards { BullCard }
import ../../src/keeping { Description }
import ../../src/trades { Promise }
import ./bull_fields { BreedList, FatherFields }
import ./decisions { deciding_on_bull }
import ./dispute_card { DisputeRaiser }
import ./layout { Field, FormButtons, FormDialog }
import ./offer_buttons { OfferButtons }
import ./ruling_forms { PedigreeCorrector }

type OpenForm = description | father | dispute | correction

pub view BullButtons(page: BullPage, promises: List<Promise>) {
  var open: OpenForm? = none
  live name = page.bull.name
  live on_bull = deciding_on_bull(page.bull)
  live on_ranch = calls.deciding_on(Text(page.ranch?.id else ""))

  action mark_gone() {
    skip if running

    detail = "He stays in the herd book and among the herd's sires. Any proposals or agreed trade for him will end."
    if await dialog.confirm("Has {@name} left the ranch?", detail, accept: "He has left") {
      await Server.keeping.mark_gone(page.bull.id, @on_ranch.seen)
    }
  }

  action take_in() {
    skip if running

    (detail, accept) = if page.is_keeper {
      ("He'll be listed among your herd's sires from this year. You can change the years.", "He is")
    } else {
      (
        "His keeper or a secretary has to approve that. Nothing changes until then.",
        "Ask for approval",
      )
    }

    if await dialog.confirm("Is {@name} on your ranch now?", detail, accept: accept) {
      await Server.keeping.take_in(page.bull.id)
    }
  }

  action delete() {
    skip if running

    detail = "Only do this if he was recorded by mistake."
    if await dialog.confirm("Delete {@name}?", detail, accept: "Delete", is_destructive: true) {
      await Server.keeping.delete(@on_bull.seen)
      toasts.show("{@name} has been deleted.")
      router.replace("/bulls")
    }
  }

  if page.actions.has(:offer) {
    <OfferButtons
      bull={page.bull}
      standing={page.standing}
      papers={page.papers}
      promises={promises}
    />
  }
  if page.actions.has(:name_father) {
    <button on.click={@open = :father}><Icon name={icons.flag}/>"Name his father"</button>
  }
  <button on.click={@open = :dispute}><Icon name={icons.gavel}/>"Dispute pedigree"</button>
  if page.may_correct {
    <button on.click={@open = :correction}><Icon name={icons.pencil}/>"Correct pedigree"</button>
  }
  if not page.actions.is_empty() {
    <Menu aria-label="More">
      view label() { "More" <Icon name={icons.chevron_down}/> }
      if page.actions.has(:describe) {
        <MenuItem on.click={@open = :description}>"Edit his details"</MenuItem>
      }
      if page.actions.has(:mark_gone) {
        <MenuItem on.click={mark_gone()}>"He was sold or has died"</MenuItem>
      }
      if page.actions.has(:take_in) {
        <MenuItem on.click={take_in()}>"He's on my ranch now"</MenuItem>
      }
      if page.actions.has(:delete) {
        <MenuItem on.click={delete()}>"Delete his record"</MenuItem>
      }
    </Menu>
  }
  match @open {
    some(:description) => <DescriptionEditor
      id={page.bull.id}
      description={page.description}
      on.close={@open = none}
    />
    some(:father) => <FatherNamer bull={page.bull} on.close={@open = none}/>
    some(:dispute) => <DisputeRaiser bull={page.bull} on.close={@open = none}/>
    some(:correction) => <PedigreeCorrector
      bull={page.bull}
      dispute_id={none}
      on.close={@open = none}
    />
    none => {}
  }
}

view DescriptionEditor(id: Text, description: Description, on.close) {
  var draft = Draft.of(description)

  <FormDialog title="His details" on.close={on.close()}>
    <form
      edits={edit @draft}
      key={id}
      on.submit={
        await Server.keeping.describe(id, form)
        on.close()
      }
    >
      <Field label="Name" value={edit @draft.name} required/>
      <Field label="Breed" value={edit @draft.breed} list="breeds" required/>
      <BreedList/>
      <label>"Notes" <textarea value={edit @draft.notes}></textarea></label>
      <p class="muted">"Changing his breed ends any proposals or agreed trade for him."</p>
      <FormButtons accept="Save" on.cancel={on.close()}/>
    </form>
  </FormDialog>
}

view FatherNamer(bull: BullCard, on.close) {
  <FormDialog title="Name {bull.name}'s father" on.close={on.close()}>
    <form
      on.submit={
        await Server.keeping.name_father(bull.id, form)
        on.close()
      }
    >
      <FatherFields may_be_unknown={false}/>
      <BreedList/>
      <p class="muted">
        "Once he's named, only the secretary can change him. Any proposals or agreed trade for {bull.name} will end."
      </p>
      <FormButtons accept="Save" on.cancel={on.close()}/>
    </form>
  </FormDialog>
}
