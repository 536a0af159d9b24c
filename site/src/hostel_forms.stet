// The buttons and forms with which volunteers keep the list of hostels.
import calls
import editing { Draft }
import icons { Icon }
import router
import widgets/dialog
import widgets/toasts
import ../../share/listing { Details }
import ../../src/hostels { Entry }
import ./form_parts { Field, FormButtons, FormDialog }

pub view AddHostelButton() {
  var is_open = false

  <button class="primary" on.click={@is_open = true}>
    <Icon name={icons.plus}/>"Add a hostel"
  </button>
  if @is_open {
    <FormDialog title="Add a hostel" on.close={@is_open = false}>
      <AddForm on.close={@is_open = false}/>
    </FormDialog>
  }
}

pub view PasteListButton() {
  var is_open = false

  <button on.click={@is_open = true}><Icon name={icons.clipboard_paste}/>"Paste a list"</button>
  if @is_open {
    <FormDialog title="Add several hostels" on.close={@is_open = false}>
      <form
        on.submit={
          count = await Server.hostels.add_pasted(form)
          toasts.show("Added {count.with_noun("hostel", "hostels")}.", kind: :success)
          @is_open = false
        }
      >
        <p class="muted">
          "Copy three columns from a spreadsheet, without their headings, or type a line for each hostel."
        </p>
        <label>
          "Name, town, km from the start"
          <textarea
            name="lines"
            class="pasted"
            placeholder="Albergue Municipal, Zubiri, 45.6"
            required
            autofocus
          ></textarea>
        </label>
        <FormButtons submit="Add them all" on.cancel={@is_open = false}/>
      </form>
    </FormDialog>
  }
}

view AddForm(on.close) {
  var draft = Draft<Details>.blank()

  <form
    edits={edit @draft}
    key={1}
    on.submit={
      id = await Server.hostels.add(form)
      form.reset()
      router.push("/hostels/{id}")
    }
  >
    <DetailsFields details={edit @draft}/>
    <FormButtons submit="Add to the list" on.cancel={on.close()}/>
  </form>
}

view EditForm(entry: Entry, on.close) {
  var draft = Draft.of(entry.details)

  <form
    edits={edit @draft}
    key={entry.id}
    on.submit={
      await Server.hostels.update(entry.id, form)
      on.close()
    }
  >
    <DetailsFields details={edit @draft}/>
    <FormButtons submit="Save" on.cancel={on.close()}/>
  </form>
}

view DetailsFields(edit details: Draft<Details>) {
  <Field label="Name" value={edit @details.name} required autofocus/>
  <div class="field-pair">
    <Field label="Town" value={edit @details.town} required/>
    <Field label="Km from the start" type="number" step="0.1" value={edit @details.km} required/>
  </div>
  <div class="field-pair">
    <Field label="Beds" inputmode="numeric" value={edit @details.beds}/>
    <Field label="Phone" type="tel" value={edit @details.phone}/>
  </div>
  <label>
    "Notes"
    <textarea placeholder="Price, meals, how to find it…" value={edit @details.notes}></textarea>
  </label>
}

type OpenForm = editing | closing

pub view VolunteerButtons(entry: Entry, has_reviews: Bool) {
  live decision = calls.deciding_on(entry)
  var open_form: OpenForm? = none

  action remove() {
    skip if running

    detail = "This is for a hostel that was listed by mistake. If it has shut, mark it as closed."
    if await dialog.confirm(
      "Remove {entry.details.name}?",
      detail: detail,
      accept: "Remove it",
      is_destructive: true,
    ) {
      await Server.hostels.remove(@decision.seen)
      router.push("/hostels")
    }
  }

  <div class="row">
    <button on.click={@open_form = :editing}><Icon name={icons.pencil}/>"Edit"</button>
    if entry.closure is none {
      <button on.click={@open_form = :closing}>
        <Icon name={icons.door_closed}/>"Mark as closed"
      </button>
    } else {
      <button on.click={await Server.hostels.reopen(@decision.seen)}>
        <Icon name={icons.door_open}/>"Reopen"
      </button>
    }
    if not has_reviews {
      <button class="ghost" on.click={remove()}>"Remove"</button>
    }
  </div>
  if @open_form == :editing {
    <FormDialog title="Edit this hostel" on.close={@open_form = none}>
      <EditForm entry={entry} on.close={@open_form = none}/>
    </FormDialog>
  }
  if @open_form == :closing {
    <FormDialog title="Close {entry.details.name}" on.close={@open_form = none}>
      <form
        on.submit={
          await Server.hostels.close(@decision.seen, form)
          if @open_form == :closing { @open_form = none }
        }
      >
        <p class="muted">"No plan will stop here until it's reopened. Its reviews are kept."</p>
        <Field
          label="Why is it closed?"
          name="reason"
          placeholder="Shut for the winter, until March"
          required
          autofocus
        />
        <FormButtons submit="Close the hostel" on.cancel={@open_form = none}/>
      </form>
    </FormDialog>
  }
}
