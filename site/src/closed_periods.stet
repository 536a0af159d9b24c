// A hostel's closed periods, with the forms by which volunteers keep them.
import calls
import editing { Draft }
import icons { Icon }
import locale
import time
import widgets/dialog
import ../../share/period { DayOfYear, ListedPeriod, Nights, Period }
import ../../src/periods
import ./form_parts { DateField, Field, FormButtons, FormDialog }

pub fn nights_text(nights: Nights) -> Text {
  match nights {
    :once(dates) => "{locale.date(dates.first)} to {locale.date(dates.last)}"
    :every_year(season) => "{day_text(season.first)} to {day_text(season.last)}, every year"
  }
}

fn day_text(day: DayOfYear) -> Text {
  in_leap_year = time.Date.of(2000, day.month, day.day) else panic("a leap year has every day")
  locale.date(in_leap_year, :month_and_day)
}

pub view ClosedPeriods(hostel_id: Text, listed: List<ListedPeriod>, may_change: Bool) {
  var is_adding = false

  if listed.is_empty() and not may_change { return }
  <div class="card stack periods">
    <div class="row">
      <h2>"Closed periods"</h2>
      if may_change {
        <button class="end" on.click={@is_adding = true}>
          <Icon name={icons.plus}/>"Add a period"
        </button>
      }
    </div>
    if listed.is_empty() {
      <p class="muted">"There are none. Plans keep away from a hostel on the nights of each."</p>
    } else {
      <ul class="list">
        for item in listed {
          <li>
            <div>{nights_text(item.period.nights)}<small>{item.period.reason}</small></div>
            if may_change { <PeriodButtons hostel_id={hostel_id} item={item}/> }
          </li>
        }
      </ul>
    }
  </div>
  if @is_adding {
    <FormDialog title="Add a closed period" on.close={@is_adding = false}>
      <AddForm hostel_id={hostel_id} on.close={@is_adding = false}/>
    </FormDialog>
  }
}

view PeriodButtons(hostel_id: Text, item: ListedPeriod) {
  live decision = calls.deciding_on(item)
  live nights = nights_text(item.period.nights)
  var is_editing = false

  action delete() {
    skip if running

    question = "Delete this closed period?"
    if await dialog.confirm(question, detail: @nights, accept: "Delete it", is_destructive: true) {
      await Server.periods.delete(hostel_id, @decision.seen)
    }
  }

  <button class="small" aria-label="Change {@nights}" on.click={@is_editing = true}>
    "Change"
  </button>
  <button class="small ghost" aria-label="Delete {@nights}" on.click={delete()}>"Delete"</button>
  if @is_editing {
    <FormDialog title="Change this closed period" on.close={@is_editing = false}>
      <EditForm hostel_id={hostel_id} item={item} on.close={@is_editing = false}/>
    </FormDialog>
  }
}

view AddForm(hostel_id: Text, on.close) {
  var draft = Draft<Period>.blank()

  <form
    edits={edit @draft}
    key={hostel_id}
    on.submit={
      _ = await Server.periods.add(hostel_id, form)
      form.reset()
      on.close()
    }
  >
    <PeriodFields period={edit @draft}/>
    <FormButtons submit="Add the period" on.cancel={on.close()}/>
  </form>
}

view EditForm(hostel_id: Text, item: ListedPeriod, on.close) {
  var draft = Draft.of(item.period)

  <form
    edits={edit @draft}
    key={item.id}
    on.submit={
      await Server.periods.update(hostel_id, item.id, form)
      on.close()
    }
  >
    <PeriodFields period={edit @draft}/>
    <FormButtons submit="Save" on.cancel={on.close()}/>
  </form>
}

view PeriodFields(edit period: Draft<Period>) {
  <fieldset class="row">
    <legend>"When is it closed?"</legend>
    <label>
      <input
        type="radio"
        name="kind"
        value="once"
        checked={edit @period.nights}
        required
        autofocus
      />
      "Once"
    </label>
    <label>
      <input type="radio" name="kind" value="every_year" checked={edit @period.nights} required/>
      "Every year"
    </label>
  </fieldset>
  if @period.nights.once.is_on() {
    <div class="field-pair">
      <DateField label="First night" value={edit @period.nights.once.first} required/>
      <DateField label="Last night" value={edit @period.nights.once.last} required/>
    </div>
  }
  if @period.nights.every_year.is_on() {
    <DayOfYearFields label="First night" day={edit @period.nights.every_year.first}/>
    <DayOfYearFields label="Last night" day={edit @period.nights.every_year.last}/>
  }
  <Field label="Reason" placeholder="Winter" value={edit @period.reason} required/>
  <p class="muted">"The first night and the last are both closed."</p>
}

view DayOfYearFields(label: Str, edit day: Draft<DayOfYear>) {
  <div class="field-pair">
    <Field label="{label}: day" inputmode="numeric" value={edit @day.day} required/>
    <div>
      <label>
        "{label}: month"
        <select value={edit @day.month} required>
          <option value="">"Choose…"</option>
          for month in 1..=12 {
            <option value="{month}">{locale.month_name(month)}</option>
          }
        </select>
      </label>
    </div>
  </div>
}
