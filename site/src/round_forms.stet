// The forms that start a round, change its name or its closing time, and publish its results.
import editing { Draft }
import locale
import widgets/dialog
import ../../share/voters { Voters }
import ../../src/results
import ../../src/rounds { RoundInfo }
import ./form_parts { DialogFooter, Field }
import ./unsent_typing { same_form_each_time }

// `carried_over` is how many suggestions the last round couldn't rank.
pub view StartRoundForm(carried_over: Int) {
  var closes_at = evening_in_two_weeks(Clock.now())

  // allow(unchecked-edit): the closing time is only suggested, and the form replaces nothing.
  <form
    class="card start-round"
    key={same_form_each_time}
    on.submit={await Server.rounds.start(form)}
  >
    <h2>"Start a round"</h2>
    <div class="columns">
      <Field label="Name" name="title" placeholder="Spring ideas" required/>
      <Field
        label="Voting closes"
        name="closes_at"
        type="datetime-local"
        value={@closes_at}
        required
      />
    </div>
    <div class="columns">
      <Field
        label="Answers needed to rank"
        hint="Only yes and no count toward this. It can't be changed once the round starts."
        type="number"
        name="minimum"
        value="10"
        min="1"
        max="1000"
        required
      />
      <Field
        label="Suggestions in a hand"
        hint="How many each patron is dealt at a time. They can always ask for more."
        type="number"
        name="hand_size"
        value="3"
        min="2"
        max="6"
        required
      />
    </div>
    <label>
      "Who may vote"
      <select name="voters" aria-label="Who may vote" value="card_holders">
        for voters in Voters.all { <option value={voters.name}>{voters.label}</option> }
      </select>
      <small>
        "One person can have several accounts, but a card is only ever on one. This can't be changed once the round starts."
      </small>
    </label>
    if carried_over > 0 {
      <p>
        "It will begin with {carried_over.with_noun("suggestion", "suggestions")} that the last round couldn't rank."
      </p>
    }
    <button class="primary">"Start the round"</button>
  </form>
}

// By the librarian's own clock, as a datetime-local field writes it.
fn evening_in_two_weeks(now: Moment) -> Text {
  day = locale.local_date(now)?.plus_days(14) else return ""
  "{day}T18:00"
}

pub view ScheduleDialog(round: RoundInfo, on.close) {
  var draft = Draft.of(round.schedule)

  <dialog.Dialog aria-label="Change the round" on.close={on.close()}>
    <form
      edits={edit @draft}
      key={round.number}
      on.submit={
        await Server.rounds.reschedule(round.number, form)
        on.close()
      }
    >
      <h2>"Change the round"</h2>
      <Field label="Name" value={edit @draft.title} required/>
      <Field label="Voting closes" type="datetime-local" value={edit @draft.closes_at} required/>
      <DialogFooter verb="Save" on.cancel={on.close()}/>
    </form>
  </dialog.Dialog>
}

pub view PublishForm(number: Int) {
  <form class="card publish" key={number} on.submit={await Server.results.publish(number, form)}>
    <h2>"Publish the results"</h2>
    <label>
      "A message to go with them (optional)"
      <textarea name="message" rows="2" dir="auto"></textarea>
    </label>
    <div class="row">
      <button class="primary">"Publish the results"</button>
      <small class="muted">
        "Anyone can then read the ranking, without its authors' names. It can't be changed or taken back."
      </small>
    </div>
  </form>
}
