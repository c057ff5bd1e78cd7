// The librarian's view of the latest round, from its start to its results.
import locale
import widgets/dialog
import ../../src/rounds { RoundInfo }
import ../../src/standings
import ./layout { Layout }
import ./round_forms { PublishForm, ScheduleDialog, StartRoundForm }
import ./standings_table { RoundFigures, StandingsTable }

view RoundScreen() at "/round" in Layout {
  live latest = await Server.rounds.latest()
  live standings = await Server.standings.latest()

  <title>"The round"</title>
  if @latest is some(round) and round.stage is not :published {
    <RoundHeader round={round} key={round.number}/>
    if round.stage is :ended { <PublishForm number={round.number}/> }
    <RoundFigures standings={@standings}/>
    <div class="card stack"><StandingsTable round={round} standings={@standings}/></div>
  } else {
    <hgroup>
      <h1>"No round is open"</h1>
      <p>"Start one, and then approve the suggestions that patrons will be dealt."</p>
    </hgroup>
    if @latest is some(round) {
      <p class="alert success">
        <span>
          "The results of {round.schedule.title} are published. " <a href="/results">"See them"</a>
        </span>
      </p>
    }
    <StartRoundForm carried_over={@standings.rows.count(row => row.place is none)}/>
  }
}

view RoundHeader(round: RoundInfo) {
  live closing_time = locale.date_time(round.schedule.closes_at)
  var is_changing = false

  fn end_early() {
    is_sure = await dialog.confirm(
      "End voting now?",
      detail: "Nobody can answer after this, and the round can't be reopened.",
      accept: "End voting",
      is_destructive: true,
    )
    if is_sure { await Server.rounds.end_now(round.number) }
  }

  <header>
    <hgroup>
      <h1>{round.schedule.title}</h1>
      if round.stage is :open {
        <p class="status success">"Voting is open until {@closing_time}"</p>
      } else {
        <p class="status warning">"Voting ended on {@closing_time}"</p>
      }
      <p>"Who may vote: {round.voters.label}"</p>
    </hgroup>
    if round.stage is :open {
      <button class="outlined" on.click={@is_changing = true}>"Change name or date"</button>
      <button class="outlined" on.click={await end_early()}>"End voting early"</button>
    }
  </header>
  if @is_changing {
    <ScheduleDialog round={round} on.close={@is_changing = false}/>
  }
}
