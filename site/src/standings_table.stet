// The librarian's figures for a round, and its suggestions, with their scores once voting has
// ended.
import icons { Icon }
import extra/data_table
import ../../src/review
import ../../src/rounds { RoundInfo }
import ../../src/standings { StandingRow, Standings }
import ./reason_dialog { ReasonDialog }
import ./share_bar { ShareBar }

pub view RoundFigures(standings: Standings) {
  <dl class="stats">
    <div><dt>"Suggestions"</dt><dd>{standings.rows.size.with_commas()}</dd></div>
    <div>
      <dt>
        if standings.has_scores { "Ranked" } else { "Reached the minimum" }
      </dt>
      <dd>{standings.rows.count(row => row.has_enough).with_commas()}</dd>
    </div>
    <div><dt>"Patrons taking part"</dt><dd>{standings.turnout.patrons.with_commas()}</dd></div>
    <div><dt>"Answers"</dt><dd>{standings.turnout.answers.with_commas()}</dd></div>
  </dl>
}

fn columns_for(has_scores: Bool) -> List<data_table.Column> {
  title =
    data_table.column("title", "Suggestion", cell_class: "wrap", also_shows: ["details", "author"])
  skips = data_table.column("skips", "Skips", searchable: false)
  if not has_scores {
    judged = data_table.column("judged", "Yes or no answers", searchable: false)
    return [title, judged, skips, data_table.actions_column("Take out")]
  }

  [
    title,
    data_table.column("place", "Place", searchable: false),
    data_table.column("percent", "Share of yes", searchable: false),
    data_table.column("yes", "Yes", searchable: false),
    data_table.column("no", "No", searchable: false),
    skips,
  ]
}

pub view StandingsTable(round: RoundInfo, standings: Standings) {
  live columns = columns_for(standings.has_scores)
  var taking_out: StandingRow? = none
  live table = data_table.table(standings.rows, row => row.id, @columns)

  <div class="row">
    <p class="muted">
      "Only librarians see this. A suggestion is ranked once it has {round.minimum.with_noun("yes or no answer", "yes or no answers")}."
      if not standings.has_scores { " Scores appear when voting ends." }
    </p>
    <div class="end"><data_table.Search table={@table}/></div>
  </div>
  <data_table.Table
    table={@table}
    label="Standings"
    empty="Nothing has been approved for this round."
  >
    view cell(row, field) {
      match field {
        "title" => {
          <div>
            <strong class="title" dir="auto">{row.title}</strong>
            if not row.details.is_blank() {
              <small class="details" dir="auto">{row.details}</small>
            }
            <small class="muted author">"From {row.author}"</small>
          </div>
        }
        "judged" => {
          if row.has_enough {
            <span class="badge success">"Has {row.judged.with_commas()}, which is enough"</span>
          } else {
            <span class="badge warning">"Has {row.judged} of {round.minimum}"</span>
          }
        }
        "percent" => {
          if row.percent is some(percent) {
            <ShareBar percent={percent}/>
          } else {
            <span class="badge warning">
              "Has {row.judged} of {round.minimum} yes or no answers"
            </span>
          }
        }
        "actions" => {
          if round.stage is :open {
            <button
              class="icon ghost"
              aria-label="Take out {row.title}"
              title="Take out of voting"
              on.click={@taking_out = row}
            >
              <Icon name={icons.archive_x}/>
            </button>
          }
        }
        else => "{@table.cell_text(row, field)}"
      }
    }
  </data_table.Table>
  <data_table.Footer table={@table}/>
  if @taking_out is some(row) {
    <ReasonDialog
      title={row.title}
      verb="Take out"
      on.give={await Server.review.take_out(row.id, value)}
      on.close={@taking_out = none}
    />
  }
}
