// How the latest round stands, which only librarians see until it's published. It has no scores
// until voting has ended.
import fields
import server/backend { Staff }
import ./account
import ./ranking { Standing }
import ./rows/round { Turnout }
import ./state { State }

// `place`, `percent`, `yes` and `no` are none until voting has ended, and then unless it's ranked.
pub data StandingRow {
  id: Text,
  title: Text,
  details: Text,
  author: Text,
  place: Int?,
  percent: Int?,
  yes: Int?,
  no: Int?,
  judged: Int,
  has_enough: Bool,
  skips: Int,
}

pub StandingRow is fields.Fields

pub data Standings { rows: List<StandingRow> = [], turnout: Turnout, has_scores: Bool = false }

export query latest(staff: Staff, db: State) -> Standings {
  number = db.latest_round()
  turnout = db.turnout(number)
  round = db.rounds.get(number) else return Standings { turnout }
  Standings {
    rows: db.standings(staff, number).map(standing => describe(db, standing, round.minimum)),
    turnout,
    has_scores: db.is_over(number),
  }
}

fn describe(db: State, standing: Standing, minimum: Int) -> StandingRow {
  Standing { id, judged, skips, rank } = standing
  saved = db.approved_suggestion(id)
  StandingRow {
    id,
    title: saved.wording.title,
    details: saved.wording.details,
    author: account.name_of(db, saved.author_id),
    place: rank?.place,
    percent: rank?.score.percent(),
    yes: rank.map(it => Int(it.score.yes)),
    no: rank.map(it => Int(it.score.no)),
    judged,
    has_enough: judged >= minimum,
    skips,
  }
}
