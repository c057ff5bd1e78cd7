// Publishing a round's results, and reading them. Anyone can read them, and they name nobody.
import calls
import server/backend { Staff, Tx }
import ./ranking { Standing }
import ./replies { Reply }
import ./rows/publication { Message, Publication }
import ./rows/round { Turnout }
import ./rows/suggestion { Wording }
import ./state { State }

pub data RankedLine {
  key id: Text,
  wording: Wording,
  place: Int,
  percent: Int,
  yes: Int,
  no: Int,
  skips: Int,
  reply: Reply,
}

pub data UnrankedLine { key id: Text, wording: Wording, judged: Int }

pub data RoundResults {
  number: Int,
  title: Text,
  minimum: Int,
  published_at: Moment,
  message: Text,
  turnout: Turnout,
  ranked: List<RankedLine>,
  unranked: List<UnrankedLine>,
  taken_out: Int,
}

pub data PublishedRound { key number: Int, title: Text }

// Newest first.
export query published_rounds(db: State) -> List<PublishedRound> by anyone {
  db.publications.all().reversed().keys().filter_map(number => {
    PublishedRound { number, title: (try db.rounds.get(number)).schedule.title }
  })
}

// With no number, this gives the latest that are published, if any are.
export query of_round(db: State, wanted: Int?) -> RoundResults? by anyone {
  claim if wanted is some(number) { succeeds == (db.publications.row(number) is not none) }
  claim if succeeds and wanted is not none { result?.number == wanted }
  claim if succeeds and result is some(shown) {
    db.publications.row(shown.number) is some(published) and shows(shown, published)
  }

  number = try (wanted else db.publications.all().reversed().limit(1).keys().first())
  published = db.publications.get(number)
    else fail calls.not_found("That round's results haven't been published.")
  round = db.rounds.get(number) else panic("a round is never removed")
  RoundResults {
    number,
    title: round.schedule.title,
    minimum: round.minimum,
    published_at: published.published_at,
    message: published.message,
    turnout: published.turnout,
    ranked: published.standings.filter_map(standing => ranked_line(db, standing)),
    unranked: published.standings.filter_map(standing => unranked_line(db, standing)),
    taken_out: db.suggestions.count_by(it => it.taken_out, number),
  }
}

// Every line is there, in its order and with its figures.
spec fn shows(shown: RoundResults, published: Publication) -> Bool {
  ranked = published.standings.filter(standing => standing.rank is not none)
  unranked = published.standings.filter(standing => standing.rank is none)
  shown.turnout == published.turnout
    and shown.ranked.size == ranked.size
    and (every i, line in shown.ranked { shows_rank(line, ranked[i]) })
    and shown.unranked.map(line => (line.id, line.judged))
      == unranked.map(standing => (standing.id, standing.judged))
}

spec fn shows_rank(line: RankedLine, standing: Standing) -> Bool {
  rank = standing.rank else return false
  (line.id, line.place, line.skips) == (standing.id, rank.place, standing.skips)
    and line.yes == rank.score.yes
    and line.no == rank.score.no
    and rank.score.is_near(line.percent)
}

fn ranked_line(db: State, standing: Standing) -> RankedLine? {
  rank = try standing.rank
  RankedLine {
    id: standing.id,
    wording: db.approved_suggestion(standing.id).wording,
    place: rank.place,
    percent: rank.score.percent(),
    yes: rank.score.yes,
    no: rank.score.no,
    skips: standing.skips,
    reply: replies.reply_to(db, standing.id),
  }
}

fn unranked_line(db: State, standing: Standing) -> UnrankedLine? {
  Standing { id, judged, rank, .. } = standing
  if rank is not none { return none }
  UnrankedLine { id, wording: db.approved_suggestion(id).wording, judged }
}

export mutation publish(staff: Staff, edit db: State, edit tx: Tx, number: Int, message: Message) {
  claim succeeds
    == ((old db).rounds.row(number) is some(round)
      and (round.has_ended or round.schedule.closes_at <= tx.now)
      and (old db).publications.row(number) is none)
  claim if succeeds { db.publications.row(number) is not none }

  if not db.rounds.has(number) { fail calls.not_found("There's no such round.") }
  match db.stage(number, tx.now) {
    :open => fail calls.invalid("Voting is still open. Publish the results once it has ended.")
    :published => fail calls.invalid("A librarian has already published those results.")
    :ended => {}
  }

  db.save_results(staff, number, message, tx.now)
}
