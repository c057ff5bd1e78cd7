// Publishing a round's results, and reading them. Anyone can read them, and they name nobody.
import calls
import server/backend { Staff, Tx, User }
import /share/voters { Voters }
import ./access
import ./ranking { Standing }
import ./replies { Reply }
import ./roles
import ./rows/publication { Message, Publication }
import ./rows/round { Turnout }
import ./rows/suggestion { Wording }
import ./state { State }

// While a suggestion is hidden, its `wording` and `reply` are none for everyone but librarians.
pub data RankedLine {
  key id: Text,
  wording: Wording?,
  is_hidden: Bool,
  place: Int,
  percent: Int,
  yes: Int,
  no: Int,
  skips: Int,
  reply: Reply?,
}

pub data UnrankedLine { key id: Text, wording: Wording?, is_hidden: Bool, judged: Int }

pub data RoundResults {
  number: Int,
  title: Text,
  minimum: Int,
  voters: Voters,
  published_at: Moment,
  message: Text,
  turnout: Turnout,
  ranked: List<RankedLine>,
  unranked: List<UnrankedLine>,
  taken_out: Int,
}

pub data PublishedRound { key number: Int, title: Text }

// Newest first.
export query published_rounds(db: State) -> List<PublishedRound> by anyone {
  db.publications.all().reversed().keys().filter_map(number => {
    PublishedRound { number, title: (try db.rounds.get(number)).schedule.title }
  })
}

// With no number, this gives the latest that are published, if any are.
export query of_round(user: User?, db: State, wanted: Int?) -> RoundResults? by anyone {
  claim if wanted is some(number) { succeeds == (db.publications.row(number) is not none) }
  claim if succeeds and wanted is not none { result?.number == wanted }
  claim if succeeds and result is some(shown) {
    db.publications.row(shown.number) is some(published) and shows(shown, published)
  }

  claim if succeeds and result is some(shown) { has_right_words(shown, db, user) }

  number = try (wanted else db.publications.all().reversed().limit(1).keys().first())
  published = db.publications.get(number)
    else fail calls.not_found("That round's results haven't been published.")
  round = db.rounds.get(number) else panic("a round is never removed")
  RoundResults {
    number,
    title: round.schedule.title,
    minimum: round.minimum,
    voters: round.voters,
    published_at: published.published_at,
    message: published.message,
    turnout: published.turnout,
    ranked: published.standings.filter_map(standing => ranked_line(db, user, standing)),
    unranked: published.standings.filter_map(standing => unranked_line(db, user, standing)),
    taken_out: db.suggestions.count_by(it => it.taken_out, number),
  }
}

// Every line is there, in its order and with its figures.
spec fn shows(shown: RoundResults, published: Publication) -> Bool {
  ranked = published.standings.filter(standing => standing.rank is not none)
  unranked = published.standings.filter(standing => standing.rank is none)
  shown.turnout == published.turnout
    and shown.ranked.size == ranked.size
    and (every i, line in shown.ranked { shows_rank(line, ranked[i]) })
    and shown.unranked.map(line => (line.id, line.judged))
      == unranked.map(standing => (standing.id, standing.judged))
}

spec fn shows_rank(line: RankedLine, standing: Standing) -> Bool {
  rank = standing.rank else return false
  (line.id, line.place, line.skips) == (standing.id, rank.place, standing.skips)
    and line.yes == rank.score.yes
    and line.no == rank.score.no
    and rank.score.is_near(line.percent)
}

// A patron or a visitor gets no words or reply for a hidden suggestion. Every other line has its
// own suggestion's words.
spec fn has_right_words(shown: RoundResults, db: State, reader: User?) -> Bool {
  (every line in shown.ranked {
    line.is_hidden == (db.hidden.row(line.id) is not none)
      and line.wording == words_due(db, reader, line.id)
      and (line.reply is none) == (line.wording is none)
  })
    and every line in shown.unranked {
      line.is_hidden == (db.hidden.row(line.id) is not none)
        and line.wording == words_due(db, reader, line.id)
    }
}

spec fn words_due(db: State, reader: User?, id: Str) -> Wording? {
  is_public = reader is none or reader is some(user) and not roles.is_librarian(user.role)
  if is_public and db.hidden.row(id) is not none { none } else { db.suggestions.row(id)?.wording }
}

fn wording_for(db: State, reader: User?, id: Str) -> Wording? {
  if access.may_read_in_results(db, reader, id) { db.approved_suggestion(id).wording } else { none }
}

fn ranked_line(db: State, reader: User?, standing: Standing) -> RankedLine? {
  rank = try standing.rank
  wording = wording_for(db, reader, standing.id)
  reply = wording.map(_ => replies.reply_to(db, standing.id))
  RankedLine {
    id: standing.id,
    wording,
    is_hidden: db.hidden.has(standing.id),
    place: rank.place,
    percent: rank.score.percent(),
    yes: rank.score.yes,
    no: rank.score.no,
    skips: standing.skips,
    reply,
  }
}

fn unranked_line(db: State, reader: User?, standing: Standing) -> UnrankedLine? {
  Standing { id, judged, rank, .. } = standing
  if rank is not none { return none }
  UnrankedLine { id, wording: wording_for(db, reader, id), is_hidden: db.hidden.has(id), judged }
}

export mutation publish(staff: Staff, edit db: State, edit tx: Tx, number: Int, message: Message) {
  claim succeeds
    == ((old db).rounds.row(number) is some(round)
      and (round.has_ended or round.schedule.closes_at <= tx.now)
      and (old db).publications.row(number) is none)
  claim if succeeds { db.publications.row(number) is not none }

  if not db.rounds.has(number) { fail calls.not_found("There's no such round.") }
  match db.stage(number, tx.now) {
    :open => fail calls.invalid("Voting is still open. Publish the results once it has ended.")
    :published => fail calls.invalid("A librarian has already published those results.")
    :ended => {}
  }

  db.save_results(staff, number, message, tx.now)
}
