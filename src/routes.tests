// Tries the routes together, against a plain model.
import server/scenarios { TestClient }
import ./account { joined, signed_in }
import ./main { play }
import ./results { end_and_publish }
import ./review { approved }
import ./rounds { start_round }
import ./rows/card { Answer }

// Four patrons and a librarian take steps at random. The model keeps a list of all that's happened,
// and works everything out from that by counting, without any of the server's code.

type Patron = ann | bo | cy | di

// A suggestion is chosen by its position, which wraps round.
type Step =
  | suggest(Patron)
  | deal(Patron)
  | answer(patron: Patron, suggestion: u8, answer: Answer)
  | answer_hand(patron: Patron, answer: Answer)
  | take_out(suggestion: u8)
  | next_round

data Idea { id: Text, author: Patron, is_in_voting: Bool = true }
data Dealt { patron: Patron, id: Text, answer: Answer? = none }
data Model { ideas: List<Idea> = [], dealt: List<Dealt> = [], round: Int = 1 }

const minimum = 2
const hand_size = 2

fn Model.count(self, id: Str, answers: [Answer?]) -> Int {
  @dealt.count(card => card.id == id and answers.has(card.answer))
}

fn Model.in_voting(self) -> List<Text> {
  @ideas.filter(idea => idea.is_in_voting).map(idea => idea.id)
}

fn Model.held_by(self, patron: Patron) -> List<Text> {
  unanswered = @dealt.filter(card => card.patron == patron and card.answer is none)
  unanswered.map(card => card.id).filter(id => @in_voting().has(id))
}

fn Model.deal(edit self, patron: Patron) {
  if not @held_by(patron).is_empty() { return }
  for _ in 0..hand_size {
    unseen = @ideas.filter(idea => {
      idea.is_in_voting
        and idea.author != patron
        and not @dealt.any(card => card.patron == patron and card.id == idea.id)
    })

    next = unseen.min_by(idea => (@count(idea.id, [:yes, :no, :skip]), @count(idea.id, [none])))
      else return
    @dealt.push(Dealt { patron, id: next.id })
  }
}

// Returns whether the answer counts.
fn Model.answer(edit self, patron: Patron, id: Str, answer: Answer) -> Bool {
  if not @held_by(patron).has(id) { return false }
  for edit card in @dealt {
    if card.patron == patron and card.id == id { card.answer = answer }
  }

  true
}

// In twelfths, which is exact for up to four answers.
fn Model.share(self, id: Str) -> Int? {
  judged = @count(id, [:yes, :no])
  if judged < minimum { none } else { 12 * @count(id, [:yes]) / judged }
}

fn Model.place(self, id: Str) -> Int? {
  share = try @share(id)
  1 + @in_voting().count(other => (@share(other) else 0) > share)
}

fn Model.retire(edit self, ids: [Text]) {
  for edit idea in @ideas {
    if ids.has(idea.id) { idea.is_in_voting = false }
  }
}

fn take_step(edit model: Model, librarian: TestClient, patrons: [TestClient], step: Step) {
  match step {
    :suggest(author) =>
      model.ideas.push(Idea { id: approved(librarian, patrons[Int(author)], "An idea"), author })
    :deal(patron) => {
      patrons[Int(patron)].send(Server.voting.deal())
      model.deal(patron)
    }
    :answer(patron, position, answer) => {
      id = copy model.ideas[position % model.ideas.size].id
      was_refused = patrons[Int(patron)].send(Server.voting.answer(id, answer)) fails _
      expect was_refused != model.answer(patron, id, answer)
    }
    :answer_hand(patron, answer) => {
      take_step(edit model, librarian, patrons, :deal(patron))
      for id in model.held_by(patron) {
        patrons[Int(patron)].send(Server.voting.answer(id, answer))
        expect model.answer(patron, id, answer)
      }
    }
    :take_out(position) => {
      id = copy model.ideas[position % model.ideas.size].id
      was_refused = librarian.send(Server.review.take_out(id, "A duplicate.")) fails _
      expect was_refused != model.in_voting().has(id)
      model.retire([id])
    }
    :next_round => {
      end_and_publish(librarian, model.round)
      start_round(librarian, minimum, hand_size)
      model.round += 1
      model.retire(model.in_voting().filter(id => model.share(id) is not none))
    }
  }
}

fn compare(model: Model, librarian: TestClient, patrons: [TestClient]) {
  for patron in Patron.all {
    cards = patrons[Int(patron)].send(Server.voting.hand()).cards
    expect cards.filter(card => card.answer is none).map(card => card.id) == model.held_by(patron)
  }

  rows = librarian.send(Server.standings.latest()).rows
  expect rows.map(row => row.id).sorted() == model.in_voting()
  for row in rows {
    expect (row.place, row.skips) == (model.place(row.id), model.count(row.id, [:skip]))
    expect row.yes == model.share(row.id).map(_ => model.count(row.id, [:yes]))
  }
}

test "hands and standings match a plain model, whatever people do" (steps: [Step; 40])
    with scenarios {
  set_time_limit(5m)
  play(() => {
    (librarian, patrons) = (signed_in("admin"), Patron.all.map(patron => joined(patron.name)))
    start_round(librarian, minimum, hand_size)
    var model = Model {}
    for author in Patron.all { take_step(edit model, librarian, patrons, :suggest(author)) }
    for step in steps {
      take_step(edit model, librarian, patrons, step)
      compare(model, librarian, patrons)
    }
  })
}
