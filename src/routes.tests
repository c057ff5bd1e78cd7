// Five patrons and an admin take steps at random. After each one, all that they and a visitor can
// read is compared with the model in model.tests.
import calls { Edit, Seen }
import server/scenarios { TestClient, anonymous, as_user, kill, move_clock, start, wait }
import /share/voters { Voters }
import ./helpers {
  id_of, joined, joined_by_slip, latest_round, listed, post_slip, put_card, results_for, signed_in,
  signed_in_by_card, start_round, suggest,
}
import ./main { play }
import ./model { Idea, Line, Model, Person, reason }
import ./results
import ./review { Proposal }
import ./roles { Role }
import ./rows/ballot { Answer }
import ./rows/round { HandSize, Schedule }
import ./rows/suggestion { Status, Wording }
import ./suggestions { OwnSuggestion }

with scenarios

// Four patrons can answer each suggestion.
type Minimum = Int where 1 <= it <= 4

// Who tries to change a suggestion. `other` is a patron unless their role has been changed.
type Actor = usual | author | other(Person)

// A suggestion is chosen by counting back from the newest, which wraps round. Its author is the
// usual one to reword or withdraw it, and the admin to review or hide it.
type Step =
  | suggest(author: Person)
  | reword(suggestion: u8, by: Actor)
  | withdraw(suggestion: u8, by: Actor)
  | approve(suggestion: u8, by: Actor)
  | decline(suggestion: u8, by: Actor)
  | take_out(suggestion: u8, by: Actor)
  | put_to_vote(author: Person)
  | change_role(Person)
  | give_card(Person)
  | use_eds_slip
  | deal(Person)
  | answer(patron: Person, suggestion: u8, answer: Answer)
  | answer_hand(patron: Person, answer: Answer)
  | all_answer_hands(answers: [Answer; 5])
  | end_round(by_clock: Bool)
  | publish
  | choose_voters(Voters)
  | start_round(minimum: Minimum, hand_size: HandSize)
  | next_round(by_clock: Bool, minimum: Minimum, hand_size: HandSize)
  | set_hidden(suggestion: u8, by: Actor, is_hidden: Bool)
  | restart
  | set_clock_back

// Everyone's client, beside the model of what they've done. `voters` is for any round that starts
// from now on.
data Game { admin: TestClient, people: List<TestClient>, voters: Voters, model: Model = Model {} }

fn Game.client(self, person: Person) -> TestClient { @people[Int(person)] }

fn Game.position(self, chosen: u8) -> Int { @model.ideas.size - 1 - chosen % @model.ideas.size }

// A broken rule or a panic isn't a refusal, and fails the test.
fn is_accepted(call: fn() fails calls.CallError) -> Bool {
  call() catch refusal {
    expect refusal.kind is :invalid | :forbidden | :not_found
    return false
  }

  true
}

fn Game.take_step(edit self, step: Step) {
  number = @model.rounds.size
  match step {
    :suggest(author) => @suggest(author)
    :reword(chosen, actor) => @reword(@position(chosen), actor)
    :withdraw(chosen, actor) => @withdraw(@position(chosen), actor)
    :approve(chosen, actor) => @review(:approve, @position(chosen), actor)
    :decline(chosen, actor) => @review(:decline, @position(chosen), actor)
    :take_out(chosen, actor) => @review(:take_out, @position(chosen), actor)
    :put_to_vote(author) => {
      @suggest(author)
      @take_step(:approve(0, :usual))
    }
    :change_role(person) => @change_role(person)
    :give_card(person) => {
      card: Text = "card {@model.card_holders.size}"
      expect is_accepted(() => put_card(@admin, person.name, card)) == @model.give_card(person)
    }
    :use_eds_slip => @use_eds_slip()
    :deal(patron) =>
      expect is_accepted(() => @client(patron).send(Server.voting.deal())) == @model.deal(patron)
    :answer(patron, chosen, answer) =>
      @answer(patron, copy @model.ideas[@position(chosen)].id, answer)
    :answer_hand(patron, answer) => {
      @take_step(:deal(patron))
      for id in @model.held_by(patron) { @answer(patron, id, answer) }
    }
    :all_answer_hands(answers) => for patron in Person.all {
      @take_step(:answer_hand(patron, answers[Int(patron)]))
    }
    :end_round(by_clock) => expect is_accepted(() => @end_round(by_clock)) == @model.end_round()
    :publish =>
      expect is_accepted(() => @admin.send(Server.results.publish(number, ""))) == @model.publish()
    :choose_voters(voters) => @voters = voters
    :start_round(minimum, hand_size) => expect is_accepted(
      () => start_round(@admin, minimum, hand_size, voters: @voters)
    ) == @model.start_round(minimum, hand_size, @voters)
    :next_round(by_clock, minimum, hand_size) => {
      @take_step(:end_round(by_clock))
      @take_step(:publish)
      @compare()
      @take_step(:start_round(minimum, hand_size))
    }
    :set_hidden(chosen, actor, is_hidden) => @set_hidden(@position(chosen), actor, is_hidden)
    :restart => {
      kill()
      start([])
    }
    :set_clock_back => @set_clock_back()
  }
}

fn Game.suggest(edit self, author: Person) {
  title: Text = "Idea {@model.ideas.size.zero_pad(3)}"  // so that its number counts as a word
  var id = ""
  expect is_accepted(() => { id = suggest(@client(author), title) }) == @model.may_send(author)
  if id != "" { @model.add(author, id, title) }
}

fn Actor.person(self, idea: Idea) -> Person {
  if self is :other(person) { person } else { idea.author }
}

fn Game.reword(edit self, position: Int, actor: Actor) {
  idea = copy @model.ideas[position]
  (person, title) = (actor.person(idea), idea.title + "!")
  call =
    Server.suggestions.reword(idea.id, Edit.of(Wording { title: idea.title }, Wording { title }))
  expect is_accepted(() => { _ = @client(person).send(call) })
    == @model.reword(person, position, title)
}

fn Game.withdraw(edit self, position: Int, actor: Actor) {
  idea = copy @model.ideas[position]
  as_it_was = OwnSuggestion {
    id: idea.id,
    wording: Wording { title: idea.title },
    progress: :waiting,
  }

  seen = Seen.of(@model.told_to_author(idea) else as_it_was)
  expect is_accepted(() => @client(actor.person(idea)).send(Server.suggestions.withdraw(seen)))
    == @model.withdraw(actor.person(idea), position)
}

type Decision = approve | decline | take_out

fn Game.review(edit self, decision: Decision, position: Int, actor: Actor) {
  idea = copy @model.ideas[position]
  reviewer = if actor is :usual { none } else { some(actor.person(idea)) }
  client = reviewer.map(person => @client(person)) else copy @admin
  status: Status = if idea.place is :declined { :declined(reason) } else { :waiting }
  seen = Seen.of(Proposal { id: idea.id, wording: Wording { title: idea.title }, status })
  match decision {
    :approve => expect is_accepted(() => client.send(Server.review.approve(seen)))
      == @model.approve(reviewer, position)
    :decline => expect is_accepted(() => client.send(Server.review.decline(seen, reason)))
      == @model.decline(reviewer, position)
    :take_out => expect is_accepted(() => client.send(Server.review.take_out(idea.id, reason)))
      == @model.take_out(reviewer, position)
  }
}

fn Game.set_hidden(edit self, position: Int, actor: Actor, is_hidden: Bool) {
  idea = copy @model.ideas[position]
  caller = if actor is :usual { none } else { some(actor.person(idea)) }
  client = caller.map(person => @client(person)) else copy @admin
  expect is_accepted(() => client.send(Server.hiding.set_hidden(idea.id, is_hidden)))
    == @model.set_hidden(caller, position, is_hidden)
}

fn Game.change_role(edit self, person: Person) {
  role: Role = if @model.librarians.has(person) { :patron } else { :librarian }
  call = Server.people.set_role(id_of(@admin, person.name), role)
  expect is_accepted(() => @admin.send(call)) == @model.change_role(person)
  @people[Int(person)] = @sign_in(person)
}

// By card, if they have one.
fn Game.sign_in(self, person: Person) -> TestClient {
  card = listed(@admin, person.name).card_number else return signed_in(person.name)
  signed_in_by_card(person.name, card)
}

fn Game.use_eds_slip(edit self) {
  card = listed(@admin, "ed").card_number else panic("he joined by one")
  expect post_slip(card, @admin.send(Server.slips.make(card))).status() == 200
  @model.use_eds_slip()
  @people[Int(Person.ed)] = @sign_in(:ed)
}

fn Game.answer(edit self, patron: Person, id: Str, answer: Answer) {
  expect is_accepted(() => @client(patron).send(Server.voting.answer(id, answer)))
    == @model.answer(patron, id, answer)
}

fn Game.end_round(self, by_clock: Bool) {
  number = @model.rounds.size
  if not by_clock { return @admin.send(Server.rounds.end_now(number)) }
  seen = latest_round(@admin).schedule
  soon = Schedule { ..seen, closes_at: Clock.now() + 5s }
  _ = @admin.send(Server.rounds.reschedule(number, Edit.of(seen, soon)))
  wait(5s)
}

// This goes back to before every earlier step. That can end a session, so everyone signs in again.
fn Game.set_clock_back(edit self) {
  move_clock(-10m)
  @model.set_clock_back()
  @admin = signed_in("admin")
  @people = Person.all.map(person => @sign_in(person))
}

fn Game.compare(self) {
  for person in Person.all {
    @compare_own_suggestions(person)
    if @model.librarians.has(person) {
      expect @client(person).send(Server.voting.hand()) fails e and e.kind is :forbidden
      expect @client(person).send(Server.similar.to_title("")) fails e and e.kind is :forbidden
    } else {
      expect @client(person).send(Server.standings.latest()) fails e and e.kind is :forbidden
      @compare_hand(person)
      @compare_similar(person)
    }
  }

  @compare_queue()
  @compare_standings()
  @compare_results()
  for idea in @model.ideas {
    expect @admin.send(Server.hiding.can_be_dealt(idea.id)) == @model.can_be_dealt(idea.id)
  }
}

fn Game.compare_own_suggestions(self, author: Person) {
  own = @model.ideas.filter(idea => idea.author == author).reversed()
  expect @client(author).send(Server.suggestions.mine())
    == own.filter_map(idea => @model.told_to_author(idea))
}

// Each patron types the number of every third suggestion, so that older ones come first too.
fn Game.compare_similar(self, patron: Person) {
  var typed = "IDEAS"
  for number in Int(patron)..@model.ideas.size by 3 { typed.add(" {number.zero_pad(3)}") }
  listed_lines = @client(patron).send(Server.similar.to_title(typed))
  expect listed_lines.map(line => (line.title, line.progress)) == @model.similar(patron, typed)
}

fn Game.compare_queue(self) {
  (queue, ideas) = (@admin.send(Server.review.queue()), @model.ideas.sorted_by(idea => idea.sent))
  expect queue.waiting.map(entry => "{entry.proposal.wording.title} {entry.author}")
    == ideas.filter(idea => idea.place is :waiting).map(idea => "{idea.title} {idea.author.name}")
  expect queue.declined.map(entry => entry.proposal.id)
    == ideas.reversed().filter(idea => idea.place is :declined).map(idea => idea.id)
}

fn Game.compare_hand(self, patron: Person) {
  hand = @client(patron).send(Server.voting.hand())
  expect (hand.round?.stage == :open) == @model.is_open()
  expect hand.round?.voters == @model.rounds.last()?.voters
  expect hand.needs_library_card == @model.is_sent_to_desk(patron)
  if not @model.is_open() or @model.is_sent_to_desk(patron) {
    expect hand.suggestions.is_empty()
    return
  }

  dealt = @model.dealt_to(patron)
  latest = dealt.filter(it => it.hand == @model.hands_dealt(patron))
  expect hand.suggestions.map(it => (it.id, it.answer))
    == latest.map(it => (it.id, if it.is_before_slip { none } else { it.answer }))
  expect hand.suggestions.filter(it => not it.is_answered).map(it => it.id)
    == @model.held_by(patron)
  expect hand.answered == dealt.count(it => it.answer is not none)
  expect hand.unseen == @model.unseen_by(patron).size
}

fn Game.compare_standings(self) {
  shown = @admin.send(Server.standings.latest())
  expect (shown.turnout.patrons, shown.turnout.answers) == @model.turnout()
  expect shown.has_scores == not @model.is_open()
  expect shown.rows.all(row => row.has_enough == @model.has_enough(row.id))
  expect shown.rows.map(
    row => (row.id, row.judged, row.skips, row.place, row.percent, row.yes, row.no)
  )
    == @model.standings().map(line => {
      (line.id, line.judged, line.skips, line.rank?.0, line.rank?.1, line.rank?.2, line.rank?.3)
    })
}

// This reads every round each time, since published results must never change.
fn Game.compare_results(self) {
  for i, round in @model.rounds {
    lines = round.ranking else {
      expect results_for(anonymous(), i + 1) fails e and e.kind is :not_found
      continue
    }

    shown = results_for(anonymous(), i + 1)
    expect shown.ranked.map(it => Line {
      id: it.id,
      judged: it.yes + it.no,
      skips: it.skips,
      rank: (it.place, it.percent, it.yes, it.no),
    }) == lines.filter(line => line.rank is not none)

    expect shown.unranked.map(it => (it.id, it.judged))
      == lines.filter(line => line.rank is none).map(line => (line.id, line.judged))
    (patrons, answers) = (shown.turnout.patrons, shown.turnout.answers)
    expect "{patrons} gave {answers}, {shown.minimum} to rank, {shown.taken_out} taken out"
      == round.summary
    expect shown.voters == round.voters
    @compare_words(anonymous(), false, i + 1, lines)
    @compare_words(@admin, true, i + 1, lines)
    @compare_words(@client(:ann), @model.librarians.has(:ann), i + 1, lines)
  }
}

fn Game.compare_words(self, reader: TestClient, is_librarian: Bool, number: Int, lines: [Line]) {
  shown = results_for(reader, number)
  ranked = shown.ranked.map(it => (it.wording, it.is_hidden))
  unranked = shown.unranked.map(it => (it.wording, it.is_hidden))
  expect ranked + unranked == lines.map(line => {
    (title, is_hidden) = @model.words(line.id, is_librarian)
    (title.map(it => Wording { title: it }), is_hidden)
  })
}

// Starts a round that has a suggestion from everyone, takes the steps, and returns the model.
fn play_steps(
  minimum: Minimum,
  hand_size: HandSize,
  steps: [Step],
  voters: Voters = :anyone,
) -> Model {
  var game = Game {
    admin: signed_in("admin"),
    people: Person.all.map(person => if person is :ed {
      joined_by_slip("ed", "1234")
    } else {
      joined(person.name)
    }),
    voters,
  }

  game.take_step(:start_round(minimum, hand_size))
  for author in Person.all { game.take_step(:put_to_vote(author)) }
  for step in steps {
    wait(1s)
    game.take_step(step)
    game.compare()
  }

  game.model
}

test "all that people can read matches a plain model, whatever they do" (
  minimum: Minimum,
  hand_size: HandSize,
  voters: Voters,
  steps: [Step; 40],
) {
  set_time_limit(5m)
  play(() => { _ = play_steps(minimum, hand_size, steps, voters: voters) })
}

test "a suggestion that's carried over is ranked by its new round's minimum" {
  play(() => {
    model = play_steps(3, 6, [
      :answer_hand(:ann, :yes),
      :answer_hand(:bo, :no),
      :next_round(true, 4, 2),
      :answer_hand(:cy, :skip),
      :next_round(false, 2, 3),
      :next_round(true, 1, 2),
      :next_round(false, 1, 2),
    ])

    // Only Cy's, Di's and Ed's have two answers. Ann's and Bo's have one, and wait for round 4.
    ranked = model.rounds.map(round => (round.ranking else []).count(line => line.rank is not none))
    expect ranked == [0, 0, 3, 2, 0]
  })
}

test "hiding and showing change no deal, place or figure, from one round to the next" {
  play(() => {
    model = play_steps(2, 3, [
      :answer_hand(:ann, :yes),
      :answer_hand(:bo, :no),
      :set_hidden(0, :usual, true),
      :next_round(false, 2, 2),
      :set_hidden(0, :usual, true),
      :set_hidden(2, :usual, true),
      :set_hidden(4, :usual, true),
      :set_hidden(4, :author, false),
      :all_answer_hands([:yes, :no, :skip, :yes, :no]),
      :end_round(true),
      :set_hidden(0, :usual, false),
      :next_round(false, 1, 2),
    ])

    expect model.ideas.map(idea => idea.is_hidden) == [true, false, true, false, false]
  })
}

test "a patron who becomes a librarian stops voting, and comes back to the same hand" {
  play(() => {
    model = play_steps(1, 2, [
      :suggest(:ann),
      :deal(:ann),
      :change_role(:ann),
      :answer_hand(:ann, :yes),
      :approve(0, :author),
      :decline(0, :author),
      :reword(0, :author),
      :take_out(5, :author),
      :take_out(1, :other(:ann)),
      :change_role(:ann),
      :answer_hand(:ann, :no),
    ])

    expect model.dealt.map(it => it.answer) == [some(:no), some(:no)]
    expect model.ideas.map(idea => idea.place)[4..] == [:taken_out(1), :waiting]
  })
}

test "a declined suggestion that's reworded goes to the back of the queue" {
  play(() => {
    model = play_steps(1, 2, [
      :suggest(:ann),
      :suggest(:bo),
      :suggest(:cy),
      :decline(2, :usual),
      :reword(2, :other(:bo)),
      :reword(2, :author),
      :reword(1, :author),
      :decline(0, :usual),
      :withdraw(0, :author),
      :approve(0, :usual),
    ])

    queue = model.ideas.filter(idea => idea.place is :waiting).sorted_by(idea => idea.sent)
    expect queue.map(idea => idea.title) == ["Idea 006!", "Idea 005!"]
  })
}

test "a hand waits for its patron's card, and a slip hides only what was answered before it" {
  play(() => {
    model = play_steps(4, 2, [
      :deal(:ann),
      :answer_hand(:ed, :yes),
      :use_eds_slip,
      :change_role(:ed),
      :choose_voters(:card_holders),
      :next_round(false, 1, 2),
      :all_answer_hands([:no, :no, :no, :no, :skip]),
      :give_card(:ann),
      :give_card(:ed),
      :answer_hand(:ann, :no),
      :next_round(true, 1, 2),
    ])

    expect model.dealt.map(it => "{it.patron.name} {it.given_in} {it.is_before_slip}")
      == ["ann 2 false", "ann 2 false", "ed 1 true", "ed 1 true", "ed 2 false", "ed 2 false"]
  })
}
