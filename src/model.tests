// A plain model of NOTES.md, which routes.tests compares with the server. It keeps lists of all
// that's happened, and works everything out by counting, without any of the server's code.
//
// A method that's named for a step takes it, and returns false if the server should refuse it.
import /share/voters { Voters }
import ./rows/ballot { Answer }
import ./rows/suggestion { Wording }
import ./suggestions { OwnSuggestion, Progress }
import ./title_words { plain_matches }

// For all that's declined or taken out.
pub const reason = "A duplicate."

// Ed joined by a slip, and has no email.
pub type Person = ann | bo | cy | di | ed

pub type Place = waiting | declined | withdrawn | in_round(Int) | taken_out(Int)

// `sent` counts up, each time that any idea joins the queue.
pub data Idea {
  id: Text,
  author: Person,
  title: Text,
  sent: Int,
  place: Place = :waiting,
  is_hidden: Bool = false,
}

// `given_in` is the round that it was answered in.
pub data Dealt {
  patron: Person,
  id: Text,
  hand: Int,
  answer: Answer? = none,
  given_in: Int = 0,
  is_before_slip: Bool = false,
}

// `ranking` and `summary` are written down when the round is published.
pub data Contest {
  minimum: Int,
  hand_size: Int,
  voters: Voters,
  is_open: Bool = true,
  ranking: List<Line>? = none,
  summary: Text = "",
}

// `rank` is the place, the percent, and the yeses and noes.
pub data Line { id: Text, judged: Int, skips: Int, rank: (Int, Int, Int, Int)? }

pub data Model {
  ideas: List<Idea> = [],
  dealt: List<Dealt> = [],
  rounds: List<Contest> = [],
  librarians: List<Person> = [],
  card_holders: List<Person> = [:ed],
  sent: Int = 0,
}

pub fn Model.is_open(self) -> Bool { @rounds.last()?.is_open == true }

// The ids in the latest round, oldest first.
pub fn Model.in_voting(self) -> List<Text> {
  @ideas.filter(idea => idea.place == :in_round(@rounds.size)).map(idea => idea.id)
}

pub fn Model.count(self, id: Str, answers: [Answer?]) -> Int {
  @dealt.count(row => row.id == id and answers.has(row.answer))
}

// ## Suggestions

pub fn Model.may_send(self, author: Person) -> Bool {
  not @librarians.has(author)
    and @ideas.count(idea => idea.author == author and idea.place is :waiting) < 5
}

pub fn Model.add(edit self, author: Person, id: Str, title: Str) {
  @sent += 1
  @ideas.push(Idea { id, author, title, sent: @sent })
}

// The queue goes by the server's clock, so whatever is sent next is ahead of all that's in it.
// Nothing else changes.
pub fn Model.set_clock_back(edit self) { @sent -= 1_000 }

fn Model.is_undecided(self, position: Int) -> Bool {
  @ideas[position].place is :waiting | :declined
}

pub fn Model.reword(edit self, person: Person, position: Int, title: Str) -> Bool {
  if person != @ideas[position].author or @librarians.has(person) { return false }
  if not @is_undecided(position) { return false }
  if @ideas[position].place is :declined {
    if not @may_send(person) { return false }
    @sent += 1
    @ideas[position].sent = @sent
  }

  @ideas[position].title = title
  @ideas[position].place = :waiting
  true
}

pub fn Model.withdraw(edit self, person: Person, position: Int) -> Bool {
  if person != @ideas[position].author or not @is_undecided(position) { return false }
  @ideas[position].place = :withdrawn
  true
}

// A reviewer of none is the admin.
fn Model.may_review(self, reviewer: Person?, position: Int) -> Bool {
  person = reviewer else return true
  @librarians.has(person) and person != @ideas[position].author
}

pub fn Model.approve(edit self, reviewer: Person?, position: Int) -> Bool {
  if not (@may_review(reviewer, position) and @is_undecided(position) and @is_open()) {
    return false
  }

  @ideas[position].place = :in_round(@rounds.size)
  true
}

pub fn Model.decline(edit self, reviewer: Person?, position: Int) -> Bool {
  if not (@may_review(reviewer, position) and @is_undecided(position)) { return false }
  @ideas[position].place = :declined
  true
}

pub fn Model.take_out(edit self, reviewer: Person?, position: Int) -> Bool {
  is_in_voting = @is_open() and @in_voting().has(@ideas[position].id)
  if not (@may_review(reviewer, position) and is_in_voting) { return false }
  @ideas[position].place = :taken_out(@rounds.size)
  true
}

// Where it stands, or none if it's gone.
fn Model.progress(self, idea: Idea) -> Progress? {
  match idea.place {
    :waiting => :waiting
    :declined => :declined
    :withdrawn => none
    :taken_out(_) => :taken_out
    :in_round(number) => {
      round = @rounds[number - 1]
      if round.is_open { return :in_voting }
      lines = round.ranking else return :awaiting_results
      (place, percent, _, _) =
        lines.first_where(line => line.id == idea.id)?.rank else return :not_ranked
      :ranked(number, place, percent)
    }
  }
}

// What its author is told, or none if it's gone.
pub fn Model.told_to_author(self, idea: Idea) -> OwnSuggestion? {
  is_in_voting = @is_open() and @in_voting().has(idea.id)
  OwnSuggestion {
    id: idea.id,
    wording: Wording { title: idea.title },
    progress: try @progress(idea),
    reason: if idea.place is :declined | :taken_out(_) { reason } else { none },
    answers: if is_in_voting { @count(idea.id, [:yes, :no, :skip]) } else { none },
    is_hidden: idea.is_hidden,
  }
}

// ## Accounts

pub fn Model.change_role(edit self, person: Person) -> Bool {
  if person is :ed { return false }
  if @librarians.has(person) {
    @librarians.retain(other => other != person)
  } else {
    @librarians.push(person)
  }

  true
}

// It's a new number each time.
pub fn Model.give_card(edit self, person: Person) -> Bool {
  if @librarians.has(person) { return false }
  @card_holders.push(person)
  true
}

pub fn Model.use_eds_slip(edit self) {
  for edit row in @dealt {
    if row.patron is :ed and row.answer is not none { row.is_before_slip = true }
  }
}

// ## Dealing and answering

pub fn Model.is_sent_to_desk(self, patron: Person) -> Bool {
  @is_open() and @rounds[@rounds.size - 1].voters is :card_holders and not @card_holders.has(patron)
}

pub fn Model.dealt_to(self, patron: Person) -> List<Dealt> {
  @dealt.filter(row => row.patron == patron and @in_voting().has(row.id))
}

pub fn Model.held_by(self, patron: Person) -> List<Text> {
  @dealt_to(patron).filter(row => row.answer is none).map(row => row.id)
}

pub fn Model.hands_dealt(self, patron: Person) -> Int {
  @dealt.last_where(row => row.patron == patron)?.hand else 0
}

pub fn Model.unseen_by(self, patron: Person) -> List<Text> {
  others = @ideas.filter(idea => idea.author != patron).map(idea => idea.id)
  @in_voting().filter(id => others.has(id) and not @dealt_to(patron).any(row => row.id == id))
}

pub fn Model.deal(edit self, patron: Person) -> Bool {
  if not @is_open() or @librarians.has(patron) or @is_sent_to_desk(patron) { return false }
  if not @held_by(patron).is_empty() { return true }
  hand = @hands_dealt(patron) + 1
  for _ in 0..@rounds[@rounds.size - 1].hand_size {
    unseen = @unseen_by(patron)
    id = unseen.min_by(it => (@count(it, [:yes, :no, :skip]), @count(it, [none]))) else break
    @dealt.push(Dealt { patron, id, hand })
  }

  true
}

pub fn Model.answer(edit self, patron: Person, id: Str, answer: Answer) -> Bool {
  if not @is_open() or @librarians.has(patron) or not @held_by(patron).has(id) { return false }
  if @is_sent_to_desk(patron) { return false }
  at = @dealt.find_where(row => row.patron == patron and row.id == id) else panic("it's held")
  @dealt[at].answer = answer
  @dealt[at].given_in = @rounds.size
  true
}

// ## Rounds

// In twelfths, which is exact for up to four answers.
fn Model.share(self, id: Str) -> Int? {
  judged = @count(id, [:yes, :no])
  if judged < (try @rounds.last()).minimum { none } else { 12 * @count(id, [:yes]) / judged }
}

pub fn Model.has_enough(self, id: Str) -> Bool { @share(id) is not none }

pub fn Model.standings(self) -> List<Line> {
  lines = @in_voting().map(id => Line {
    id,
    judged: @count(id, [:yes, :no]),
    skips: @count(id, [:skip]),
    rank: @share(id).map(share => {
      place = 1 + @in_voting().count(other => (@share(other) else 0) > share)
      (place, (100 * share + 6) / 12, @count(id, [:yes]), @count(id, [:no]))
    }),
  })

  if @is_open() {
    return lines.map(line => Line { ..line, rank: none }).sorted_by(it => it.judged)
  }

  lines.sorted_by(line => (-(@share(line.id) else -1), -line.judged))
}

// How many patrons answered in the latest round, and how many answers they gave.
pub fn Model.turnout(self) -> (Int, Int) {
  given = @dealt.filter(row => row.answer is not none and row.given_in == @rounds.size)
  (Person.all.count(person => given.any(row => row.patron == person)), given.size)
}

pub fn Model.start_round(edit self, minimum: Int, hand_size: Int, voters: Voters) -> Bool {
  if @rounds.last() is some(last) and last.ranking is none { return false }
  unranked = @in_voting().filter(id => @share(id) is none)
  @rounds.push(Contest { minimum, hand_size, voters })
  number = @rounds.size
  for edit idea in @ideas {
    if unranked.has(idea.id) { idea.place = :in_round(number) }
  }

  true
}

pub fn Model.end_round(edit self) -> Bool {
  if not @is_open() { return false }
  @rounds[@rounds.size - 1].is_open = false
  true
}

pub fn Model.publish(edit self) -> Bool {
  latest = @rounds.last() else return false
  if latest.is_open or latest.ranking is not none { return false }
  (patrons, answers) = @turnout()
  taken_out = @ideas.count(idea => idea.place == :taken_out(@rounds.size))
  @rounds[@rounds.size - 1] = Contest {
    ..latest,
    ranking: @standings(),
    summary: "{patrons} gave {answers}, {latest.minimum} to rank, {taken_out} taken out",
  }

  true
}

// ## Hiding

// A caller of none is the admin.
pub fn Model.set_hidden(edit self, caller: Person?, position: Int, is_hidden: Bool) -> Bool {
  if caller is some(person) and not @librarians.has(person) { return false }
  published = @rounds.flat_map(round => round.ranking else [])
  if not published.any(line => line.id == @ideas[position].id) { return false }
  @ideas[position].is_hidden = is_hidden
  true
}

// Now, or in the next round.
pub fn Model.can_be_dealt(self, id: Str) -> Bool {
  @in_voting().has(id) and (@is_open() or not @has_enough(id))
}

// The title on its line in the results, and whether that's marked as hidden.
pub fn Model.words(self, id: Str, is_librarian: Bool) -> (Text?, Bool) {
  idea = @ideas.first_where(it => it.id == id) else panic("it was published")
  (if idea.is_hidden and not is_librarian { none } else { some(idea.title) }, idea.is_hidden)
}

// ## Similar suggestions

// The titles that are listed, each with where it stands.
pub fn Model.similar(self, patron: Person, typed: Str) -> List<(Text, Progress)> {
  readable = @ideas.filter(idea => {
    if idea.place is :taken_out(_) { return false }
    idea.author == patron or (idea.place is :in_round(_) and not idea.is_hidden)
  })

  alike = readable.filter(idea => plain_matches(typed, idea.title) > 0)
  best_first = alike.sorted_by(idea => (plain_matches(typed, idea.title), idea.sent)).reversed()
  var lines = best_first.filter_map(idea => (idea.title, try @progress(idea)))
  lines.truncate(3)
  lines
}
