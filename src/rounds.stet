// Starting and ending rounds.
import calls { Edit }
import server/backend { Now, Staff, Tx }
import /share/voters { Voters }
import ./rows/round { HandSize, Minimum, Round, Schedule, Stage }
import ./rows/suggestion { Suggestion }
import ./state { State }

const longest_round = 366 * 24h

// What anyone who is signed in may know of a round.
pub data RoundInfo {
  number: Int,
  schedule: Schedule,
  minimum: Int,
  hand_size: Int,
  voters: Voters,
  stage: Stage,
}

pub fn latest_info(db: State, now: Moment) -> RoundInfo? {
  number = db.latest_round()
  Round { schedule, minimum, hand_size, voters, .. } = try db.rounds.get(number)
  RoundInfo { number, schedule, minimum, hand_size, voters, stage: db.stage(number, now) }
}

export query latest(_: Staff, db: State, now: Now) -> RoundInfo? { latest_info(db, now) }

export mutation start(
  _: Staff,
  edit db: State,
  edit tx: Tx,
  schedule: Schedule,
  minimum: Minimum,
  hand_size: HandSize,
  voters: Voters,
) {
  if not db.may_start_round() {
    fail calls.invalid("A round is already under way. Publish its results before starting another.")
  }

  check_closing_time(schedule.closes_at, tx.now)
  last = db.latest_round()
  db.rounds.insert(last + 1, Round { schedule, minimum, hand_size, voters })
  if db.publications.has(last) { carry_over(edit db, last, tx.now) }
}

// What the last round couldn't rank gets another hearing. It keeps its answers, so nobody is asked
// about it twice.
fn carry_over(edit db: State, last: Int, now: Moment) {
  if not db.is_open(last + 1, now) { panic("the next round has just been opened") }
  ids = db.suggestions_in(last)
  for done, id in ids {
    invariant every other in ids { db.suggestions.has(other) }
    invariant every earlier in ids[..done] {
      db.published_rank(last, earlier) is not none or db.round_of(earlier) == last + 1
    }

    // It changes nothing but the round of those that had no rank.
    invariant every other: Text {
      if db.suggestions.row(other) != (old db).suggestions.row(other) {
        ids.has(other)
          and db.published_rank(last, other) is none
          and (old db).suggestions.row(other) is some(saved)
          and db.suggestions.row(other) == Suggestion { ..saved, status: :approved(last + 1) }
      }
    }

    if db.published_rank(last, id) is none {
      _ = db.suggestions.update(id, suggestion => { suggestion.status = :approved(last + 1) })
    }
  }
}

export mutation reschedule(
  _: Staff,
  edit db: State,
  edit tx: Tx,
  number: Int,
  change: Edit<Schedule>,
) -> Schedule {
  var round = open_round(db, number, tx.now)
  round.schedule = change.over(round.schedule)
  check_closing_time(round.schedule.closes_at, tx.now)
  db.rounds.put(number, round)
  round.schedule
}

// The round is named, so that a screen that's out of date can't end a later one.
export mutation end_now(_: Staff, edit db: State, edit tx: Tx, number: Int) {
  claim if succeeds {
    every clock: Moment { not db.is_open(number, clock) }
  }

  var round = open_round(db, number, tx.now)
  round.schedule.closes_at = tx.now
  round.has_ended = true
  db.rounds.put(number, round)
}

// A job calls this at the closing time, and again later if it saves nothing.
pub fn save_ending(edit db: State, edit tx: Tx, number: Int) {
  claim if (old db).rounds.row(number) is some(round) and round.schedule.closes_at <= tx.now {
    every clock: Moment { not db.is_open(number, clock) }
  }

  round = db.rounds.get(number) else panic("a round is never removed")
  if round.schedule.closes_at <= tx.now {
    db.rounds.put(number, Round { ..round, has_ended: true })
  }
}

fn open_round(db: State, number: Int, now: Moment) -> Round {
  round = db.rounds.get(number) else fail calls.not_found("There's no such round.")
  if not db.is_open(number, now) { fail calls.invalid("That round has already ended.") }
  round
}

fn check_closing_time(closes_at: Moment, now: Moment) {
  if closes_at <= now {
    fail calls.invalid("That time has already passed. Choose a later one.", field: "closes_at")
  }

  if closes_at > now + longest_round {
    fail calls.invalid("Choose a time within the next year.", field: "closes_at")
  }
}
