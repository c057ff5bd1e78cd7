import tasks
import server/scenarios { TestClient, kill, start, wait }
import ./account { joined, signed_in }
import ./main { play }
import ./review { approved }
import ./rounds { start_round }
import ./suggestions { suggest }

with scenarios

// Asks for a hand, and returns the titles in it.
pub fn dealt(patron: TestClient) -> List<Text> {
  patron.send(Server.voting.deal())
  patron.send(Server.voting.hand()).cards.map(card => card.wording.title)
}

// Answers the card in the patron's hand that has this title.
pub fn say(patron: TestClient, title: Str, answer: Answer) {
  cards = patron.send(Server.voting.hand()).cards
  card = cards.first_where(it => it.wording.title == title) else panic("it wasn't dealt")
  patron.send(Server.voting.answer(card.id, answer))
}

// Asks for a hand, gives the same answer to all of it, and returns its titles.
pub fn play_hand(patron: TestClient, answer: Answer) -> List<Text> {
  titles = dealt(patron)
  for title in titles { say(patron, title, answer) }
  titles
}

// Opens a round with hands of two, in which Ann has suggested these. Returns their ids.
pub fn round_of_anns(titles: [Str], closes: Str = "2027-03-15T18:00") -> List<Text> {
  (lee, ann) = (signed_in("admin"), joined("ann"))
  start_round(lee, hand_size: 2, closes: closes)
  titles.map(title => approved(lee, ann, title))
}

test "a late suggestion is dealt first, and a skip counts as having been seen" {
  play(() => {
    _ = round_of_anns(["A", "B", "C"])
    expect play_hand(joined("bo"), :skip) == ["A", "B"]
    expect play_hand(joined("cy"), :yes) == ["C", "A"]
    _ = approved(signed_in("admin"), signed_in("ann"), "Late")
    expect play_hand(joined("di"), :no) == ["Late", "B"]
    expect play_hand(joined("ed"), :no) == ["C", "Late"]
  })
}

test "a patron is dealt each approved suggestion once, and never their own" {
  play(() => {
    ids = round_of_anns(["A", "B", "C"])
    bo = joined("bo")
    own = approved(signed_in("admin"), bo, "Bo's own")
    waiting = suggest(signed_in("ann"), "Not approved")
    expect play_hand(bo, :skip) == ["A", "B"]
    for id in [copy ids[2], own, waiting, "no-such-id"] {
      expect bo.send(Server.voting.answer(id, :yes)) fails e
        and e.message == "That suggestion wasn't dealt to you."
    }

    expect play_hand(bo, :yes) == ["C"]
    bo.send(Server.voting.deal())
    last = bo.send(Server.voting.hand())
    expect (last.answered, last.unseen) == (3, 0) and last.cards.all(card => card.answer == :yes)
  })
}

test "a hand stays until it's answered, even through a restart" {
  play(() => {
    _ = round_of_anns(["A", "B", "C"])
    bo = joined("bo")
    expect dealt(bo) == ["A", "B"]
    say(bo, "A", :no)
    kill()
    start([])
    expect dealt(signed_in("bo")) == ["A", "B"]
    expect bo.send(Server.voting.hand()).cards.map(card => card.answer) == [some(:no), none]
  })
}

test "patrons who sit down together are spread over the suggestions" {
  play(() => {
    simulate(only: [], () => {
      _ = round_of_anns(["A", "B", "C", "D", "E", "F"])
      patrons = ["bo", "cy", "di"].map(name => joined(name))
      hands = tasks.map_index(patrons.size, i => dealt(patrons[i]))
      expect hands.flat_map(titles => titles).sorted() == ["A", "B", "C", "D", "E", "F"]
    })
  })
}

test "of three answers that one patron sends at once, exactly one counts" {
  play(() => {
    simulate(only: [], () => {
      (ids, bo) = (round_of_anns(["A"]), joined("bo"))
      _ = dealt(bo)
      replies = tasks.map_index(3, i => bo.post_call(Server.voting.answer(ids[0], Answer.all[i])))
      expect replies.count(reply => reply.contains("already answered")) == 2
      winner = replies.find_where(reply => reply.status() == 200) else panic("none was saved")
      expect bo.send(Server.voting.hand()).cards[0].answer == Answer.all[winner]
    })
  })
}

test "nothing is dealt or answered once the closing time has come" {
  play(() => {
    (ids, bo) = (round_of_anns(["A"], closes: "2027-03-01T09:05"), joined("bo"))
    _ = dealt(bo)
    wait(5m)
    expect bo.send(Server.voting.answer(ids[0], :yes)) fails e
      and e.message.contains("Voting has ended")
    expect dealt(joined("cy")) fails e and e.message.contains("Voting has ended")
  })
}

test "a librarian isn't dealt a hand" {
  play(() => {
    _ = round_of_anns(["A"])
    expect dealt(signed_in("admin")) fails e and e.kind is :forbidden
  })
}
