import calls { Edit }
import tasks
import test_tabs { css }
import server/scenarios { TestClient, anonymous, becomes_true, kill, start }
import ./helpers {
  approved, dealt, end_and_publish, id_of, invited, joined, results_for, say, signed_in,
  start_round, suggest,
}
import ./main { play }
import ./people
import ./replies { Reply }
import ./results { RoundResults }
import ./review
import ./scenes { hold_a_short_vote }

with scenarios

const planned = Reply { plan: :planned, note: "From April." }

// A is ranked and has a reply, and B and C have no rank. Returns their ids.
fn publish_a_short_vote() -> List<Text> {
  (ids, lee) = (hold_a_short_vote(), signed_in("admin"))
  end_and_publish(lee)
  _ = lee.send(Server.replies.write(ids[0], Edit.of(Reply {}, planned)))
  ids
}

test "a hidden suggestion keeps its figures and loses its words, until it's shown again" {
  play(() => {
    (ids, (lee, _)) = (publish_a_short_vote(), invited("lee", :librarian))
    before = results_for(anonymous())
    expect before.ranked.map(line => (line.wording?.title, line.reply))
      == [(some("A"), some(planned))]
    var marked = copy before
    marked.ranked[0].is_hidden = true
    var withheld = copy marked
    withheld.ranked[0].wording = none
    withheld.ranked[0].reply = none

    lee.send(Server.hiding.set_hidden(ids[0], true))
    if each(false, true) {
      kill()
      start([])
    }

    for reader in [anonymous(), signed_in("ann"), signed_in("bo")] {
      expect results_for(reader) == withheld
      expect reader.send(Server.results.of_round(none)) == withheld
    }

    expect results_for(lee) == marked and results_for(signed_in("admin")) == marked
    lee.send(Server.hiding.set_hidden(ids[0], false))
    expect results_for(anonymous()) == before
  })
}

test "a hidden suggestion is still dealt, and is hidden in the results that come later" {
  play(() => {
    (ids, lee, eve) = (publish_a_short_vote(), signed_in("admin"), joined("eve"))
    lee.send(Server.hiding.set_hidden(ids[1], true))
    start_round(lee, minimum: 2)
    expect dealt(eve) == ["C", "B"]
    say(eve, "B", :yes)
    end_and_publish(lee, 2)

    [line] = results_for(eve, 2).ranked else panic("only B is ranked")
    expect (line.place, line.percent, line.yes, line.no, line.skips) == (1, 50, 1, 1, 1)
    expect line.id == ids[1] and line.is_hidden and line.wording is none
    expect results_for(eve).unranked.map(it => (it.wording?.title, it.judged))
      == [(none, 1), (some("C"), 0)]
  })
}

test "a suggestion that was taken out of the next round can be hidden, even by its author" {
  play(() => {
    (ids, lee) = (publish_a_short_vote(), signed_in("admin"))
    start_round(lee)
    lee.send(Server.review.take_out(ids[1], "It names someone."))
    lee.send(Server.people.set_role(id_of(lee, "ann"), :librarian))
    signed_in("ann").send(Server.hiding.set_hidden(ids[1], true))
    expect results_for(anonymous()).unranked.map(line => line.wording?.title) == [none, some("C")]
  })
}

test "only a librarian hides or shows a suggestion, and only one that's in published results" {
  play(() => {
    (ids, lee, ann) = (publish_a_short_vote(), signed_in("admin"), signed_in("ann"))
    lee.send(Server.hiding.set_hidden(ids[1], true))
    start_round(lee)
    (in_voting, taken_out) = (approved(lee, ann, "D"), approved(lee, ann, "E"))
    lee.send(Server.review.take_out(taken_out, "A duplicate."))
    before = results_for(anonymous())

    for call in [Server.hiding.set_hidden(ids[0], true), Server.hiding.set_hidden(ids[1], false)] {
      expect ann.send(call) fails e and e.kind is :forbidden
      expect signed_in("bo").send(call) fails e and e.kind is :forbidden
      expect anonymous().send(call) fails e and e.kind is :signed_out
    }

    for id in [in_voting, taken_out, suggest(ann, "F"), "no-such-id"] {
      expect lee.send(Server.hiding.set_hidden(id, true)) fails e and e.kind is :invalid
    }

    end_and_publish(lee, 2)
    expect results_for(anonymous()) == before
    expect results_for(anonymous(), 2).unranked.map(line => line.wording?.title)
      == [none, some("C"), some("D")]
  })
}

test "two librarians hide a suggestion while a third replies, and neither it nor the reply gets out" {
  play(() => {
    (ids, lee) = (publish_a_short_vote(), signed_in("admin"))
    done = Reply { plan: :done, note: "It's in." }
    simulate(only: [], () => {
      _ = tasks.map_index(3, i => {
        if i == 0 {
          _ = lee.send(Server.replies.write(ids[0], Edit.of(planned, done)))
        } else {
          lee.send(Server.hiding.set_hidden(ids[0], true))
          expect results_for(anonymous()).ranked.map(line => (line.wording, line.reply))
            == [(none, none)]
        }
      })

      lee.send(Server.hiding.set_hidden(ids[0], false))
      expect results_for(anonymous()).ranked[0].reply == done
    })
  })
}

// ## Through the page

const placeholder = "Hidden by a librarian"
const warning = "it can still be dealt"

test "a librarian hides a ranked suggestion after confirming, and shows it again" with test_tabs {
  play(() => {
    _ = publish_a_short_vote()
    (desk, board) = (signed_in("admin").open_tab("/results"), anonymous().open_tab("/results"))
    own = signed_in("ann").open_tab("/suggestions")
    before = board.screen()
    expect not board.is_visible("Hide A") and own.count(css(".note")) == 0
    desk.click("Hide A")
    expect not desk.has_text(css("dialog"), warning)
    desk.click("Cancel")
    expect not results_for(anonymous()).ranked[0].is_hidden

    desk.click("Hide A")
    desk.click(css("dialog button", text: "Hide"))
    expect becomes_true(5s, () => board.texts(css("h3")) == [placeholder])
    expect board.texts(css(".place, .share, .counts")) == ["1", "67%", "2 yes, 1 no, 0 skipped"]
    expect board.count(css(".reply")) == 0
    expect desk.texts(css("h3")) == [placeholder, "A"] and desk.is_visible("From April.")
    expect becomes_true(5s, () => own.count(css(".note")) == 1)
    expect own.has_text(css("article", showing: "A librarian has hidden"), "Ranked number 1")
    expect own.texts(css("article h3")) == ["C", "B", "A"]

    newcomer = joined("eve").open_tab("/results")
    expect newcomer.is_visible(placeholder) and not newcomer.is_visible("Show again: A")
    expect not newcomer.received_text().contains("From April.")

    desk.click("Show again: A")
    expect becomes_true(5s, () => board.screen() == before and own.count(css(".note")) == 0)
  })
}

test "a librarian is warned that a suggestion with no rank can still be dealt" with test_tabs {
  has_next_round_started = each(false, true)
  play(() => {
    (_, lee) = (publish_a_short_vote(), signed_in("admin"))
    if has_next_round_started { start_round(lee) }
    desk = lee.open_tab("/results")
    desk.click("Hide B")
    expect desk.has_text(css("dialog"), warning)
    desk.click(css("dialog button", text: "Hide"))
    expect desk.is_visible(placeholder)
      and desk.is_visible("B")
      and desk.is_visible("Show again: B")
    expect anonymous().open_tab("/results").texts(css(".unranked li > *"))
      == [placeholder, "Had 1 of 2 yes or no answers", "C", "Had 0 of 2 yes or no answers"]
  })
}

test "what a librarian prints has no hidden words or reply, even from the reply's dialog"
    with test_tabs {
  play(() => {
    (ids, lee) = (publish_a_short_vote(), signed_in("admin"))
    for id in ids[..2] { lee.send(Server.hiding.set_hidden(id, true)) }
    desk = lee.open_tab("/results")
    expect desk.is_visible("A") and desk.is_visible("B") and desk.is_visible("From April.")
    desk.set_printing(true)
    expect desk.texts(css("h3")) == [placeholder]
      and desk.is_visible("67%")
      and desk.is_visible("C")
    expect not (desk.is_visible("A")
      or desk.is_visible("B")
      or desk.is_visible("From April.")
      or desk.is_visible("Planned"))

    desk.set_printing(false)
    desk.click("Reply to A")
    desk.set_printing(true)
    expect not (desk.is_visible("Reply to “A”") or desk.is_visible(css("textarea, select")))
  })
}
