import calls { Seen }
import test_tabs { css }
import server/scenarios { becomes_true }
import ./account { joined, signed_in }
import ./main { play }
import ./review { approved }
import ./rounds { start_round }
import ./rows/card { Answer }
import ./rows/suggestion { Wording }
import ./voting { dealt, say }
import ./suggestions

with scenarios

const titles: [Str] = ["Headphones", "A quiet row", "Longer sessions", "A scanner"]

// Four patrons answer Ann's suggestions, and a fifth is dealt them and leaves. With a minimum of 3:
//
//     A quiet row       3 yes  0 no  1 skip    100%, first
//     Headphones        2 yes  1 no  1 skip     67%, second
//     Longer sessions   1 yes  3 no             25%, third
//     A scanner         2 yes  0 no  2 skips   not ranked
//
// Returns their ids, in the order of `titles`.
pub fn hold_a_vote() -> List<Text> {
  (lee, ann) = (signed_in("admin"), joined("ann"))
  start_round(lee, minimum: 3, hand_size: 4)
  ids = titles.map(title => approved(lee, ann, title))
  answer_all("bo", [:yes, :yes, :no, :yes])
  answer_all("cy", [:no, :yes, :no, :skip])
  answer_all("di", [:skip, :yes, :yes, :skip])
  answer_all("ed", [:yes, :skip, :no, :yes])
  _ = dealt(joined("flo"))
  ids
}

fn answer_all(name: Str, answers: [Answer]) {
  patron = joined(name)
  _ = dealt(patron)
  for i, title in titles { say(patron, title, answers[i]) }
}

test "a patron can't see the standings" {
  play(() => {
    expect joined("ann").send(Server.standings.latest()) fails e and e.kind is :forbidden
  })
}

test "a librarian sees the figures and the standings, and watches them change" with test_tabs {
  play(() => {
    _ = hold_a_vote()
    tab = signed_in("admin").open_tab("/round")
    column = css("tbody .title")
    expect tab.texts(css(".stats dd")) == ["4", "3", "4", "16"]
    expect tab.texts(column) == ["A quiet row", "Headphones", "Longer sessions", "A scanner"]
    expect tab.texts(css("tbody td:nth-child(2)")) == ["1", "2", "3", ""]
    expect tab.texts(css("tbody td:nth-child(3)")) == ["100%", "67%", "25%", "Has 2 of 3 answers"]
    expect tab.texts(css("tbody td:nth-child(4)")) == ["3", "2", "1", ""]
    expect tab.texts(css("tbody td:nth-child(5)")) == ["0", "1", "3", ""]
    expect tab.texts(css("tbody td:nth-child(6)")) == ["1", "1", "0", "2"]

    say(signed_in("flo"), "A scanner", :no)
    expect becomes_true(5s, () => tab.texts(css(".stats dd")) == ["4", "4", "5", "17"])
    expect tab.texts(column) == ["A quiet row", "Headphones", "A scanner", "Longer sessions"]
    expect tab.texts(css("tbody td:nth-child(2)")) == ["1", "2", "2", "4"]
  })
}

test "a librarian can read all that patrons are being asked, without a mouse" with test_tabs {
  play(() => {
    (lee, why) = (signed_in("admin"), "No calls by the window.")
    start_round(lee)
    _ = joined("ann").send(Server.suggestions.send(Wording { title: "A quiet row", details: why }))
    lee.send(Server.review.approve(Seen.of(lee.send(Server.review.queue()).waiting[0].proposal)))
    expect lee.open_tab("/round").is_visible(why)
  })
}
