import calls { Seen }
import test_tabs { css }
import server/scenarios { becomes_true, move_clock, wait }
import ./helpers { approve_first, invited, joined, say, signed_in, start_round }
import ./main { play }
import ./rounds
import ./rows/ballot { Answer }
import ./rows/suggestion { Wording }
import ./scenes { hold_a_short_vote, hold_a_vote }
import ./suggestions

with scenarios

fn has_score(row: StandingRow) -> Bool {
  [row.place, row.percent, row.yes, row.no].any(figure => figure is not none)
}

test "while voting is open, a librarian is sent no score, and the fewest answers come first" {
  di_says = each(Answer.no, Answer.yes)
  play(() => {
    _ = hold_a_short_vote(di_says)
    for staff in [invited("lee", :librarian).0, signed_in("admin")] {
      shown = staff.send(Server.standings.latest())
      expect not shown.rows.any(has_score)
      expect shown.rows.map(row => (row.title, row.judged, row.skips))
        == [("C", 0, 0), ("B", 1, 1), ("A", 3, 0)]
      expect shown.turnout == Turnout { patrons: 3, answers: 5 }
    }
  })
}

test "a patron can't see the standings" {
  play(() => {
    expect joined("ann").send(Server.standings.latest()) fails e and e.kind is :forbidden
  })
}

test "a librarian watches the answers come in, up to the last" with test_tabs {
  play(() => {
    (_, lee) = (hold_a_vote(), signed_in("admin"))
    (tab, column) = (lee.open_tab("/round"), css("tbody .title"))
    expect tab.texts(css(".stats dd")) == ["4", "3", "4", "16"]
    expect tab.texts(column) == ["A scanner", "Headphones", "A quiet row", "Longer sessions"]

    say(signed_in("flo"), "A scanner", :no)
    expect becomes_true(5s, () => tab.texts(css(".stats dd")) == ["4", "4", "5", "17"])
    expect tab.texts(column) == ["Headphones", "A quiet row", "A scanner", "Longer sessions"]

    lee.send(Server.rounds.end_now(1))
    expect becomes_true(5s, () => tab.is_visible("Ranked"))
    expect tab.texts(column) == ["A quiet row", "Headphones", "A scanner", "Longer sessions"]
    expect tab.texts(css("tbody td:nth-child(2)")) == ["1", "2", "2", "4"]
  })
}

test "a librarian sees the figures and the standings once voting has ended" with test_tabs {
  play(() => {
    (_, lee) = (hold_a_vote(), signed_in("admin"))
    lee.send(Server.rounds.end_now(1))
    (tab, column) = (lee.open_tab("/round"), css("tbody .title"))
    expect tab.texts(css(".stats dd")) == ["4", "3", "4", "16"]
    expect tab.texts(column) == ["A quiet row", "Headphones", "Longer sessions", "A scanner"]
    expect tab.texts(css("tbody td:nth-child(2)")) == ["1", "2", "3", ""]
    expect tab.texts(css("tbody td:nth-child(3)"))
      == ["100%", "67%", "25%", "Has 2 of 3 yes or no answers"]
    expect tab.texts(css("tbody td:nth-child(4)")) == ["3", "2", "1", ""]
    expect tab.texts(css("tbody td:nth-child(5)")) == ["0", "1", "3", ""]
    expect tab.texts(css("tbody td:nth-child(6)")) == ["1", "1", "0", "2"]
  })
}

test "the score columns appear when voting ends, early or by the clock" with test_tabs {
  is_early = each(true, false)
  play(() => {
    (_, lee) = (hold_a_short_vote(), signed_in("admin"))
    (tab, headers) = (lee.open_tab("/round"), css("thead th"))
    expect tab.texts(css(".stats dt"))[1] == "Reached the minimum"
    expect tab.texts(css(".stats dd")) == ["3", "1", "3", "5"]
    expect tab.texts(headers) == ["Suggestion", "Yes or no answers", "Skips", "Take out"]
    expect tab.texts(css("tbody .title")) == ["C", "B", "A"]
    expect tab.texts(css("tbody .author")) == ["From ann", "From ann", "From ann"]
    expect tab.texts(css("tbody td:nth-child(2)"))
      == ["Has 0 of 2", "Has 1 of 2", "Has 3, which is enough"]
    expect tab.texts(css("tbody td:nth-child(3)")) == ["0", "1", "0"]
    expect tab.screen().contains("Scores appear when voting ends.")

    tab.click("Yes or no answers")  // This sorts by a column that's about to go.
    if is_early { lee.send(Server.rounds.end_now(1)) } else { wait(5m) }
    expect becomes_true(1m, () => tab.is_visible("Ranked"))
    expect tab.texts(headers) == ["Suggestion", "Place", "Share of yes", "Yes", "No", "Skips"]
    expect tab.texts(css("tbody .title")) == ["A", "B", "C"]
    expect tab.texts(css("tbody tr:first-child td:not(:first-child)"))
      == ["1", "67%", "2", "1", "0"]
    expect lee.send(Server.standings.latest()).rows.map(has_score) == [true, false, false]
    expect not tab.screen().contains("Scores appear")

    tab.click(css("form .primary"))
    expect tab.is_visible("It will begin with 2 suggestions that the last round couldn't rank.")
  })
}

test "a clock that jumps ahead and back shows no score of a round that then goes on" {
  play(() => {
    (_, lee) = (hold_a_short_vote(), signed_in("admin"))
    move_clock(6m)
    glimpse = lee.send(Server.standings.latest())
    move_clock(-6m)
    expect lee.send(Server.rounds.latest())?.stage == :open
    expect not glimpse.rows.any(has_score)
  })
}

test "a librarian can read all that patrons are being asked, without a mouse" with test_tabs {
  play(() => {
    (lee, why) = (signed_in("admin"), "No calls by the window.")
    start_round(lee)
    _ = joined("ann").send(Server.suggestions.send(Wording { title: "A quiet row", details: why }))
    _ = approve_first(lee)
    expect lee.open_tab("/round").is_visible(why)
  })
}
