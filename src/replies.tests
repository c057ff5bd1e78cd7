import test_tabs { css }
import server/scenarios { anonymous, becomes_true }
import ./helpers { dealt, end_and_publish, say, signed_in }
import ./main { play }
import ./scenes { Library, colour, hold_a_vote, open_library }

with scenarios

test "only a librarian replies, only to a published rank, and never over another's reply" {
  play(() => {
    (ids, lee) = (hold_a_vote(), signed_in("admin"))
    planning = Edit.of(Reply {}, Reply { plan: :planned })
    expect lee.send(Server.replies.write(ids[0], planning)) fails e and e.kind is :invalid
    end_and_publish(lee)
    expect lee.send(Server.replies.write(ids[3], planning)) fails e and e.kind is :invalid
    expect signed_in("ann").send(Server.replies.write(ids[0], planning)) fails e
      and e.kind is :forbidden

    _ = lee.send(Server.replies.write(ids[0], planning))
    from_old_screen = Edit.of(Reply {}, Reply { plan: :not_possible })
    expect lee.send(Server.replies.write(ids[0], from_old_screen)) fails e
      and e.code == "changed_elsewhere"
  })
}

test "everyone reads a librarian's reply beside its suggestion" with test_tabs {
  play(() => {
    (_, lee) = (hold_a_vote(), signed_in("admin"))
    end_and_publish(lee)
    (desk, board) = (lee.open_tab("/results"), anonymous().open_tab("/results"))
    expect board.count(css(".reply")) == 0 and not board.is_visible("Reply to Headphones")
    desk.click("Reply to Headphones")
    desk.type("What will the library do?", "planned")
    desk.type("A note for everyone (optional)", "Ten pairs are on order.")
    desk.click("Save")
    expect becomes_true(5s, () => board.count(css(".reply")) == 1)
    expect board.texts(css(".ranked:nth-child(2) .reply > *"))
      == ["Planned", "Ten pairs are on order."]
  })
}

test "a note alone is shown with no decision, and emptying it takes the line away" with test_tabs {
  play(() => {
    (Library { admin, bo, .. }, note) = (open_library(), "We've asked for a quote.")
    _ = dealt(bo)
    say(bo, colour, :yes)
    end_and_publish(admin)
    (desk, tab) = (admin.open_tab("/results"), bo.open_tab("/results"))
    desk.click("Reply to {colour}")
    desk.type("A note for everyone (optional)", note)
    desk.click("Save")
    expect becomes_true(5s, () => tab.texts(css(".reply > *")) == ["No decision yet", note])

    desk.click("Reply to {colour}")
    desk.type("A note for everyone (optional)", "")
    desk.click("Save")
    expect becomes_true(5s, () => tab.count(css(".reply")) == 0)
  })
}
