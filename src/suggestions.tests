import test_tabs { css, open_tab }
import server/scenarios { TestClient, anonymous, kill, start }
import ./account { join_by_form, joined, signed_in }
import ./main { play }
import ./saved/suggestion { Title }

with scenarios

// Returns the new suggestion's id.
pub fn suggest(patron: TestClient, title: Title) -> Text {
  patron.send(Server.suggestions.send(Wording { title }))
}

test "a suggestion is saved once, even if it's sent again after the server is killed" {
  play(() => {
    ann = joined("ann")
    same_call = ann.with_header("idempotency-key", "first")
    _ = suggest(same_call, "A quiet row")
    kill()
    start([])
    _ = suggest(same_call, "A quiet row")
    expect ann.send(Server.suggestions.mine()).size == 1
  })
}

test "only a patron can make a suggestion" {
  play(() => {
    expect suggest(anonymous(), "A quiet row") fails e and e.kind is :signed_out
    expect suggest(signed_in("admin"), "A quiet row") fails e and e.kind is :forbidden
  })
}

// ## Through the page

test "a patron sees their own suggestions, newest first" with test_tabs {
  play(() => {
    _ = suggest(joined("bo"), "Someone else's idea")
    tab = open_tab("/")
    join_by_form(tab, "ann")
    for title in ["A quiet row", "Longer sessions"] {
      tab.type("Your suggestion", title)
      tab.click("Send to the librarian")
    }

    expect tab.texts(css("h3")) == ["Longer sessions", "A quiet row"]
    expect tab.value("Your suggestion") == ""
  })
}
