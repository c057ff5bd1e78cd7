// Tests that go over every screen, as each kind of person finds it.
import test_tabs { BrowserTab, css }
import server/scenarios { TestClient, anonymous }
import ./helpers { end_and_publish, signed_in, start_round, suggest }
import ./main { play }
import ./scenes { hold_a_vote, open_library }

with scenarios, test_tabs

type Viewer = visitor | author | voter | librarian

fn Viewer.client(self) -> TestClient {
  match self {
    :visitor => anonymous()
    :author => signed_in("ann")
    :voter => signed_in("flo")
    :librarian => signed_in("admin")
  }
}

// Two rounds have been published, and a suggestion is waiting. A third round may be under way.
fn fill_library(is_voting: Bool) {
  (_, lee) = (hold_a_vote(), signed_in("admin"))
  end_and_publish(lee)
  start_round(lee, minimum: 3, title: "Summer ideas")
  end_and_publish(lee, 2)
  _ = suggest(signed_in("ann"), "Free coffee")
  if is_voting { start_round(lee, minimum: 3, title: "Autumn ideas") }
}

// Starts at "/", presses each link on each screen that it comes to, and returns their addresses.
fn follow_links(tab: BrowserTab) -> List<Text> {
  tab.visit("/")
  var found: List<Text> = [tab.address()], done = 0
  while done < found.size {
    address = copy found[done]
    tab.visit(address)
    expect tab.count(css("a:not([href])")) == 0
    for label in tab.texts(css("a")) {
      tab.visit(address)
      tab.click(css("a", text: label))
      expect not tab.is_visible("Go to the start")  // which only the error page says
      if not found.has(tab.address()) { found.push(tab.address()) }
    }

    done += 1
  }

  found
}

const results_screens: List<Text> = ["/results", "/results?round=1", "/results?round=2"]

table Viewer.own_screens(self) -> List<Text> {
  :visitor          => ["/", "/forgot-password"]
  :author or :voter => ["/account", "/suggestions", "/vote"]
  :librarian        => ["/account", "/people", "/review", "/round"]
}

test "every link leads to a screen, and everyone can reach all of theirs" {
  set_time_limit(5m)
  (viewer, is_voting) = (each(Viewer.all), each(true, false))
  play(() => {
    fill_library(is_voting)
    expected = viewer.own_screens() + results_screens
    expect follow_links(viewer.client().open_tab("/")).sorted() == expected.sorted()
  })
}

test "an address that a patron can't open says why, and offers a way to the start" {
  play(() => {
    tab = open_library().bo.open_tab("/")
    for (address, reason) in [
      ("/round", "You don't have permission to do that."),
      ("/review", "You don't have permission to do that."),
      ("/people", "You don't have permission to do that."),
      ("/results?round=2", "That round's results haven't been published."),
      ("/nowhere", "There's nothing at this address."),
    ] {
      tab.visit(address)
      expect tab.texts(css("h1")) == [reason]
      tab.click("Go to the start")
      expect tab.address() == "/vote"
    }
  })
}

// A tooltip may name an icon's button, or spell out a time that's shown. Any other would have words
// that can't be read from a keyboard or a touch screen.
test "no screen keeps its words in a tooltip" {
  set_time_limit(5m)
  (viewer, is_voting) = (each(Viewer.all), each(true, false))
  play(() => {
    fill_library(is_voting)
    client = viewer.client()
    for address in viewer.own_screens() + results_screens {
      expect client.open_tab(address).texts(css("[title]:not(button.icon, time)")) == []
    }
  })
}
