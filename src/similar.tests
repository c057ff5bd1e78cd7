import calls { Edit }
import random
import test_tabs { BrowserTab, css }
import server/scenarios { TestClient, anonymous, wait }
import ./helpers {
  as_sent, dealt, declined, end_and_publish, invited, joined, say, start_round, suggest,
  title_field,
}
import ./hiding
import ./main { play }
import ./results
import ./review
import ./rounds
import ./rows/suggestion { Wording }
import ./scenes { Library, colour, open_library, printer, usb }
import ./standings

with scenarios

const keyboards = "Large-print keyboards"
const phone = "Print from a phone"
const headphones = "Headphones to borrow"
const six_titles: [Str] = [colour, printer, keyboards, phone, headphones, usb]

fn lines(patron: TestClient, typed: Str) -> List<(Text, Progress)> {
  patron.send(Server.similar.to_title(typed)).map(line => (line.title, line.progress))
}

fn titles(patron: TestClient, typed: Str) -> List<Text> { lines(patron, typed).map(line => line.0) }

test "any patron gets the list, with or without a card, and nobody else does" {
  play(() => {
    (library, typed) = (open_library(six_titles), "Cheap PRINTS in colour")
    for patron in [copy library.bo, joined("di")] {
      expect lines(patron, typed)
        == [(colour, :in_voting), (phone, :in_voting), (keyboards, :in_voting)]
    }

    expect lines(anonymous(), typed) fails e and e.kind is :signed_out
    expect lines(library.admin, typed) fails e and e.kind is :forbidden
    expect lines(invited("max", :librarian).0, typed) fails e and e.kind is :forbidden
  })
}

test "among equal matches the most recently sent come first, and only three are listed" {
  play(() => {
    Library { bo, .. } = open_library(six_titles)
    expect titles(bo, "print, printer or usb") == [usb, phone, keyboards]
    expect titles(bo, "head") == [headphones]
    expect titles(bo, "phone") == [phone]
    for typed in ["hea", "More for the", "to a", ""] { expect titles(bo, typed) == [] }
  })
}

test "one that's declined and sent again counts from then" {
  play(() => {
    Library { admin, bo, .. } = open_library(six_titles)
    first = suggest(bo, "Tea")
    _ = suggest(bo, "Iced tea")
    admin.send(Server.review.decline(as_sent(first, "Tea"), "Too vague."))
    expect lines(bo, "tea") == [("Iced tea", :waiting), ("Tea", :declined)]
    wait(1s)
    change = Edit.of(Wording { title: "Tea" }, Wording { title: "Hot tea" })
    _ = bo.send(Server.suggestions.reword(first, change))
    expect lines(bo, "tea") == [("Hot tea", :waiting), ("Iced tea", :waiting)]
  })
}

test "one that was taken out isn't listed, even for its author" {
  play(() => {
    Library { admin, ann, bo, ids, .. } = open_library(six_titles)
    admin.send(Server.review.take_out(ids[3], "A duplicate."))
    for patron in [ann, bo] {
      expect titles(patron, "phone") == []
      expect titles(patron, "printer") == [keyboards, printer, colour]
    }
  })
}

test "someone else's that's waiting or declined isn't listed, and takes nothing's place" {
  play(() => {
    Library { admin, bo, cy, .. } = open_library(six_titles)
    _ = suggest(cy, "Free printing")
    _ = declined(admin, cy, "A 3D printer", "Cost.")
    expect titles(bo, "free print") == [phone, keyboards, printer]
    expect lines(cy, "free print")
      == [("Free printing", :waiting), ("A 3D printer", :declined), (phone, :in_voting)]
  })
}

test "one that's hidden is listed only for its author, until it's shown again" {
  play(() => {
    Library { admin, ann, bo, cy, ids } = open_library(six_titles)
    _ = dealt(cy)
    say(cy, colour, :yes)
    end_and_publish(admin)
    for id in [copy ids[0], copy ids[5]] { admin.send(Server.hiding.set_hidden(id, true)) }
    expect lines(bo, "colour usb") == []
    expect lines(ann, "colour usb") == [(usb, :not_ranked), (colour, :ranked(1, 1, 100))]
    start_round(admin)
    expect lines(bo, "colour usb") == []
    admin.send(Server.hiding.set_hidden(ids[5], false))
    expect lines(bo, "colour usb") == [(usb, :in_voting)]
  })
}

// ## Through the page

const heading = "Already suggested?"

// Each line's title, and then where it stands.
fn shown(tab: BrowserTab) -> List<Text> {
  parts = tab.texts(css(".similar li p"))
  expect tab.is_visible(heading) == not parts.is_empty()
  parts
}

fn shown_for(tab: BrowserTab, typed: Str) -> List<Text> {
  tab.type(title_field, typed)
  wait(1s)
  shown(tab)
}

const voted_on = "Being voted on"

test "the list follows the title, and has no heading if nothing is similar" with test_tabs {
  play(() => {
    tab = open_library(six_titles).bo.open_tab("/suggestions")
    expect shown(tab) == []
    expect shown_for(tab, "Cheap PRINTS in colour")
      == [colour, voted_on, phone, voted_on, keyboards, voted_on]
    for typed in ["hea", "More for the", "to a", ""] {
      expect shown_for(tab, "head") == [headphones, voted_on]
      expect shown_for(tab, typed) == []
    }

    expect tab.is_focused(title_field)
  })
}

test "a patron sends a duplicate anyway, and sees it listed until they delete it" with test_tabs {
  play(() => {
    tab = open_library(six_titles).bo.open_tab("/suggestions")
    expect shown_for(tab, colour) == [colour, voted_on, phone, voted_on, keyboards, voted_on]
    tab.click("Send to the librarian")
    expect tab.value(title_field) == "" and shown(tab) == []
    expect shown_for(tab, "colour") == [colour, "Waiting for a librarian", colour, voted_on]
    tab.click("Delete {colour}")
    tab.click(css("dialog .danger"))
    wait(1s)
    expect shown(tab) == [colour, voted_on]
  })
}

test "a line follows its suggestion from round to round, and links to its rank" with test_tabs {
  play(() => {
    Library { admin, bo, cy, .. } = open_library(six_titles)
    tab = bo.open_tab("/suggestions")
    _ = dealt(cy)
    say(cy, colour, :yes)
    expect shown_for(tab, "cheap") == [colour, voted_on]
    admin.send(Server.rounds.end_now(1))
    expect shown_for(tab, "head")
      == [headphones, "Voting has ended, and the results are on their way"]

    admin.send(Server.results.publish(1, ""))
    ranked = "Ranked number 1, with 100% yes"
    expect shown_for(tab, "usb")
      == [usb, "Too few yes or no answers to rank, so it goes into the next round"]
    expect shown_for(tab, "colour") == [colour, ranked]

    start_round(admin)
    expect shown_for(tab, "usb") == [usb, voted_on]
    expect shown_for(tab, "colour") == [colour, ranked]
    tab.click(ranked)
    expect tab.address() == "/results?round=1"
    tab.back()
    wait(1s)
    expect tab.value(title_field) == "colour" and shown(tab) == [colour, ranked]
  })
}

test "a declined suggestion's line has no reason, and rewording has no list" with test_tabs {
  play(() => {
    Library { admin, bo, .. } = open_library(six_titles)
    _ = declined(admin, bo, "Tea", "It would spill.")
    tab = bo.open_tab("/suggestions")
    tab.click("Reword Tea")
    tab.type(css("dialog input"), "usb")
    wait(1s)
    expect shown(tab) == []
    tab.click("Cancel")
    expect shown_for(tab, "tea") == ["Tea", "Declined"]
  })
}

test "looking changes no queue, count or deal" with test_tabs {
  play(() => {
    Library { admin, bo, .. } = open_library(six_titles)
    before = (admin.send(Server.review.queue()), admin.send(Server.standings.latest()))
    tab = bo.open_tab("/suggestions")
    expect shown_for(tab, "colour") == [colour, voted_on]
      and shown_for(tab, "usb") == [usb, voted_on]
    expect (admin.send(Server.review.queue()), admin.send(Server.standings.latest())) == before
    expect admin.send(Server.review.waiting_count()) == 0
    expect dealt(bo) == [colour, printer, keyboards]
  })
}

const list_call = "/_calls/similar/"

// All that the screen would show with this title, if nothing were similar.
fn screen_with_no_list(tab: BrowserTab, typed: Str) -> Text {
  expect shown_for(tab, "xyzzy") == []
  tab.screen().replace("xyzzy", typed)
}

test "a late reply is dropped, and an outage leaves no list and no error" with test_tabs {
  play(() => {
    tab = open_library(six_titles).bo.open_tab("/suggestions")
    without_list = screen_with_no_list(tab, "head")
    tab.set_network(:late_reply(1.5s), only: list_call)
    tab.type(title_field, "print")
    expect shown_for(tab, "usb") == [usb, voted_on]
    wait(5s)
    expect shown(tab) == [usb, voted_on] and tab.is_focused(title_field)

    tab.set_network(:offline)
    expect shown_for(tab, "head") == []
    expect tab.screen() == without_list and tab.is_focused(title_field)
    tab.set_network(:ok)
    wait(5s)
    expect shown(tab) == [headphones, voted_on]
  })
}

test "the list keeps up with someone who doesn't pause, and doesn't blink" with test_tabs {
  play(() => {
    (tab, title) = (open_library(six_titles).bo.open_tab("/suggestions"), "usb hubs at every desk")
    for size in 3..=title.size {
      if size == 10 { tab.set_network(:late_reply(300ms), only: list_call) }
      tab.type(title_field, title.first_chars(size))
      wait(100ms)
      expect shown(tab) == [usb, voted_on]
    }
  })
}

const tick = 25ms

// Lets this much time pass, in which each request for the list takes `latency`.
fn wait_on_slow_network(tab: BrowserTab, time: Duration, latency: Duration, check: fn()) {
  for _ in 0..(time.ms() / tick.ms()) {
    tab.set_network(:late_reply(latency), only: list_call, optional: true)
    wait(tick)
    check()
  }
}

fn shown_titles(tab: BrowserTab) -> List<Text> { tab.texts(css(".similar li > p:first-child")) }

fn press_key(tab: BrowserTab, key: Char) {
  tab.press(if key == ' ' { "space" } else { "{key}" })
}

test "on a slow network the list follows the typing, and keeps a line that still matches"
    with test_tabs {
  (latency, gap) = each((300ms, 200ms), (150ms, 125ms))
  play(() => {
    tab = open_library().bo.open_tab("/suggestions")
    expect shown_for(tab, "usb") == [usb, voted_on]
    wait_on_slow_network(tab, tick, latency, () => {})
    var colo_at: Moment? = none
    for key in " hubs and colour printing at each desk".chars {
      press_key(tab, key)
      if tab.value(title_field).ends_with("colo") { colo_at = Clock.now() }
      wait_on_slow_network(tab, gap, latency, () => {
        expect shown_titles(tab).has(usb)
        if colo_at is some(at) and Clock.now() - at >= 1s { expect shown_titles(tab).has(colour) }
      })
    }

    wait_on_slow_network(tab, 1s, latency, () => {})
    expect shown_titles(tab) == [colour, usb, printer]
  })
}

// What's in the title after each key, as words are typed and some are rubbed out.
fn drawn_titles(edit rng: random.Rng) -> List<Text> {
  words = ["usb ", "colour ", "head ", "phone ", "xyz ", "print "]
  var title = "", all: List<Text> = []
  while all.size < 40 {
    word = words[rng.below(words.size)]
    sizes = List.filled_by(word.size, i => i + 1)
    typed = sizes.map(size => "{title}{word[..size]}")
    all.extend(typed)
    if rng.below(2) == 0 {
      all.extend(typed.reversed()[1..])
      all.push(copy title)
    } else {
      title.add(word)
    }
  }

  all
}

test "at any speed, with replies of up to 400 ms, the list is a recent title's and never goes back"
    with test_tabs {
  set_time_limit(5m)
  (seed, gap) = (each(0..4), each(25ms, 125ms, 200ms, 450ms))
  play(() => {
    bo = open_library(six_titles).bo
    var rng = random.new(u64(seed))
    typed = [""] + drawn_titles(edit rng)
    lists = typed.map(title => titles(bo, title))
    tab = bo.open_tab("/suggestions")
    tab.focus(title_field)

    // `typed_at` has a time for each title so far, and the list can't be for any before `oldest`.
    var typed_at: List<Moment> = [Clock.now()], oldest = 0
    while typed_at.size < typed.size or Clock.now() - typed_at[typed.size - 1] <= 1.5s {
      // The first seed's replies all take the longest.
      latency = if seed == 0 { 400ms } else { tick * (1 + rng.below(16)) }
      tab.set_network(:late_reply(latency), only: list_call, optional: true)
      next = typed_at.size
      if next < typed.size and Clock.now() - typed_at[next - 1] >= gap {
        is_longer = typed[next].size > typed[next - 1].size
        if is_longer {
          press_key(tab, Char(typed[next][typed[next].size - 1]))
        } else {
          tab.press("backspace")
        }

        typed_at.push(Clock.now())
      }

      wait(tick)
      while typed_at.get(oldest + 1) is some(at) and Clock.now() - at >= 1s { oldest += 1 }
      list = shown_titles(tab)
      oldest += lists[oldest..typed_at.size].find(list) else panic("that's no recent title's list")
    }

    expect tab.value(title_field) == typed[typed.size - 1]
  })
}

test "a list that never comes changes nothing on the screen" with test_tabs {
  play(() => {
    tab = open_library(six_titles).bo.open_tab("/suggestions")
    without_list = screen_with_no_list(tab, "head")
    expect shown_for(tab, "usb") == [usb, voted_on]
    tab.set_network(:lost_request(1_000), only: list_call)
    tab.type(title_field, "head")
    for _ in 0..40 {
      wait(1s)
      expect tab.screen() == without_list
    }
  })
}

test "a list that's slow or lost doesn't hold up sending" with test_tabs {
  is_lost = each(false, true)
  play(() => {
    Library { admin, bo, .. } = open_library(six_titles)
    tab = bo.open_tab("/suggestions")
    tab.set_network(if is_lost { :lost_reply(1_000) } else { :late_reply(20s) }, only: list_call)
    tab.type(title_field, "USB hubs")
    tab.click("Send to the librarian")
    expect admin.send(Server.review.waiting_count()) == 1 and tab.value(title_field) == ""
    wait(30s)
    expect shown(tab) == []
  })
}

test "a list that's left showing follows changes, and doesn't keep the session alive"
    with test_tabs {
  set_time_limit(2m)
  play(() => {
    Library { admin, bo, ids, .. } = open_library(six_titles)
    tab = bo.open_tab("/suggestions")
    expect shown_for(tab, "usb phone") == [usb, voted_on, phone, voted_on]
    wait(14m)
    admin.send(Server.review.take_out(ids[3], "A duplicate."))
    wait(1.1s)
    expect shown(tab) == [usb, voted_on]
    wait(3m)
    expect tab.is_visible("Your session has ended.")
  })
}
