import calls { Edit }
import server/scenarios { TestClient, anonymous, wait }
import ./account { joined, signed_in }
import ./library_cards { put_card }
import ./main { play }
import ./people { invited }
import ./results { end_and_publish }
import ./review { approved, as_sent }
import ./rounds { start_round }
import ./rows/suggestion { Wording }
import ./suggestions { suggest }
import ./voting { dealt, say }
import ./hiding

with scenarios

const colour = "Cheaper colour printing"
const printer = "A second printer"
const keyboards = "Large-print keyboards"
const phone = "Print from a phone"
const headphones = "Headphones to borrow"
const usb = "USB sticks for sale"

// `ids` are those of Ann's six suggestions, in the order above.
data Library { lee: TestClient, ann: TestClient, bo: TestClient, cy: TestClient, ids: List<Text> }

// Opens a card holders' round, in which Bo and Cy have cards.
fn open_library() -> Library {
  (lee, ann, bo, cy) = (signed_in("admin"), joined("ann"), joined("bo"), joined("cy"))
  put_card(lee, "bo", "1111")
  put_card(lee, "cy", "2222")
  start_round(lee, minimum: 1, hand_size: 3, voters: :card_holders)
  ids = [colour, printer, keyboards, phone, headphones, usb].map(title => approved(lee, ann, title))
  Library { lee, ann, bo, cy, ids }
}

fn lines(patron: TestClient, typed: Str) -> List<(Text, BriefProgress)> {
  patron.send(Server.similar.to_title(typed)).map(line => (line.title, line.progress))
}

fn titles(patron: TestClient, typed: Str) -> List<Text> { lines(patron, typed).map(line => line.0) }

test "any patron gets the list, with or without a card, and nobody else does" {
  play(() => {
    (library, typed) = (open_library(), "Cheap PRINTS in colour")
    for patron in [copy library.bo, joined("di")] {
      expect lines(patron, typed)
        == [(colour, :in_voting), (phone, :in_voting), (keyboards, :in_voting)]
    }

    expect lines(anonymous(), typed) fails e and e.kind is :signed_out
    expect lines(library.lee, typed) fails e and e.kind is :forbidden
    expect lines(invited("max", :librarian).0, typed) fails e and e.kind is :forbidden
  })
}

test "among equal matches the most recently sent come first, and only three are listed" {
  play(() => {
    Library { bo, .. } = open_library()
    expect titles(bo, "print, printer or usb") == [usb, phone, keyboards]
    expect titles(bo, "head") == [headphones]
    expect titles(bo, "phone") == [phone]
    for typed in ["hea", "More for the", "to a", ""] { expect titles(bo, typed) == [] }
  })
}

test "one that's declined and sent again counts from then" {
  play(() => {
    Library { lee, bo, .. } = open_library()
    first = suggest(bo, "Tea")
    _ = suggest(bo, "Iced tea")
    lee.send(Server.review.decline(as_sent(first, "Tea"), "Too vague."))
    expect lines(bo, "tea") == [("Iced tea", :waiting), ("Tea", :declined)]
    wait(1s)
    change = Edit.of(Wording { title: "Tea" }, Wording { title: "Hot tea" })
    _ = bo.send(Server.suggestions.reword(first, change))
    expect lines(bo, "tea") == [("Hot tea", :waiting), ("Iced tea", :waiting)]
  })
}

test "one that was taken out isn't listed, even for its author" {
  play(() => {
    Library { lee, ann, bo, ids, .. } = open_library()
    lee.send(Server.review.take_out(ids[3], "A duplicate."))
    for patron in [ann, bo] {
      expect titles(patron, "phone") == []
      expect titles(patron, "printer") == [keyboards, printer, colour]
    }
  })
}

test "someone else's that's waiting or declined isn't listed, and takes nothing's place" {
  play(() => {
    Library { lee, bo, cy, .. } = open_library()
    _ = suggest(cy, "Free printing")
    lee.send(Server.review.decline(as_sent(suggest(cy, "A 3D printer"), "A 3D printer"), "Cost."))
    expect titles(bo, "free print") == [phone, keyboards, printer]
    expect lines(cy, "free print")
      == [("Free printing", :waiting), ("A 3D printer", :declined), (phone, :in_voting)]
  })
}

test "one that's hidden is listed only for its author, until it's shown again" {
  play(() => {
    Library { lee, ann, bo, cy, ids } = open_library()
    _ = dealt(cy)
    say(cy, colour, :yes)
    end_and_publish(lee)
    for id in [copy ids[0], copy ids[5]] { lee.send(Server.hiding.set_hidden(id, true)) }
    expect lines(bo, "colour usb") == []
    expect lines(ann, "colour usb") == [(usb, :not_ranked), (colour, :ranked(1, 1, 100))]
    start_round(lee)
    expect lines(bo, "colour usb") == []
    lee.send(Server.hiding.set_hidden(ids[5], false))
    expect lines(bo, "colour usb") == [(usb, :in_voting)]
  })
}
