// Which way people's words run. The browser orders the words, so these read back the direction that
// it has found for each text.
import calls { Edit }
import test_tabs { BrowserTab, css }
import server/scenarios { anonymous, wait }
import ./helpers {
  details_field, end_and_publish, joined, results_for, say, signed_in, start_round, title_field,
}
import ./main { play }
import ./replies { Reply }
import ./rounds
import ./rows/suggestion { Wording }
import ./scenes { open_library }
import ./suggestions

with scenarios, test_tabs

const hebrew = "עדיף Linux במקום Windows"
const arabic = "نريد طابعة HP جديدة"

// The texts that run right to left, and then what's in the fields that do.
fn right_to_left(tab: BrowserTab) -> List<Text> {
  fields = ["form input:dir(rtl)", "form textarea:dir(rtl)"].filter(it => tab.count(css(it)) > 0)
  tab.texts(css(":dir(rtl):not(input, textarea)")) + fields.map(it => tab.value(css(it)))
}

test "a Hebrew title and its details each run their own way, from the form to the paper" {
  details = each(arabic, "Two would do")
  play(() => {
    library = open_library()
    expected: List<Text> = if details == arabic { [hebrew, arabic] } else { [hebrew] }
    author = library.ann.open_tab("/suggestions")
    author.type(title_field, hebrew)
    author.type(details_field, details)
    expect right_to_left(author) == expected
    author.click("Send to the librarian")
    expect right_to_left(author) == expected

    desk = library.admin.open_tab("/review")
    expect right_to_left(desk) == expected
    desk.click("Approve {hebrew}")
    desk.visit("/round")
    expect right_to_left(desk) == expected

    voter = library.bo.open_tab("/suggestions")
    voter.type(title_field, "linux")
    wait(1s)
    expect right_to_left(voter) == [hebrew]
    voter.click("Vote")
    for title in voter.texts(css("h3")) { voter.click("Skip {title}") }
    wait(1s)
    voter.click("Deal me 1 more")
    expect right_to_left(voter) == expected
    [yes, no, skip] = voter.bounding_boxes(css(".verdict button")) else panic("there are three")
    expect yes.x < no.x < skip.x
    voter.click("Yes to {hebrew}")

    end_and_publish(library.admin)
    board = anonymous().open_tab("/results")
    expect right_to_left(board) == expected
    board.set_printing(true)
    expect right_to_left(board) == expected
  })
}

// How a text begins. Each goes on in both directions.
table Opening  | words: Str    | is_right_to_left: Bool {
  hebrew_word  | "עדיף Linux"  | true
  number_first | "3 طابعات HP" | true
  latin_word   | "Linux עדיף"  | false
}

// Checks that wherever the screen has one of these, it runs by itself in its own direction, and
// that nothing else runs right to left. It has to be all of its element, or between the marks that
// isolate it in plain text.
fn expect_each_its_own_way(tab: BrowserTab, texts: [Text]) {
  var turned = 0
  for text in texts {
    opening = Opening.all.first_where(it => text.starts_with(it.words)) else panic("it has one")
    direction = if opening.is_right_to_left { "rtl" } else { "ltr" }
    shown = tab.texts(css("body")).join(" ").replace("\u{2068}{text}\u{2069}", "")
    alone = tab.count(css("[dir]:dir({direction}):not(textarea)", text: text))
    expect shown.split_text(text).list().size - 1 == alone
    if opening.is_right_to_left { turned += alone }
  }

  expect tab.texts(css(":dir(rtl):not(input, textarea)")).size == turned
}

fn type_and_check(tab: BrowserTab, field: Str, text: Str, opening: Opening) {
  tab.type(css(field), text)
  expect (tab.count(css("{field}:dir(rtl)")) == 1) == opening.is_right_to_left
}

test "every title, detail, reason, reply and message runs its own way, on each screen and dialog" {
  set_time_limit(5m)
  (first, second) = (each(Opening.all), each(Opening.hebrew_word, Opening.latin_word))
  play(() => {
    (title, other) = ("{first.words} במקום Windows", "{first.words} במקום Mac")
    details = "{second.words} نريد details"
    reason = "{second.words} لماذا reason"
    reply = "{second.words} نعم reply"
    message = "{first.words} شكرا message"
    texts = [title, other, details, reason, reply, message]

    (lee, ann, bo) = (signed_in("admin"), joined("ann"), joined("bo"))
    start_round(lee, minimum: 1)
    (author, desk) = (ann.open_tab("/suggestions"), lee.open_tab("/review"))
    type_and_check(author, "form input", title, first)
    type_and_check(author, "form textarea", details, second)
    author.click("Send to the librarian")
    _ = ann.send(Server.suggestions.send(Wording { title: other }))
    author.type(title_field, "linux")
    wait(2s)
    author.click("Delete {title}")
    expect_each_its_own_way(author, texts)
    author.click("Cancel")

    desk.click("Decline {title}")
    type_and_check(desk, "dialog textarea", reason, second)
    expect_each_its_own_way(desk, texts)
    desk.click(css("dialog .danger"))
    desk.click("Approve {other}")
    desk.click(css("[role=tab]", text: "Declined"))
    wait(1s)
    for tab in [desk, author] {
      expect tab.screen().contains(reason)
      expect_each_its_own_way(tab, texts)
    }

    // A reload quotes what was being typed in a dialog.
    author.click("Reword {title}")
    type_and_check(author, "dialog input", other, first)
    author.reload()
    expect author.screen().contains("You had typed")
    expect_each_its_own_way(author, texts)

    desk.click("Approve {title}")
    desk.click("Round")
    desk.click("Take out {title}")
    expect_each_its_own_way(desk, texts)
    desk.click("Cancel")
    expect_each_its_own_way(bo.open_tab("/vote"), texts)
    say(bo, title, :yes)
    lee.send(Server.rounds.end_now(1))
    wait(2s)
    type_and_check(desk, ".publish textarea", message, first)
    desk.click(css(".publish button"))

    desk.click("Results")
    desk.click("Reply to {title}")
    type_and_check(desk, "dialog textarea", reply, second)
    expect_each_its_own_way(desk, texts)

    // Another librarian's reply is quoted, to choose between them.
    line = results_for(lee).ranked[0]
    _ = lee.send(Server.replies.write(line.id, Edit.of(Reply {}, Reply { note: reason })))
    wait(2s)
    desk.click("Save")
    expect desk.has_text(css("dialog"), reason)
    expect_each_its_own_way(desk, texts)
    desk.click("Keep mine")
    desk.click("Save")
    desk.click("Hide {title}")
    expect_each_its_own_way(desk, texts)

    board = anonymous().open_tab("/results")
    board.set_printing(true)
    expect [title, other, details, reply, message].all(text => board.screen().contains(text))
    expect_each_its_own_way(board, texts)
  })
}
