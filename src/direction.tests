// Which way people's words run. The browser orders the words, so these read back the direction that
// it has found for each text.
import test_tabs { BrowserTab, css }
import server/scenarios { anonymous, wait }
import ./main { play }
import ./results { end_and_publish }
import ./sessions { open_library }

with scenarios, test_tabs

const hebrew = "עדיף Linux במקום Windows"
const arabic = "نريد طابعة HP جديدة"

const title_field = "Your suggestion"
const details_field = "Why would it help? (optional)"

// The texts that run right to left, and then what's in the fields that do.
fn right_to_left(tab: BrowserTab) -> List<Text> {
  fields = ["form input:dir(rtl)", "form textarea:dir(rtl)"].filter(it => tab.count(css(it)) > 0)
  tab.texts(css(":dir(rtl):not(input, textarea)")) + fields.map(it => tab.value(css(it)))
}

test "a Hebrew title and its details each run their own way, from the form to the paper" {
  details = each(arabic, "Two would do")
  play(() => {
    library = open_library()
    expected: List<Text> = if details == arabic { [hebrew, arabic] } else { [hebrew] }
    author = library.ann.open_tab("/suggestions")
    author.type(title_field, hebrew)
    author.type(details_field, details)
    expect right_to_left(author) == expected
    author.click("Send to the librarian")
    expect right_to_left(author) == expected

    desk = library.admin.open_tab("/review")
    expect right_to_left(desk) == expected
    desk.click("Approve {hebrew}")
    desk.visit("/round")
    expect right_to_left(desk) == expected

    voter = library.bo.open_tab("/suggestions")
    voter.type(title_field, "linux")
    wait(1s)
    expect right_to_left(voter) == [hebrew]
    voter.click("Vote")
    for title in voter.texts(css("h3")) { voter.click("Skip {title}") }
    wait(1s)
    voter.click("Deal me 1 more")
    expect right_to_left(voter) == expected
    [yes, no, skip] = voter.bounding_boxes(css(".verdict button")) else panic("there are three")
    expect yes.x < no.x < skip.x
    voter.click("Yes to {hebrew}")

    end_and_publish(library.admin)
    board = anonymous().open_tab("/results")
    expect right_to_left(board) == expected
    board.set_printing(true)
    expect right_to_left(board) == expected
  })
}
