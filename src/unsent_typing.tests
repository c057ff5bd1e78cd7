// What becomes of typing that someone who is signed in hasn't sent. visitor_forms.tests has a
// visitor's.
import test_tabs
import server/scenarios
import ./helpers { end_and_publish, joined, signed_in, start_round, suggest, title_field }
import ./main { play }

with scenarios, test_tabs

test "a new suggestion's title is put back, even if the list beside its form has changed" {
  play(() => {
    ann = joined("ann")
    tab = ann.open_tab("/suggestions")
    tab.type(title_field, "Half an idea")
    _ = suggest(ann, "Sent from her phone")
    tab.reload()
    expect tab.value(title_field) == "Half an idea"
  })
}

test "a new round's name is put back, even if the screen around its form has changed" {
  play(() => {
    lee = signed_in("admin")
    tab = lee.open_tab("/round")
    tab.type("Name", "Summer ideas")
    tab.click("Results")
    start_round(lee)
    end_and_publish(lee)
    tab.back()
    expect tab.value("Name") == "Summer ideas"
  })
}

test "a reload doesn't quote a card number that a librarian was typing" {
  presses: List<Text> = each(["Make a slip"], ["Change cy@example.com", "Add a library card"])
  play(() => {
    (_, desk) = (joined("cy"), signed_in("admin").open_tab("/people"))
    for label in presses { desk.click(label) }
    desk.type("Card number", "210012345678")
    desk.reload()
    expect not desk.screen().contains("210012345678")
  })
}
