// README.md's example, step by step, in one browser.
import test_tabs { css, open_tab }
import server/scenarios
import ./helpers { make_slip_by_form, sign_in_by_form, title_field, use_slip_by_form }
import ./main { play }

test "README.md's example goes from an empty server to a published ranking"
    with scenarios, test_tabs {
  play(() => {
    tab = open_tab("/")
    sign_in_by_form(tab, "admin@example.com")
    tab.type("Name", "Spring ideas")
    tab.type("Answers needed to rank", "1")
    tab.click("Start the round")
    tab.click("People")
    anns_code = make_slip_by_form(tab, "1111")
    tab.click("Done")
    bos_code = make_slip_by_form(tab, "2222")
    tab.click("Done")
    tab.click("Sign out")

    tab.click("I have a slip from the desk")
    use_slip_by_form(tab, "1111", anns_code, "Ann", "a-password")
    tab.click("Suggest")
    for title in ["A quiet row", "Longer sessions"] {
      tab.type(title_field, title)
      tab.click("Send to the librarian")
    }

    tab.click("Sign out")

    sign_in_by_form(tab, "admin@example.com")
    tab.click(css("nav a", showing: "Review"))
    for title in ["A quiet row", "Longer sessions"] { tab.click("Approve {title}") }
    tab.click("Sign out")

    tab.click("I have a slip from the desk")
    use_slip_by_form(tab, "2222", bos_code, "Bo", "a-password")
    tab.click("Yes to A quiet row")
    tab.click("No to Longer sessions")
    tab.click("Sign out")

    sign_in_by_form(tab, "admin@example.com")
    tab.click("End voting early")
    tab.click("End voting")
    tab.click(css("button", text: "Publish the results"))
    tab.click("Sign out")

    tab.click("Results")
    expect tab.texts(css(".place, h3, .share"))
      == ["1", "A quiet row", "100%", "2", "Longer sessions", "0%"]
  })
}
