// Lets a librarian hide a suggestion's words in the published results, or show them again.
import widgets/dialog
import ../../src/hiding
import ./direction { isolated }

pub view HideButton(id: Str, title: Str, is_hidden: Bool) {
  fn hide() {
    var detail = "Patrons and visitors won't see its words or the library's reply in any round's results. Its place and figures stay, and you can show it again."
    if await Server.hiding.can_be_dealt(id) {
      detail.add(
        " Hiding doesn't take it out of voting: it can still be dealt to patrons, with its words. To stop that, take it out while its round is open."
      )
    }

    if await dialog.confirm("Hide “{isolated(title)}”?", detail: detail, accept: "Hide") {
      await Server.hiding.set_hidden(id, true)
    }
  }

  <button
    class="link screen-only"
    aria-label={if is_hidden { "Show again: {title}" } else { "Hide {title}" }}
    on.click={if is_hidden { await Server.hiding.set_hidden(id, false) } else { await hide() }}
  >
    if is_hidden { "Show again" } else { "Hide" }
  </button>
}
