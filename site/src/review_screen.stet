// The suggestions that are waiting for a librarian, and the ones that were declined.
import calls
import icons { Icon }
import widgets/relative_time { RelativeTime }
import widgets/tabs
import widgets/toasts
import ../../src/review { Entry }
import ../../src/rounds
import ./direction { isolated }
import ./index_card { IndexCard }
import ./layout { Layout }
import ./reason_dialog { ReasonDialog }

type Tray = waiting | declined

view ReviewScreen(edit tray: Tray = :waiting) at "/review" in Layout {
  live queue = await Server.review.queue()
  live round = await Server.rounds.latest()
  live is_open = @round?.stage == :open
  live entries = if @tray is :waiting { @queue.waiting } else { @queue.declined }

  <title>"Review suggestions"</title>
  <hgroup>
    <h1>"Review suggestions"</h1>
    <p>"One that you approve is dealt ahead of those that already have answers."</p>
  </hgroup>
  if not @is_open {
    <p class="alert warning">
      <span>
        "Suggestions can be approved only while a round is open. "
        <a href="/round">"Go to the round"</a>
      </span>
    </p>
  }
  <tabs.Tabs
    id="trays"
    aria-label="Suggestions"
    items={Tray.all}
    selected={@tray}
    on.select={@tray = value}
  >
    view label(item) {
      if item is :waiting { "Waiting ({@queue.waiting.size})" } else { "Declined" }
    }
  </tabs.Tabs>
  <tabs.Panel id="trays">
    if @entries.is_empty() {
      <p class="empty">
        if @tray is :waiting {
          "Nothing is waiting. New suggestions appear here as they come in."
        } else {
          "Nothing has been declined."
        }
      </p>
    }
    <div class="index-cards" tabindex="-1">
      for entry in @entries key entry.proposal.id {
        <EntryIndexCard entry={entry} may_approve={@is_open}/>
      }
    </div>
  </tabs.Panel>
}

view EntryIndexCard(entry: Entry, may_approve: Bool) {
  live title = entry.proposal.wording.title
  live decision = calls.deciding_on(entry.proposal)
  var is_declining = false

  <IndexCard wording={entry.proposal.wording}>
    <small class="muted byline">
      "From {entry.author}, "
      <RelativeTime at={entry.sent_at} is_past={true}/>
    </small>
    if entry.proposal.status is :declined(reason) {
      <p class="note"><strong>"Declined: "</strong><span dir="auto">{reason}</span></p>
    }
    <div class="row">
      <button
        class="primary"
        aria-label="Approve {@title}"
        disabled={not may_approve}
        on.click={
          await Server.review.approve(@decision.seen)
          toasts.show(
            "“{isolated(entry.proposal.wording.title)}” is now being dealt.",
            kind: :success,
          )
        }
      >
        <Icon name={icons.check}/>
        "Approve"
      </button>
      if entry.proposal.status is :waiting {
        <button class="ghost" aria-label="Decline {@title}" on.click={@is_declining = true}>
          "Decline"
        </button>
      }
    </div>
  </IndexCard>
  if @is_declining {
    <ReasonDialog
      title={@title}
      verb="Decline"
      on.give={await Server.review.decline(@decision.seen, value)}
      on.close={@is_declining = false}
    />
  }
}
