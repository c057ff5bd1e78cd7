// One suggestion in the published results.
import ../../src/results { RankedLine }
import ../../src/replies { Reply }
import ./hide_button { HideButton }
import ./reply_dialog { ReplyDialog }
import ./share_bar { ShareBar }

pub view RankedItem(line: RankedLine, is_librarian: Bool) {
  var is_replying = false

  <li class="ranked">
    <span class="place" class.first={line.place == 1}>"{line.place}"</span>
    <div class="words">
      if line.is_hidden { <h3 class="muted">"Hidden by a librarian"</h3> }
      if line.wording is some(wording) and line.reply is some(reply) {
        <div class="words" class.hidden-words={line.is_hidden}>
          <h3 dir="auto">{wording.title}</h3>
          if not wording.details.is_blank() {
            <p class="muted details" dir="auto">{wording.details}</p>
          }
          <ReplyLine reply={reply}/>
        </div>
        if is_librarian {
          <div class="row screen-only">
            <button
              class="link"
              aria-label="Reply to {wording.title}"
              on.click={@is_replying = true}
            >
              "Reply for the library"
            </button>
            <HideButton id={line.id} title={wording.title} is_hidden={line.is_hidden}/>
          </div>
        }
        if @is_replying {
          <ReplyDialog
            id={line.id}
            title={wording.title}
            reply={reply}
            is_hidden={line.is_hidden}
            on.close={@is_replying = false}
          />
        }
      }
    </div>
    <div class="score">
      <ShareBar percent={line.percent}/>
      <small class="muted counts">"{line.yes} yes, {line.no} no, {line.skips} skipped"</small>
    </div>
  </li>
}

view ReplyLine(reply: Reply) {
  if reply.plan is not :undecided or not reply.note.is_blank() {
    <p class="reply">
      <span class="badge {reply.plan.tone}">{reply.plan.label}</span>
      <span class="details" dir="auto">{reply.note}</span>
    </p>
  }
}
