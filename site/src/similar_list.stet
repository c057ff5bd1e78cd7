// "Already suggested?", beneath the title of a new suggestion.
import ../../src/similar { SimilarLine }
import ./progress_line { ProgressLine }

// A reply is given this long before it's dropped for a newer title's. Dropping it at each key would
// leave a quick typist with none.
const patience = 550ms

// How long the list for an earlier title may stay with no reply at all.
const longest_silence = 800ms

pub view SimilarList(typed: Str) {
  var lines: List<SimilarLine> = []
  var listed_for = ""
  var replies_heard = 0

  // This isn't a live query, since the form couldn't be sent while that was loading. So it asks
  // again by itself, to follow changes to the suggestions. It asks about one title at a time, so
  // the replies come in order.
  task look {
    run while not typed.is_blank()

    on_exit(() => @lines = [])
    loop {
      asked = Text(typed)
      await race(
        () => {
          @lines = await Server.similar.to_title(asked) catch _ { [] }
          @listed_for = asked
          @replies_heard += 1
          await race(() => await sleep(1s), () => { await until typed != asked })
        },
        () => {
          await sleep(patience)
          await until typed != asked
        },
      )
    }
  }

  // The list for an earlier title goes once the server has been silent for too long. Any reply ends
  // a silence, even one that's for the same title and has the same lines as the last. Only a count
  // changes with every reply, so that's what starts the wait again.
  task drop_old_list {
    run while @listed_for != typed
    restart on @replies_heard

    await sleep(longest_silence)
    @lines = []
  }

  <div class="similar" aria-live="polite">
    if not @lines.is_empty() {
      <h3>"Already suggested?"</h3>
      <ul>
        for i, line in @lines key i {
          <li><p dir="auto">{line.title}</p><ProgressLine progress={line.progress}/></li>
        }
      </ul>
    }
  </div>
}
