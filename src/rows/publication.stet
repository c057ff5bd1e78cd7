// A round's results, as they were published, and the library's replies to them.
import /share/plans { Plan }
import ../ranking { Standing }
import ./round { Turnout }

pub type Message = Text where it.char_count() <= 1_000, "Keep the message to 1,000 characters."

pub data Publication {
  published_at: Moment,
  message: Message,
  standings: List<Standing>,
  turnout: Turnout,
}

pub data SavedReply { plan: Plan, note: Message }
