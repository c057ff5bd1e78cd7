// Scenes run the real main on a simulated network, disk and clock.
import server/scenarios
import ./helpers { joined }  // so that stet eval has it
import ./helpers { dealt, put_card, say, signed_in, who_signs_in }
import ./rounds
import ./slips
import ./voting

// Starts the server with an admin and a mail relay, and runs a scene.
pub fn play(scene: fn()) { play_on([], scene) }

fn play_on(files: [(Str, [u8])], scene: fn()) {
  settings: [Str] = [
    "ADMIN_EMAIL=admin@example.com",
    "ADMIN_PASSWORD=a-password",
    "SMTP={scenarios.mail_relay_address("smtp")}",
    "MAIL_FROM=app@example.com",
    "SITE_URL=https://app.example",
  ]

  scenarios.run(main, settings: settings, files: files, scene)
}

// The last build that had no library cards saved these, in a scene. A round of Ann's A, B and C is
// open, with hands of two. Di was dealt A and B, and said yes to A.
const old_start: [u8] = embed "../test/before_cards/state.0"
const old_log: [u8] = embed "../test/before_cards/state.1"
const old_end: [u8] = embed "../test/before_cards/state.end"
const old_repeats: [u8] = embed "../test/before_cards/state.repeats"

test "data from before library cards opens, and its round is for anyone" with scenarios {
  files: [(Str, [u8])] = [
    ("data/state.0", old_start),
    ("data/state.1", old_log),
    ("data/state.end", old_end),
    ("data/state.repeats", old_repeats),
  ]

  play_on(files, () => {
    // Every scene's clients use the same idempotency keys, so the saved ones have to expire.
    scenarios.wait(48h)
    (lee, di) = (signed_in("admin"), signed_in("di"))
    expect who_signs_in("ann@example.com") == "ann"
    expect lee.send(Server.rounds.latest())?.voters == :anyone
    expect di.send(Server.voting.hand()).suggestions.map(it => it.answer) == [some(:yes), none]
    say(di, "B", :no)
    expect dealt(di) == ["C"]

    put_card(lee, "di", "5555")
    expect who_signs_in("5555") == "di"
    expect lee.send(Server.slips.make("5555")) fails e and e.message.contains("has an email")
  })
}
