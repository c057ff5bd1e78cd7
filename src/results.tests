import tasks
import server/scenarios { TestClient, anonymous, kill, start }
import ./account { joined, signed_in }
import ./main { play }
import ./rounds { start_round }
import ./standings { hold_a_vote }

with scenarios

pub fn end_and_publish(librarian: TestClient, number: Int = 1) {
  librarian.send(Server.rounds.end_now(number))
  librarian.send(Server.results.publish(number, ""))
}

test "results are published by a librarian, after the round has ended, and last through a restart" {
  play(() => {
    (_, lee, publishing) =
      (hold_a_vote(), signed_in("admin"), Server.results.publish(1, "Thank you!"))
    expect lee.send(publishing) fails e and e.message.contains("still open")
    lee.send(Server.rounds.end_now(1))
    expect joined("mal").send(publishing) fails e and e.kind is :forbidden
    expect anonymous().send(Server.results.of_round(none)) is none
    expect anonymous().send(Server.results.of_round(1)) fails e and e.kind is :not_found

    lee.send(publishing)
    kill()
    start([])
    results = anonymous().send(Server.results.of_round(none)) else panic("they're published")
    expect results.ranked.map(line => "{line.place} {line.wording.title} {line.percent}")
      == ["1 A quiet row 100", "2 Headphones 67", "3 Longer sessions 25"]
    expect results.unranked.map(line => "{line.wording.title} {line.judged}") == ["A scanner 2"]
  })
}

test "of two librarians who publish or start a round at once, one succeeds" {
  play(() => {
    simulate(only: [], () => {
      lee = signed_in("admin")
      start_round(lee)
      lee.send(Server.rounds.end_now(1))
      replies = tasks.map_index(2, i => lee.post_call(Server.results.publish(1, "From {i}")))
      expect replies.count(reply => reply.contains("already published")) == 1
      refusals = tasks.map_index(2, _ => start_round(lee) fails _)
      expect refusals.count(was_refused => was_refused) == 1
    })
  })
}

test "a screen that's a round behind can't end or publish the next one" {
  play(() => {
    lee = signed_in("admin")
    start_round(lee)
    end_and_publish(lee)
    start_round(lee)
    expect lee.send(Server.rounds.end_now(1)) fails e and e.message.contains("already ended")
    expect lee.send(Server.results.publish(1, "")) fails e
      and e.message.contains("already published")
    expect lee.send(Server.rounds.latest())?.stage == :open
  })
}
