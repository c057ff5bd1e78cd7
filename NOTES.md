# Notes

## Open questions
The brief leaves these open. Each says what the app does today.

- **Does a skip count as an answer when dealing?** Yes. The brief lists skip among the answers, and deals "the least seen" first. So a suggestion that everyone skips isn't dealt ahead of the others for ever, but it may end its round without a rank.
- **Has a patron seen a suggestion that they were dealt and didn't answer?** Yes. It waits in their hand, even after they sign out, and they get no more until they've answered it. It was among the least answered when it was dealt, and may not be when they come back.
- **What becomes of a suggestion that ends a round short of the minimum?** It goes into the next round with the answers that it has, and its score stays hidden until it's ranked.
- **Who counts as a patron?** Anyone who confirms an email address. Library cards aren't checked, so someone with two addresses can have two accounts, and answer twice. Disabling one doesn't take back its answers.
- **Should librarians see scores while voting is open?** They do. So one who watches the counts while a patron answers can tell what they said. They can also take out the leader, which the results count but don't name, or end the round when the order suits them. One who is made a patron again can vote, knowing the scores. The other choice is to show only the number of answers until the round ends.
- **Can published words be taken down?** No. If a suggestion turns out to name someone, it stays in its round's public results, even if it's taken out of the next. The other choice is to let a librarian hide its words and keep its figures.
- **Should a screen that's left open hide itself without the server?** It doesn't. It hides when the server says that the session has ended, so during an outage the last person's answers or standings stay up. Even then its text is in the page until that's reloaded. The other choice is for the page to sign out by its own timer, which would erase unsent typing.

## Rules that must always hold
Who may see and do what:
- A **visitor** can read published results, and nothing else.
- A **patron** can make suggestions, follow their own, and answer the ones that they're dealt.
- A **librarian** reviews suggestions, runs rounds, watches the standings, publishes results and replies to them. They see everyone's email address, and can invite or disable patrons. Librarians see scores, so they don't vote or suggest.
- An **admin** is a librarian who can also give out roles.

Suggestions:
1. Nobody makes, rewords, sends again or withdraws a suggestion in someone else's name.
2. Only a librarian approves a suggestion, declines it or takes it out, and never their own.
3. Once a suggestion is approved, its words never change and it's never deleted. One that's taken out stays out.
4. Until a suggestion is approved, only its author and the librarians can read it. Nobody but the librarians is told who wrote someone else's.

Dealing and answering:

5. A patron is always dealt the least answered suggestions that they haven't seen.
6. A patron is dealt only suggestions that are in the open round, and never their own. A hand is the round's size, or all that's left for them, and they get no more while they hold an unanswered card.
7. A patron answers only what they were dealt, only for themselves, and only while its round is open.
8. A patron answers each suggestion once. An answer is never changed or removed.
9. No patron or visitor sees a score before it's published, and nobody is shown another person's answer, though a librarian may work one out (above).

Ranking and rounds:

10. A suggestion is ranked only when it has the round's minimum number of yes or no answers.
11. A higher share of yes answers always ranks higher, and equal shares tie. Skips never affect a share or a rank.
12. Only a librarian starts, changes or publishes a round, and the next starts only when the last is published. It takes in every suggestion that the last couldn't rank, even that librarian's own.
13. A round's minimum never changes, and a round that has ended never reopens, even if the server's clock is set back.
14. Results are published only after their round has ended. Their ranks and turnout are what the answers add up to, and they never change.
15. Only a librarian replies for the library, and only to a suggestion whose rank is published.

## Other rules that a user would notice
- A patron can have five suggestions waiting for review at once.
- A patron who becomes a librarian can still withdraw a suggestion that isn't approved. Their answers still count, and their hand waits in case they become a patron again.
- A suggestion that's declined or taken out comes with a reason, which its author reads. The author can reword a declined one and send it again.
- A suggestion can be taken out only while its round is open, and the results say how many were.
- Librarians see a score only once its suggestion is ranked, and the 50 newest of the declined suggestions.
- An author sees how many patrons have answered their suggestion, but not how.
- Suggestions can be made at any time, but are approved only while a round is open.
- Among equally answered suggestions, the one that's in the fewest hands is dealt first, and then the oldest.
- A patron who finishes a hand can ask for another, until they've seen everything.
- A round ends by itself at its closing time, which is at most a year away. Until then a librarian can move that time, or end the round early.
- Tied suggestions share a place, as in 1, 2, 2, 4, and the one with more yes or no answers is listed first.
- A share is shown to the nearest whole percent, but as 0% or 100% only if nobody disagreed. Ranking uses the exact share.
- These are shared computers, so a session ends after 15 idle minutes, and signing out erases unsent typing.
