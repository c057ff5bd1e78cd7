# Notes

## Open questions
None.

## Rules that must always hold

### Accounts
1. Each person may do only what their role allows:
   - A **visitor** can read published results, and nothing else.
   - A **patron** can make suggestions, follow their own, and answer the ones that they're dealt.
   - A **librarian** reviews suggestions, runs rounds, watches how many answers come in, publishes results, and replies to or hides a suggestion in them. They see everyone's email address, make slips, put library cards on patrons' accounts, and can invite or disable patrons. Nobody else sets another person's name. They don't vote or suggest.
   - An **admin** is a librarian who can also give out roles.
2. An account has no email only if it joined by a slip. It never gets one, and is never a librarian or an admin.

### Suggestions
3. Nobody makes, rewords, sends again or withdraws a suggestion in someone else's name.
4. Only a librarian approves a suggestion, declines it or takes it out, and never their own. One is approved or taken out only while its round is open.
5. Once a suggestion is approved, its words never change and it's never deleted. One that's taken out stays out.
6. Until a suggestion is approved, only its author and the librarians can read it. Nobody but the librarians is told who wrote someone else's.

### Dealing and answering
7. A patron is always dealt the least answered suggestions that they haven't seen, only from the open round, and never their own.
8. A hand is the round's size, or all that's left for the patron. They get no more until they've answered it.
9. A patron answers only what they were dealt, only for themselves, and only while its round is open.
10. A patron answers each suggestion once. An answer is never changed or removed.
11. In a card holders' round, only an account with a library card is dealt anything or answers. That outranks rules 7 and 8.

### Answers and scores stay secret
A score is a suggestion's share, its place, and its counts of yes and of no.

12. Nobody is shown another person's answer.
13. While a round is open, nobody is sent a score for any suggestion in it, not even a librarian or an admin. Nothing that anyone else is sent depends on whether a patron said yes or no to one.
14. Librarians see the scores once voting has ended, and everyone else once they're published. A suggestion that has no rank, or was taken out, never shows one.

### Rounds
15. Only a librarian starts, changes or publishes a round, and the next starts only when the last is published.
16. A round's minimum and who may vote in it never change, and a round that has ended never reopens, even if the server's clock is set back.
17. A new round takes in every suggestion that the last couldn't rank, even that librarian's own, and no other. Their answers still count, whoever gave them.

### Results
18. A suggestion is ranked only when it has the round's minimum number of yes or no answers. A higher share of yes always ranks higher, and equal shares tie. Skips never affect a share or a rank.
19. Results are published only after their round has ended. Their ranks and turnout are what the answers add up to, and they never change.
20. Only a librarian replies for the library, and only to a suggestion whose rank is published.
21. Only a librarian hides a suggestion or shows it again, and only one that's in published results, ranked or not.
22. Hiding keeps a suggestion's title, details, topic and library reply from patrons and visitors, in the results of every round that lists it, including those published later. Beyond that and rule 28, it covers nothing, and it changes no answer, place, figure or deal.

### Library cards and slips
23. A library card only ever belongs to one account, even once it's replaced, so it answers each suggestion once at most. Only librarians and its holder are sent its number.
24. Only a librarian makes a slip, or puts a card on an account that exists. No slip is for a replaced card, or opens an account that has an email or is disabled.
25. A slip's code is shown once, and works once, for 7 days, with its own card's number. It ends sooner if a newer slip is made for that card, or the card is replaced or put on any account, and it then stays ended. Every bad code is refused in the same words.
26. No slip shows anyone an answer that was given before it was used. Those answers still count, and the hand says "Answered" in their place.

### Similar suggestions
These are listed under "Already suggested?" as a patron types a new suggestion's title.

27. Only a patron gets the list, with or without a card. It's only advice: looking saves nothing, changes no deal, and never stops them from sending a suggestion.
28. It never lists a suggestion that was taken out, or someone else's that's waiting, declined or hidden. Nor does such a suggestion affect what's listed.
29. A line gives only a title and where it stands, and never a librarian's reason or a count of answers.

### Public computers
30. A session ends 15 minutes after its person's last key or press, whatever anyone else does, or up to 30 seconds sooner. Reading and scrolling don't lengthen it, and nor does anything that a screen does by itself.
31. Once a page knows that its session has ended, for any reason, it signs out in every tab, and loads its address again as a visitor. It then holds nothing that a visitor couldn't read, shown or covered. No key, Back, reload or sign-in brings back its old contents or unsent typing.
32. What's typed into a visitor's form goes when they leave that form, and nothing restores or quotes it. The browser is asked not to remember card numbers, addresses or names. A refusal leaves the typing there to correct.

## Other rules that a user would notice

### Signing in, cards and slips
- A card's number is 4 to 20 of A to Z and 0 to 9. Spaces, hyphens and case are ignored wherever a number or a slip's code is typed, and leading zeros count.
- The sign-in form takes a card number or an email. Wrong passwords by either count towards the same limits, and an unknown or replaced number is refused as a wrong password is.
- A slip for a card with no account lets its holder join, with a name and a password, and signs them in. One for an account with no email sets a new password to sign in with, ends its sessions, and keeps its name. A refused password doesn't use a slip up, and nor does disabling its account for a while.
- A card goes only on a patron who has joined, even one who is disabled, and stays if they become a librarian. It can't be taken off, but it can be replaced, which ends no session. A lost card that turns up can go back on its own account.
- Once a session has ended, a screen that needs an account offers to sign in. It also says "Your session has ended", though it may not if nobody had touched the page since it loaded.

### Suggesting and reviewing
- Suggestions can be made at any time, with or without a card. A patron can have five waiting for review at once.
- A suggestion whose topic is "Something else" has no heading.
- A suggestion that's declined or taken out comes with a reason, which its author reads. The author can reword a declined one and send it again.
- An author sees how many patrons have answered their suggestion, but not how.
- Librarians see the 50 newest of the declined suggestions.
- A patron who becomes a librarian can still withdraw a suggestion that isn't approved. Their answers still count, and their hand waits in case they become a patron again.
- A title, its details, a librarian's reply or reason, and the message with the results each run in the direction of their own first letter, wherever they're typed, shown or printed.

### "Already suggested?"
- It lists up to three suggestions, from any round, whose titles have a word that matches a typed one. Those that match the most typed words come first, and then the most recently sent. One that was declined and sent again counts from then.
- A word is a run of letters and digits in any script, with their accents. Case is ignored, and accents aren't. Words of one or two characters are left out, and so are "the", "and", "for", "with" and "more". Two words match if they're equal or begin with the same four characters, and typed words that match each other count as one.
- A line says where its suggestion stands in the words that its author sees, but one in the open round says just "Being voted on". A rank links to its results.
- While replies take up to 400 ms, the list follows the typing within a second, however fast that is, and doesn't empty while the title still matches. It never goes back to an earlier title's list. It follows changes to the suggestions within about a second.
- The list never takes the focus, and clears when the suggestion is sent. If nothing is similar, or the server can't be reached, there's no list, heading or error.

### Voting
- Opening Vote after signing in deals the first hand unasked. A Vote screen that's already open when a round starts, or a card goes on the account, offers a hand and waits to be asked. A patron who finishes a hand can ask for another, until they've seen everything.
- A skip counts as an answer when dealing. So a suggestion that everyone skips isn't dealt ahead of the others for ever, but it may end its round without a rank.
- Among equally answered suggestions, the one that's in the fewest hands is dealt first, and then the oldest.
- An unanswered hand waits, even after its patron signs out, and by then may no longer be the least answered. In a card holders' round, one from an earlier round isn't shown until its patron has a card.

### Running a round
- A round is for "Library card holders" or "Anyone with an account". Those from before there was a choice are for anyone.
- A round ends by itself at its closing time, which is at most a year away. Until then a librarian can rename it, move that time, or end it early. When it ends by the clock, its scores take up to about two seconds to appear.
- While a round is open, librarians see each suggestion's words, author and skips, how many yes or no answers it has in all, and whether that reaches the minimum. They also see how many have reached it, and the turnout. The list starts with the fewest yes or no answers, and among equals the oldest.
- Wherever a screen counts answers towards the minimum, it says that they're yes or no answers.

### Reading the results
- Tied suggestions share a place, as in 1, 2, 2, 4, and the one with more yes or no answers is listed first.
- A share is shown to the nearest whole percent, but as 0% or 100% only if nobody disagreed. Ranking uses the exact share.
- The results say how many suggestions were taken out of their round.
- A librarian confirms before hiding a suggestion, and is told if it can still be dealt, now or in the next round. Its line then reads "Hidden by a librarian", in the same position. Librarians still read its words and reply there, marked as hidden, but the results that they print leave those out. Its author still reads it among their own suggestions, and is told that it's hidden.
