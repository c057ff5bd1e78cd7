# Notes

## Open questions
None.

## Rules that must always hold
Who may see and do what:
- A **visitor** can read published results, and nothing else.
- A **patron** can make suggestions, follow their own, and answer the ones that they're dealt.
- A **librarian** reviews suggestions, runs rounds, watches how many answers come in, publishes results, and replies to or hides a suggestion in them. They see everyone's email address and card number, make slips, put cards on patrons' accounts, and can invite or disable patrons. They don't vote or suggest.
- An **admin** is a librarian who can also give out roles.

Suggestions:
1. Nobody makes, rewords, sends again or withdraws a suggestion in someone else's name.
2. Only a librarian approves a suggestion, declines it or takes it out, and never their own.
3. Once a suggestion is approved, its words never change and it's never deleted. One that's taken out stays out.
4. Until a suggestion is approved, only its author and the librarians can read it. Nobody but the librarians is told who wrote someone else's.

Dealing and answering:

5. A patron is always dealt the least answered suggestions that they haven't seen.
6. A patron is dealt only suggestions that are in the open round, and never their own. A hand is the round's size, or all that's left for them, and they get no more while they hold an unanswered card.
7. A patron answers only what they were dealt, only for themselves, and only while its round is open.
8. A patron answers each suggestion once. An answer is never changed or removed.
9. Nobody is shown another person's answer.

Scores, which are a suggestion's share, its place, and its counts of yes and of no:

10. While a round is open, nobody is sent a score for any suggestion in it, not even a librarian or an admin. Nothing that anyone else is sent depends on whether a patron said yes or no to one.
11. Librarians see the scores once voting has ended, and everyone else once they're published. A suggestion that has no rank, or was taken out, never shows one.

Ranking and rounds:

12. A suggestion is ranked only when it has the round's minimum number of yes or no answers.
13. A higher share of yes answers always ranks higher, and equal shares tie. Skips never affect a share or a rank.
14. Only a librarian starts, changes or publishes a round, and the next starts only when the last is published. It takes in every suggestion that the last couldn't rank, even that librarian's own.
15. A round's minimum and who may vote in it never change, and a round that has ended never reopens, even if the server's clock is set back.
16. Results are published only after their round has ended. Their ranks and turnout are what the answers add up to, and they never change.
17. Only a librarian replies for the library, and only to a suggestion whose rank is published.

Hiding:

18. Only a librarian hides a suggestion or shows it again, and only one that's in published results, ranked or not.
19. Results never give a patron or a visitor the title, details, topic or library reply of a hidden suggestion. That goes for every round that lists it, including those published later.
20. Hiding or showing a suggestion changes no answer, place, figure or deal.

Library cards and slips:

21. A library card only ever belongs to one account, even once it's replaced, so it answers each suggestion once at most.
22. In a card holders' round, only an account with a library card is dealt anything or answers. That outranks rules 5 and 6.
23. Only a librarian makes a slip, or puts a card on an account that exists. Only librarians and its holder are sent a card's number.
24. A slip's code is shown once, and works once, for 7 days, with its own card's number. Every bad code is refused in the same words.
25. No slip opens an account that has an email or is disabled.
26. No slip shows anyone an answer that was given before it was used. Those answers still count.
27. An account with no email is never a librarian or an admin.

Similar suggestions, which are listed under "Already suggested?" as a patron types a new title:

28. The list is only advice. It never stops a patron from sending a suggestion.
29. Looking saves nothing and changes no deal. A patron is still dealt a suggestion that they've seen listed.
30. Only a patron gets the list, with or without a card. A line gives only a title and where it stands, and never a librarian's reason or a count of answers.
31. It never lists a suggestion that was taken out, or someone else's that's waiting, declined or hidden. Nor does such a suggestion affect what's listed.

Public computers:

32. Once a page knows that its session has ended, for any reason, it holds nothing that a visitor couldn't read, shown or covered. No key, Back, reload or sign-in brings that screen's old contents back.
33. A session ends 15 minutes after its person last did anything, whatever anyone else does. Nothing that a screen does by itself lengthens it.
34. What's typed into a visitor's form goes when they leave that form, and nothing restores or quotes it. A refusal leaves it there to correct.

## Other rules that a user would notice
- A card's number is 4 to 20 of A to Z and 0 to 9. Spaces, hyphens and case are ignored wherever a number or a slip's code is typed, and leading zeros count.
- A slip for a card with no account lets its holder join, with a name, a password and no email, and signs them in. One for an account with no email sets a new password and ends its sessions, and keeps its name. They then sign in with that password.
- A slip ends when a newer one is made for its card, or when that card is replaced or put on any account, even one with no email. A password that's refused leaves it usable. So does disabling its account and enabling it again, within the 7 days.
- After a slip sets a password, the patron's hand says "Answered" in place of each earlier answer.
- A card goes only on a patron who has joined, even one who is disabled. It can be replaced but not taken off, and stays on a patron who becomes a librarian.
- A replaced number doesn't sign in or get a slip. Replacing it ends no session. A lost card that turns up can go back on its own account, and its old slip stays ended.
- The sign-in form takes a card number or an email. Wrong passwords by either count towards the same limits, and an unknown number is refused as a wrong password is.
- Each round is for "Library card holders" or "Anyone with an account", and those from before there was a choice are for anyone. Answers that are carried over count, whoever gave them.
- In a card holders' round, a patron with no card can still suggest. A hand that they hold from an earlier round isn't shown, and waits until they have a card.
- A title, its details, a librarian's reply or reason, and the message with the results each run in the direction of their own first letter, wherever they're typed, shown or printed. The page around them runs left to right, and so do the names of rounds and people.
- A suggestion whose topic is "Something else" has no heading.
- "Already suggested?" lists up to three suggestions, from any round, whose titles have a word that matches a typed one. Those that match the most typed words come first, and then the most recently sent. One that was declined and sent again counts from then.
- A word is a run of letters and digits in any script, with their accents. Case is ignored, and accents aren't. Words of one or two characters are left out, and so are "the", "and", "for", "with" and "more". Two words match if they're equal or begin with the same four characters, and typed words that match each other count as one.
- A line says where its suggestion stands in the words that its author sees, but one in the open round says just "Being voted on". A rank links to its results.
- While replies take up to 400 ms, the list follows the typing within a second, however fast that is, and doesn't empty while the title still matches. It never goes back to an earlier title's list. It follows changes to the suggestions within about a second.
- The list never takes the focus, and clears when the suggestion is sent. If nothing is similar, or the server can't be reached, there's no list, heading or error. In an outage the page still says, after a few seconds, that it couldn't be brought up to date, as every screen does. Rewording has no list.
- A patron can have five suggestions waiting for review at once.
- A patron who becomes a librarian can still withdraw a suggestion that isn't approved. Their answers still count, and their hand waits in case they become a patron again.
- A suggestion that's declined or taken out comes with a reason, which its author reads. The author can reword a declined one and send it again.
- A suggestion can be taken out only while its round is open, and the results say how many were.
- Librarians see the 50 newest of the declined suggestions.
- While a round is open, librarians see each suggestion's words, author and skips, how many yes or no answers it has in all, and whether that reaches the minimum. They also see how many have reached it, and the turnout. The list starts with the fewest yes or no answers, and among equals the oldest.
- When a round ends by the clock, its scores wait until that ending is saved, which takes up to about two seconds. Otherwise a clock that was then set back would reopen a round whose scores had been read.
- Wherever a screen counts answers towards the minimum, it says that they're yes or no answers.
- An author sees how many patrons have answered their suggestion, but not how.
- Suggestions can be made at any time, but are approved only while a round is open.
- A skip counts as an answer when dealing. So a suggestion that everyone skips isn't dealt ahead of the others for ever, but it may end its round without a rank.
- An unanswered hand waits, even after its patron signs out. Its cards were among the least answered when they were dealt, and may not be when the patron comes back.
- Among equally answered suggestions, the one that's in the fewest hands is dealt first, and then the oldest.
- Opening Vote after signing in deals the first hand unasked. A Vote screen that's already open when a round starts, or a card goes on the account, offers a hand and waits to be asked.
- A patron who finishes a hand can ask for another, until they've seen everything.
- A round ends by itself at its closing time, which is at most a year away. Until then a librarian can move that time, or end the round early.
- A suggestion that ends a round short of the minimum is carried into the next with the answers that it has.
- Tied suggestions share a place, as in 1, 2, 2, 4, and the one with more yes or no answers is listed first.
- A share is shown to the nearest whole percent, but as 0% or 100% only if nobody disagreed. Ranking uses the exact share.
- A hidden suggestion's line reads "Hidden by a librarian", and keeps its position, place and figures. Librarians still read its words and reply there, marked as hidden, but the results that they print leave those out. Its author still reads it among their own suggestions, and is told that it's hidden.
- Hiding covers only the suggestion's line in the results and in "Already suggested?". A round's name and message stay as they were published, and the librarians' Round screen still has the words of one that's carried over, on paper too.
- Hiding doesn't take a suggestion out of voting. A librarian confirms it first, and is told if the suggestion can still be dealt, now or in the next round.
- Any key or press counts as doing something, though the server is told at most every 30 seconds, so a session may end that much early. Reading and scrolling don't count.
- Signing out erases unsent typing. Visitors' forms ask the browser not to remember card numbers, addresses or names.
- A page that learns that its session has ended signs out, in every tab, and loads its address again as a visitor. A screen that needs an account then offers to sign in. It also says "Your session has ended", though it may not if nobody had touched the page since it loaded.
- Answers aren't anonymous on the disk, and the log says who answered which suggestion. A librarian who watches the counts can spot a skip.
