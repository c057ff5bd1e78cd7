# Reviews

## 2027-01-09, at 58c4082
I ran the built server, through its calls and in Chromium. The four bugs are on the page or in matching titles. I found none in dealing, counting, ranking or who may call what.

### What I tried
- A round of 3,000 suggestions, with 40 patrons giving 9,600 answers, eight at a time, and then a kill and a restart. Every place and percent matched my own count, and the slowest call that I timed took 0.25 s.
- Staff and patron calls as a visitor, a patron and an admin. A repeated send, eight sends at once against the limit of five, eight uses of one slip at once, and a closing time that passed while the server was down.
- Titles in several scripts, with invisible characters and at their limit, and nearly 2 MB typed into "Already suggested?".
- On the page: double presses, rewording during a review, another time zone, a phone, reload and Back after signing out, a slow network, a send during an outage, and five screens left for 17 minutes. All five sessions ended, even with the similar list showing.

### Bugs, worst first
**1. A slip shows earlier answers, on a screen that the patron left open.**
- Input: Bo, who has card 2222 and no email, says yes to "Cheaper colour printing" and no to "A second printer", and leaves the Vote screen open. A librarian makes a slip for 2222 and sets a password with it in another browser. Bo's screen changes to "Your session has ended". The librarian signs in on that screen, with 2222 and the new password.
- Right: both cards say only "Answered". Rule 26 is that no slip shows anyone an answer that was given before it was used.
- Seen: the screen comes back with "You said yes" and "You said no", and changes to "Answered" at the server's next reply. That took about 30 ms on loopback. With 500 ms of latency it took half a second, and the stamps were plain in a screenshot.

**2. "Already suggested?" goes blank while a patron types, if a reply takes longer than the gap between keys.**
- Input: "USB sticks for sale", "Cheaper colour printing" and "A second printer" are approved. Every request has 300 ms of latency, as on poor Wi-Fi. Bo types "usb" and sees the first listed. He goes on with " hubs and colour printing at each desk", at five keys a second.
- Right: the list follows the typing within a second, as the ticket and NOTES.md say. With no latency, or 150 ms, it does, and never empties.
- Seen: the list and its heading went after 0.8 s, as if nothing were similar, and stayed away for 6.9 s, until he stopped. With 150 ms of latency and eight keys a second, no list came in six seconds of typing. Enter sends the form, so he may never see one.

**3. The next visitor at a public computer is shown the last one's email address.**
- Input: a visitor presses "Forgot your password?", types their address, presses the form's "Back" without sending, and leaves. The next person presses "Forgot your password?" in that tab.
- Right: an empty field, as the form for joining has. Only librarians are meant to see other people's addresses, and these are shared computers.
- Seen: the first address is in the field, with "What you had typed here has been put back." It's gone once it has been sent, or someone has signed in and out.

**4. Case isn't ignored for the Turkish i.**
- Input: "İnternet hızı" is approved, and a patron types "internet" or "HIZI".
- Right: it's listed. NOTES.md says that words are in any script, and that case is ignored.
- Seen: nothing is listed for either. "İNTERNET" finds it.

### For the owner to decide
README.md or NOTES.md names each of these gaps. I tried them, and each could hurt someone.
- **"Already suggested?" misses the case that its ticket opens with.** Cy sent "Free coffee", and Bo was shown nothing for the same title, both while it waited and once it was declined. So librarians will still decline an idea again and again. This is the first open question in NOTES.md.
- **A hidden screen still holds a slip's code.** A librarian's session ended with a slip open. The screen and the printout were covered, but the code was still in the page's text, and it set a new password on the patron's account. Reading it takes the browser's tools.
- **A screen doesn't hide in an outage.** With the server stopped, a patron's name and hand stayed up.
- **A librarian can vote.** One slip took over an account that has no email, and answered in its name. Made-up card numbers gave as many patrons as I wanted, in a card holders' round.
- **Someone with two cards can vote for their own suggestion.** With a minimum of 1, that gave it 100%.
- **With few voters, answers aren't secret.** A librarian's counts showed which suggestion Bo had skipped, and the results' "1 yes, 0 no" gave away his other answer. The log says who answered what.
- **A hidden suggestion that had no rank is dealt in the next round, with its words.** The librarian is warned, but can't take it out until that round is open.
- **A server clock that jumps past the closing time ends the round for good,** even if it's put right a minute later.

## 2027-01-09, a second look, at ef96c13
I ran the built server again, where the review above didn't look. The five bugs are all on the page, and four are about what the next person at a computer finds. I found none in the server.

### What I tried
- Screens left idle for 16 to 26 real minutes: with dialogs open, in the background, in five tabs, on plain http, through restarts, and while other people were busy. Then Escape, Back and someone else's sign-in on those that had hidden themselves.
- Joining, inviting and resetting by email, with odd addresses and ones that were already taken or invited. A mail relay that refused, stalled or was down, with a restart meanwhile. Thirty people joining at once.
- Two admins demoting each other at once, 200 times, and a role that changed under an open screen. An ADMIN_EMAIL that's a patron's, and a data file cut short, which stops the server with a plain message.
- The librarians' tables, sorted and searched, and a round that ended under one. Half-filled forms through reload, Back and a change of round, and closing times when the clocks change.
- Voting and approving by keyboard, quick answers on a slow network, signing out while offline, and titles with markup or in right-to-left scripts.

### Bugs, worst first
**1. Escape shows a slip's code after the librarian's session has ended.**
- Input: a librarian makes a slip for Cy's card 3333, and leaves it open. After 15 minutes the screen changes to "Your session has ended". A passer-by presses Escape twice.
- Right: nothing shows. NOTES.md says that the screen hides itself, and only librarians and its holder may have a card's number (rule 23). The code opens Cy's account.
- Seen: the slip showed through the sign-in form for about a tenth of a second, with the card number, the whole code and Cy's name. All were plain in a recording of the screen. So reading the code doesn't take the browser's tools, as the review above says. "Replace Bo Jones's card" showed his number in the same way. Further presses close the dialog underneath.

**2. A Vote screen that nobody is at can renew its own session.**
- Input: round 1 is published, with three suggestions unranked. Bo signs in, sees "The results of Spring ideas are in", and walks away. Ten minutes later a librarian starts round 2.
- Right: he's signed out 15 minutes after he left, as NOTES.md says. Cy, who left the Suggest screen at the same time, was.
- Seen: Bo's screen dealt itself a hand, and was still signed in after 25 minutes, with Yes and No there for anyone to press. It hid itself in the 26th.

**3. A Hebrew or Arabic suggestion that has a Latin word is shown in the wrong order.**
- Input: Ann sends `עדיף Linux במקום Windows`, which is "Better Linux instead of Windows". It's approved, and dealt to Bo.
- Right: read from the right, the words are in the order that she wrote them. Titles may be in any script, and an answer can't be changed.
- Seen: read from the right, Bo's card has the four words backwards, and says "Windows instead of Linux, better". Arabic titles and details with "HP" or "Linux" in them were jumbled too, on a card and in the results.

**4. A patron's unsent words stay on the Results screen after their session has ended.**
- Input: Bo presses Reword on a waiting suggestion, types "My ex watches my screen" in its details, and reloads. A notice quotes that. He presses Results, and walks away.
- Right: the notice goes when his session ends, as a librarian's does on the Review screen. Only he and the librarians may read a suggestion that isn't approved (rule 4).
- Seen: 17 minutes later the page was a visitor's, with "Take part" in its header, and still said "You had typed: “My ex watches my screen”".

**5. Back gives the next visitor the last one's card number.**
- Input: a visitor tries to sign in as 210012345678, is refused, presses Results, and leaves. Sixteen minutes later, someone presses the browser's Back.
- Right: an empty field, as after a reload. See rule 23, and the test "the next person at a public computer doesn't find a card number that was typed".
- Seen: the sign-in form has 210012345678 in it. The password is empty.

### For the owner to decide
Both follow from what NOTES.md says of sessions, and each shows someone another person's answers.
- **Closing the browser doesn't sign a patron out.** Bo voted and quit Chromium. When it was started again, the site opened signed in as Bo, with "You said yes", "You said no" and his other cards ready to answer. Only the 15 idle minutes end that session.
- **A tab in the background doesn't hide itself.** Bo voted, opened another tab, and left. When his tab was picked 16 minutes later, it showed his name and answers until the server replied. That took 35 ms on loopback, and half a second with 500 ms of latency.
