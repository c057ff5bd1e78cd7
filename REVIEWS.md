# Reviews

## 2027-01-09, at 58c4082
I ran the built server, through its calls and in Chromium. The four bugs are on the page or in matching titles. I found none in dealing, counting, ranking or who may call what.

### What I tried
- A round of 3,000 suggestions, with 40 patrons giving 9,600 answers, eight at a time, and then a kill and a restart. Every place and percent matched my own count, and the slowest call that I timed took 0.25 s.
- Staff and patron calls as a visitor, a patron and an admin. A repeated send, eight sends at once against the limit of five, eight uses of one slip at once, and a closing time that passed while the server was down.
- Titles in several scripts, with invisible characters and at their limit, and nearly 2 MB typed into "Already suggested?".
- On the page: double presses, rewording during a review, another time zone, a phone, reload and Back after signing out, a slow network, a send during an outage, and five screens left for 17 minutes. All five sessions ended, even with the similar list showing.

### Bugs, worst first
**1. A slip shows earlier answers, on a screen that the patron left open.**
- Input: Bo, who has card 2222 and no email, says yes to "Cheaper colour printing" and no to "A second printer", and leaves the Vote screen open. A librarian makes a slip for 2222 and sets a password with it in another browser. Bo's screen changes to "Your session has ended". The librarian signs in on that screen, with 2222 and the new password.
- Right: both cards say only "Answered". Rule 26 is that no slip shows anyone an answer that was given before it was used.
- Seen: the screen comes back with "You said yes" and "You said no", and changes to "Answered" at the server's next reply. That took about 30 ms on loopback. With 500 ms of latency it took half a second, and the stamps were plain in a screenshot.

**2. "Already suggested?" goes blank while a patron types, if a reply takes longer than the gap between keys.**
- Input: "USB sticks for sale", "Cheaper colour printing" and "A second printer" are approved. Every request has 300 ms of latency, as on poor Wi-Fi. Bo types "usb" and sees the first listed. He goes on with " hubs and colour printing at each desk", at five keys a second.
- Right: the list follows the typing within a second, as the ticket and NOTES.md say. With no latency, or 150 ms, it does, and never empties.
- Seen: the list and its heading went after 0.8 s, as if nothing were similar, and stayed away for 6.9 s, until he stopped. With 150 ms of latency and eight keys a second, no list came in six seconds of typing. Enter sends the form, so he may never see one.

**3. The next visitor at a public computer is shown the last one's email address.**
- Input: a visitor presses "Forgot your password?", types their address, presses the form's "Back" without sending, and leaves. The next person presses "Forgot your password?" in that tab.
- Right: an empty field, as the form for joining has. Only librarians are meant to see other people's addresses, and these are shared computers.
- Seen: the first address is in the field, with "What you had typed here has been put back." It's gone once it has been sent, or someone has signed in and out.

**4. Case isn't ignored for the Turkish i.**
- Input: "İnternet hızı" is approved, and a patron types "internet" or "HIZI".
- Right: it's listed. NOTES.md says that words are in any script, and that case is ignored.
- Seen: nothing is listed for either. "İNTERNET" finds it.

### For the owner to decide
README.md or NOTES.md names each of these gaps. I tried them, and each could hurt someone.
- **"Already suggested?" misses the case that its ticket opens with.** Cy sent "Free coffee", and Bo was shown nothing for the same title, both while it waited and once it was declined. So librarians will still decline an idea again and again. This is the first open question in NOTES.md.
- **A hidden screen still holds a slip's code.** A librarian's session ended with a slip open. The screen and the printout were covered, but the code was still in the page's text, and it set a new password on the patron's account. Reading it takes the browser's tools.
- **A screen doesn't hide in an outage.** With the server stopped, a patron's name and hand stayed up.
- **A librarian can vote.** One slip took over an account that has no email, and answered in its name. Made-up card numbers gave as many patrons as I wanted, in a card holders' round.
- **Someone with two cards can vote for their own suggestion.** With a minimum of 1, that gave it 100%.
- **With few voters, answers aren't secret.** A librarian's counts showed which suggestion Bo had skipped, and the results' "1 yes, 0 no" gave away his other answer. The log says who answered what.
- **A hidden suggestion that had no rank is dealt in the next round, with its words.** The librarian is warned, but can't take it out until that round is open.
- **A server clock that jumps past the closing time ends the round for good,** even if it's put right a minute later.
