# Every Suggestion Gets Seen

Patrons of a library's public computers suggest improvements, and judge each other's a few at a time. The least answered are dealt first, so a late idea gets the same hearing as an early one.

A librarian starts a round and approves suggestions for it. Each patron who signs in is dealt a hand, and answers yes, no or skip without seeing any scores. Librarians see none either, until the round ends. One then publishes the ranking for anyone to read or print, and can reply to a suggestion in it or hide its words. Any that had too few yes or no answers go into the next round. NOTES.md has the rules, and what the brief leaves open.

As a patron types a new suggestion's title, up to three similar ones are listed beneath it, with where each stands.

Patrons join by email, or with a slip that a librarian prints for their library card. A card is only ever on one account, and each round is either for card holders or for anyone with an account.

## Starting it
It needs Stet, and Node 22.15 or later.

    ADMIN_EMAIL=you@example.com ADMIN_PASSWORD='a long password' stet run --watch

Open http://127.0.0.1:8081, sign in as that admin, and start a round. On the People screen, make a slip for any card number, and use it in another browser to join as a patron. Or create an account there by email, whose code is printed in the terminal, and put a card on it from People. Nobody is dealt their own suggestions, so it takes two patrons to see a vote. Admins make librarians on the People screen, and can demote or disable each other.

    stet prove --thorough            # proves the claims
    stet test --thorough --scripts   # runs the tests, and uses Chromium for printing, text direction and the built server

## What's proved
The proofs are about what the server saves and sends. What the page does with that is only tested.

**Every change that the server can save** keeps these rules, which are checked again on each one (src/rules.stet):
- A deal never passes over a suggestion that the patron could be dealt for one that has more answers.
- A patron is dealt only from the open round, never their own suggestion, and never the same one twice.
- A hand is the round's size, or all that's left for the patron. They get no more while they hold an unanswered suggestion from that round.
- A patron answers only what they were dealt, once, while its round is open. The answer is saved with that round, and is never changed or removed.
- Only its author words a suggestion, sends it again or deletes it, and nobody does once it's approved. Librarians don't suggest or vote.
- Only a librarian approves, declines or takes out a suggestion, and never their own. One is taken out only while its round is open, and stays out.
- Only a librarian runs a round, publishes it or replies. Its minimum and who may vote in it never change, and it can't be rescheduled once it has ended.
- Once a round's ending is saved, it stays ended, whatever the server's clock says. Ending it early saves that at once.
- A round starts only when the last is published, and takes in every suggestion that the last couldn't rank, and none that it ranked.
- Results are published only after the round has ended, are its standings and turnout at that moment, and never change.
- Only a librarian hides a suggestion or shows it again, and only one that's in published results.
- A library card only ever belongs to one account, even once it's replaced. So it answers each suggestion once at most.
- In a card holders' round, only an account with a card is dealt anything or answers.
- Only a librarian makes a slip, and never for a replaced card or an account that has an email. Only a librarian puts a card on an account, unless that's joining while the card has a slip.
- A slip ends when its card is replaced or put on an account. Using one *seals* every answer that its account has given, for good: those still count, but the server no longer tells even that account what they were.

**Valid requests work.** A patron who may vote in an open round, and asks for a hand, gets the one that they're due. Their answer to a suggestion that they hold in that round is accepted, and saved as they gave it. A round that has ended can be published, and any suggestion in published results can be hidden or shown.

**Slips** (src/slips.stet):
- A slip lets someone join with its card, or set a password, only if their code matches the one saved for that card and hasn't expired. The slip is then gone. Reading what they typed is only tested, and so is that a bad code makes no account at all.
- It sets a password only for the account that has that card now, and only if that account has no email. No other code of this app's sets a password without the old one or a mailed link.

**Ranks come from the answers that patrons gave,** which the claims count one by one (src/answers_given.stet):
- The standings that are published have each suggestion in the round once. It's ranked exactly when its yes and no answers reach that round's minimum.
- Its place is one more than the number of ranked suggestions that have a higher share of yes. So equal shares tie, and skips change no share or place.
- The best are listed first, and among equals the most judged. The turnout counts the answers that were given in the round, and the patrons who gave them.
- The results that a visitor is sent have those places and counts, in that order. A percent is less than one point from the true share.
- The function that works out a percent gives 0 or 100 only if nobody disagreed. That each screen gets its percent from there isn't proved.

**Answers stay secret** (src/secrecy.stet):
- Apart from published results, nothing that a patron or a visitor is sent depends on whether someone else said yes, no or skip. That covers the replies and refusals for hands, dealing, answering, their own suggestions, similar suggestions, their name and the results.
- Nor does any of that depend on the caller's own sealed answers. So the server tells whoever uses a slip which suggestions its account had answered, but not how.
- While a round is open, the librarians' list, its order and the turnout don't depend on whether anyone said yes or no. Nor does the warning before they hide a suggestion that's in it.
- Not even the librarians' standings, or their order, depend on the score of a suggestion that has no rank.
- A hand shows only suggestions that the patron was dealt, and an author's list only their own suggestions.

**Hidden words stay out of the results** (src/results.stet and src/hiding.stet):
- In any round's results, a patron or a visitor gets no title, details, topic or reply on a hidden suggestion's line. Every other line has its own suggestion's words, and so does every line that a librarian gets. A hidden suggestion that's still in voting is dealt with its words.
- Hiding or showing saves nothing but whether that one suggestion is hidden. The claims above about deals, places and figures hold whatever is hidden.

**Similar suggestions** (src/similar.stet):
- Any patron who asks gets a list of at most three, and a librarian is refused. An empty list would meet that, since finding and ordering the similar ones is only tested.
- Each line has the title of a suggestion that wasn't taken out. If that's someone else's, a librarian has approved it, and it isn't hidden.
- A line says that it's being voted on exactly when it's in the open round. Any place that it gives was published for that suggestion in the round that it names, and its percent is less than one point from that share.

### Where the proofs stop
- They take Stet's store and sign-in on trust, including who is calling and in what role.
- The rules are about this build's changes. They say nothing of rows that another build saved.
- They start from what's saved. That a round is saved with the minimum, hand size, closing time and voters that the librarian chose is only tested.
- The secrecy proofs name each of the server's calls, so a new one isn't covered until it's added. They leave out the librarians' other calls, signing in, joining, using a slip and passwords, how long a reply takes, and who has answered what.
- They say nothing of a call that panics.

That only a librarian can set someone else's name, and that an account with no email is never made a librarian or an admin, are checked on every change, and aren't proved. The compiler checks that looking for similar suggestions saves nothing, since that's a query, and that only one function opens a saved answer. The second doesn't stop the state module's other code from working an answer out from an index or by comparing rows, which is left to the tests below.

## What's only tested
- That no call tells anyone else, even a librarian, who said yes and who said no, whether the round is open, ended or published. That's tested by playing a scene twice with only the secret changed, and calling each route that the test can find arguments for (src/access.tests). Those tests find a new export by themselves, but don't guess a secret's words to search for.
- In the same way, that no other call gives away a score in an open round, the score of a suggestion that was taken out, or a hidden suggestion's words. Also that no patron or visitor learns an author's name, or another's unapproved suggestion or card number.
- That the other valid requests work, that dealing breaks ties as NOTES.md says whatever is hidden, and that a hand shows every card that's left to answer.
- The figures and the order in the librarians' list, an author's list, the review queue, the warning that a suggestion can still be dealt, and the results' replies and count of suggestions taken out. Most of this and the line above is tested by comparing random sequences of steps with a plain model (src/routes.tests and src/model.tests).
- Which titles are similar, their order, the rest of where each stands, and that looking changes no deal. Those are compared with the model too. That the list follows the typing while replies take up to 400 ms, that a slow or lost one doesn't hold up sending, and that one left on the screen doesn't keep a session alive (src/similar.tests).
- That a good slip works, lasts 7 days, is ended by a newer one, is refused for a disabled account and ends the account's sessions. That every bad code gets the same words, and that no code is saved or logged.
- Reading a card's number, signing in by it, and the limits on guessing.
- That data from before library cards still opens (src/main.tests).
- That a round's ending is saved when its closing time comes, or when the server next starts.
- That each rule refuses a bad change (src/state.tests).
- That a page which learns that its session has ended is left as a visitor's, on every screen. That a session ends 15 minutes after the last key or press, whatever happens meanwhile (src/sessions.tests).
- That nothing restores or quotes what a visitor typed in a form that they've left (src/visitor_forms.tests).
- Which way each title, detail, reason and reply runs (src/direction.tests). The tests read the direction that Chromium finds, and trust it to order the words.
- Everything else on the page, including what's printed, and what happens with stale screens, races, lost replies and crashes. src/screens.tests presses every link as each kind of person.

## What it doesn't promise
- The app can't tell that a card is real, or that two accounts are one person. Someone with two cards can vote twice, and in a round for anyone, so can someone with two addresses. Answers that are carried over from such a round still count in a card holders' one.
- It trusts librarians not to use a slip themselves. One who does can make up a patron, or take over an account that has no email and answer in its name. They'd see which suggestions are in its hand, so the next point applies.
- Answers aren't anonymous on the disk, and the server's log says who answered which suggestion. A librarian who watches the counts while a patron answers can tell whether they skipped. And once a score of 0% or 100% is shown, anyone who knows that a patron judged that suggestion knows what they said.
- "Already suggested?" can't warn of someone else's suggestion that's waiting, declined or hidden, and it knows no synonyms. Nor does it pair the Turkish İ with i, or I with ı. It reads every title, at each key and each second while a title is in the form. With 5,000 of the longest, that takes about 10 ms.
- Text that begins with a Latin word runs left to right, even if the rest is Hebrew or Arabic.
- Closing the browser doesn't sign anyone out, so public computers should clear their cookies between users.
- A screen in the background, or in an outage, stays up until it hears from the server. Until then, its browser may also keep that account's unsent typing for its next sign-in.
- A visitor's form that's left on the screen keeps what's in it.
- A slip's 7 days go by the server's clock, and so does a round's closing time. A clock that's fast ends the round early, and for good. One that's set back in the moment before the ending is saved keeps it open, so librarians get no scores until it's saved.

## Finding your way
- src/state.stet has the tables, src/rows/ their rows, and src/rules.stet how they may change. src/access.stet and src/ballots.stet say who may see what.
- src/dealing.stet, src/ranking.stet and src/title_words.stet are the algorithms, as plain functions. Most other files in src/ export what a screen calls.
- Library cards are in src/library_cards.stet, src/library_card_rules.stet and src/slips.stet. Stet names each account by an address, so one with no email has a random stand-in at no-email.invalid, which nobody is shown.
- site/src/ is the page, which starts in app.stet. Its session.stet and unsent_typing.stet clear up for the next person. It uses Stet's look, data tables, dialogs, tabs, menus, toasts and icons. It leaves widgets/shortcuts, since an answer is final and a stray key shouldn't give one. It leaves widgets/combobox, since similar suggestions are there to be read, and not picked. The published ranking is a list and not a data table, since it's read in one order and printed.
- After changing a saved type, run `stet accept` and commit saved/.

## Putting it online
Stet's pages are experimental, and `stet doc KNOWN.pages` lists their known bugs.

For a hosting service, run `stet release --verify --target x86_64-linux-gnu` and then `stet deploy docker`, which adds a Dockerfile and out/backup. Ship everything in out/, and give it these settings. `stet doc DEPLOY BACKUPS` has the rest.
- HOST=0.0.0.0 serves other machines, and PORT is 8080 by default. HOSTS lists the names that people call it by, separated by commas, such as notes.example.com or a router's nas.lan or nas.fritz.box. The server refuses any other, apart from an address or a local name such as localhost.
- STET_BEHIND_PROXY=https says that a proxy in front of it handles TLS. With no proxy, as on a local network, set it to `none`. Passwords and cookies then travel unencrypted.
- DATA is the folder that it saves in, which has to be on a disk that lasts. After the first start, set DATA_THERE=1, so that it won't start empty if that disk is missing. Back it up with `out/backup --from FOLDER --to NEW_FOLDER`, and never with cp.
- ADMIN_EMAIL and ADMIN_PASSWORD add an admin. Use an address that's yours, since its mail can reset the password. If no admin can sign in, a new address adds another.
- SMTP is the mail relay's HOST:PORT, and SMTP_LOGIN is user:password@HOST if it needs a login. MAIL_FROM is the sender's address, and SITE_URL is where a mail's links lead.
