# Every Suggestion Gets Seen

This web app lets the people who use a library's public computers suggest improvements, and decide together which ones matter most. Each patron judges a few suggestions at a time. The least answered are dealt first, so a late idea gets the same hearing as an early one.

A librarian starts a round, and approves suggestions for it. Patrons answer yes, no or skip, and nobody sees a score until the round ends. The librarian then publishes the ranking for anyone to read or print, and can reply to a suggestion in it or hide its words. A suggestion that had too few answers goes into the next round.

Patrons join by email, or with a slip that a librarian prints for their library card. As they type a new suggestion, "Already suggested?" lists any that are like it. NOTES.md has all the rules.

## Try it: from an empty server to a ranking
You need Stet, and Node 22.15 or later. Start the server in this folder:

    ADMIN_EMAIL=you@example.com ADMIN_PASSWORD='a long password' stet run --watch

Then open http://127.0.0.1:8081. You'll play the librarian and two patrons, since nobody is dealt their own suggestions. Press **Sign out** at the end of each step.

1. Sign in with that email and password. Name the round "Spring ideas", change **Answers needed to rank** from 10 to 1, and press **Start the round**. Under **People**, press **Make a slip** for the card number 1111, write down its code, and press **Done**. Do the same for 2222.
2. Choose **I have a slip from the desk**, and join as Ann, with 1111, its code and a password of your own. Under **Suggest**, send "A quiet row", and then "Longer sessions".
3. Sign in as the librarian, and approve both under **Review**.
4. Join as Bo, with the slip for 2222. He is dealt both suggestions. Say **Yes** to "A quiet row", and **No** to "Longer sessions".
5. Sign in as the librarian. Press **End voting early**, then **End voting**, and then **Publish the results**.

Anyone can now open **Results**, where "A quiet row" is first with 100%, and "Longer sessions" is second with 0%.

The account that you started with is an admin, who can make others librarians under **People**. If someone joins by email while you're trying it out, their code is printed in the terminal.

## What's proved
Stet's prover checks these for every input. They're about what the server saves and sends, and not about what the page does with that.

- **Dealing is fair.** A patron is dealt the least answered suggestions that they haven't seen, and never their own. They answer only those, once each, while the round is open, and no answer is ever changed. A patron who may vote, and asks for a hand, gets the one that they're due, and their answer is saved as they gave it.
- **The ranking is what the answers add up to.** A suggestion is ranked exactly when its yes and no answers reach the minimum. A higher share of yes ranks higher, equal shares tie, and skips don't count. Published places and counts never change, and visitors are sent those.
- **Answers stay secret.** Apart from published results, nothing that a patron or a visitor is sent depends on whether someone else said yes, no or skip. While a round is open, the librarians' standings don't depend on whether anyone said yes or no, and they never depend on the score of a suggestion that has no rank.
- **Each role changes only what it may.** Only its author words a suggestion, and nobody does once it's approved. Only a librarian reviews one, runs a round, replies or hides. Once a round's ending is saved, it never reopens.
- **A library card only ever belongs to one account,** and only an account with one votes in a card holders' round. A slip works only with its own code, once, before it expires. It never opens an account that has an email, and whoever uses one isn't sent that account's earlier answers.
- **Withheld words stay out.** The results give a patron or a visitor no words or reply for a hidden suggestion. "Already suggested?" never lists one that was taken out, or someone else's that's unapproved or hidden. Finding the similar ones is only tested.

src/rules.stet leads to the rules about what's saved, src/secrecy.stet has the proofs of secrecy, and the other claims are on the functions that they describe. The proofs have these limits:
- They take Stet's store and sign-in on trust, including who is calling and in what role.
- They say nothing of rows that another build saved, or of a call that panics.
- The secrecy proofs name each call, so a new one isn't covered until it's added. They leave out the librarians' other calls, signing in, joining, using a slip and passwords, how long a reply takes, and who has answered what.

Two rules are checked on every change, and aren't proved. Only a librarian sets someone else's name, and an account with no email is never a librarian or an admin.

## What's only tested
- The whole page is only tested. That includes the example above, printing, the direction of text, and what the next person at a public computer finds.
- Tests play a scene twice with only a secret changed, and look for a call that gives it away, such as who said yes or who wrote a suggestion. They try only the calls that they can find arguments for, and don't guess a secret's words (src/access.tests).
- Tests compare random sequences of steps with a plain model. That covers how dealing breaks ties, which titles are similar, and the figures and order in the other lists (src/routes.tests).
- Other tests cover joining, signing in, reading a card's number or a slip's code, and that a good slip works for 7 days. They also check that a round is saved as the librarian chose it and ends on time, that old data opens, and what happens in races, crashes and outages.

To run the proofs, and then the tests, some of which need Chromium:

    stet prove --thorough
    stet test --thorough --scripts

## What it doesn't promise
- The app can't tell that a card is real, or that two accounts are one person. Someone with two cards can vote twice, and in a round for anyone, so can someone with two addresses. Answers that are carried over from such a round still count in a card holders' one.
- It trusts librarians not to use a slip themselves. One who does can make up a patron, or take over an account that has no email and answer in its name. They'd see which suggestions are in its hand, so the next point applies.
- Answers aren't anonymous on the disk, and the server's log says who answered which suggestion. A librarian who watches the counts while a patron answers can tell whether they skipped. And once a score of 0% or 100% is shown, anyone who knows that a patron judged that suggestion knows what they said.
- A hidden suggestion that's still in voting is dealt with its words.
- "Already suggested?" can't warn of someone else's suggestion that's waiting, declined or hidden, and it knows no synonyms. Nor does it pair the Turkish İ with i, or I with ı. It reads every title, at each key and each second while a title is in the form. With 5,000 of the longest, that takes about 10 ms.
- With replies of 600 ms, "Already suggested?" empties until the patron pauses.
- Text that begins with a Latin word runs left to right, even if the rest is Hebrew or Arabic. The page itself, and the names of rounds and people, always run left to right.
- Someone who uses a mailed password link while signed in to that account, in that browser, is signed out and gets the empty form again, with no confirmation. Their new password works.
- Closing the browser doesn't sign anyone out, so public computers should clear their cookies between users.
- A screen in the background, or in an outage, stays up until it hears from the server. Until then, its browser may also keep that account's unsent typing for its next sign-in.
- A visitor's form that's left on the screen keeps what's in it.
- A slip's 7 days go by the server's clock, and so does a round's closing time. A clock that's fast ends the round early, and for good. One that's set back in the moment before the ending is saved keeps it open, so librarians get no scores until it's saved.

## Finding your way
The server is in src/, and the page is in site/src/. AGENTS.md says where things are, and what to keep in mind as you change them.

The page uses Stet's look, data tables, dialogs, tabs, menus, toasts and icons. It leaves widgets/shortcuts, since an answer is final and a stray key shouldn't give one. It leaves widgets/combobox, since similar suggestions are there to be read, and not picked. The published ranking is a list and not a data table, since it's read in one order and printed.

## Putting it online
Stet's pages are experimental, and `stet doc KNOWN.pages` lists their known bugs.

For a hosting service, run `stet release --verify --target x86_64-linux-gnu` and then `stet deploy docker`, which adds a Dockerfile and out/backup. Ship everything in out/, and give it these settings. `stet doc DEPLOY BACKUPS` has the rest.
- HOST=0.0.0.0 serves other machines, and PORT is 8080 by default. HOSTS lists the names that people call it by, separated by commas, such as ideas.example.org or desk.lan. The server refuses any other, apart from an address or a local name such as localhost.
- STET_BEHIND_PROXY=https says that a proxy in front of it handles TLS. With no proxy, as on a local network, set it to `none`. Passwords and cookies then travel unencrypted.
- DATA is the folder that it saves in, which has to be on a disk that lasts. After the first start, set DATA_THERE=1, so that it won't start empty if that disk is missing. Back it up with `out/backup --from FOLDER --to NEW_FOLDER`, and never with cp.
- ADMIN_EMAIL and ADMIN_PASSWORD add an admin. Use an address that's yours, since its mail can reset the password. If no admin can sign in, a new address adds another.
- SMTP is the mail relay's HOST:PORT, and SMTP_LOGIN is user:password@HOST if it needs a login. MAIL_FROM is the sender's address, and SITE_URL is where a mail's links lead.
