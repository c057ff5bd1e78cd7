# Every Suggestion Gets Seen

Patrons of a library's public computers suggest improvements, and judge each other's a few at a time. The least answered are dealt first, so a late idea gets the same hearing as an early one.

A librarian starts a round and approves suggestions for it. Each patron who signs in is dealt a hand, and answers yes, no or skip without seeing any scores. When the round ends, the librarian publishes the ranking for anyone to read or print, and can reply to each suggestion in it. Any that had too few answers go into the next round. NOTES.md has the rules, and the questions that the brief left open.

## Starting it
It needs Stet, and Node 22.15 or later.

    ADMIN_EMAIL=you@example.com ADMIN_PASSWORD='a long password' stet run --watch

Open http://127.0.0.1:8081, sign in as that admin, and start a round. In another browser, create a patron's account, whose emailed code is printed in the terminal. Nobody is dealt their own suggestions, so it takes two patrons to see a vote. Admins make librarians on the People screen, and can demote or disable each other.

    stet prove --thorough            # proves the claims
    stet test --thorough --scripts   # runs the tests, and opens the built server in Chromium

## What's proved
These hold for every change that the server can save, and are checked again on each one (src/rules.stet):
- A patron is never dealt a suggestion while one that they haven't seen has fewer answers.
- A patron is dealt only from the open round, never their own suggestion, and never the same one twice.
- A patron answers only what they were dealt, once, while its round is open. No answer is changed or removed.
- Only its author words or deletes a suggestion, and nobody does once it's approved. Only a librarian approves or declines one, and never their own.
- Only a librarian runs a round, publishes it or replies. Its minimum never changes, and it can't be rescheduled once it has ended.
- Results are published only after the round has ended, are its standings at that moment, and never change.

These hold for any counts of answers (src/ranking.stet):
- A suggestion is ranked exactly when its yes and no answers reach the minimum.
- One is placed ahead of another exactly when its share of yes is higher, and skips change no share or place.
- A percent is less than one point from the true share, and is 0 or 100 only if nobody disagreed.

The proofs take Stet's store and sign-in on trust. The rules and the code share the few lines that count saved answers and tell whether a round is open, and those are only tested.

## What's only tested
- That no patron or visitor learns an unpublished score, another's answer, an author's name or an unapproved suggestion. Each is tested by playing a scene twice with only the secret changed (src/access.tests). The compiler also checks that only one function opens a saved answer.
- That the server deals and saves what it should, breaks ties as NOTES.md says, and carries suggestions over. Random sequences of steps are compared with a plain model (src/routes.tests).
- Everything on the page, and what happens with stale screens, races, lost replies and crashes.

## What it doesn't promise
- Answers aren't anonymous on the disk. And a librarian who watches a ranked suggestion's counts while a patron answers can tell what they said.
- A round ends by the server's clock. If that's set back before the results are published, voting opens again until it catches up.

## Finding your way
- src/state.stet has the tables, src/rows/ their rows, and src/rules.stet how they may change. src/access.stet and src/ballots.stet say who may see what.
- src/dealing.stet and src/ranking.stet are the two algorithms, as plain functions. Most other files in src/ export what a screen calls.
- site/src/ is the page, which starts in app.stet. It uses Stet's look, data tables, dialogs, tabs, menus, toasts and icons. It leaves widgets/shortcuts, since an answer is final and a stray key shouldn't give one. The published ranking is a list and not a data table, since it's read in one order and printed.
- After changing a saved type, run `stet accept` and commit saved/.

## Putting it online
Stet's pages are experimental, and `stet doc KNOWN.pages` lists their known bugs.

For a hosting service, run `stet release --verify --target x86_64-linux-gnu` and then `stet deploy docker`, which adds a Dockerfile and out/backup. Ship everything in out/, and give it these settings. `stet doc DEPLOY BACKUPS` has the rest.
- HOST=0.0.0.0 serves other machines, and PORT is 8080 by default. HOSTS lists the names that people call it by, separated by commas, such as notes.example.com or a router's nas.lan or nas.fritz.box. The server refuses any other, apart from an address or a local name such as localhost.
- STET_BEHIND_PROXY=https says that a proxy in front of it handles TLS. With no proxy, as on a local network, set it to `none`. Passwords and cookies then travel unencrypted.
- DATA is the folder that it saves in, which has to be on a disk that lasts. After the first start, set DATA_THERE=1, so that it won't start empty if that disk is missing. Back it up with `out/backup --from FOLDER --to NEW_FOLDER`, and never with cp.
- ADMIN_EMAIL and ADMIN_PASSWORD add an admin. Use an address that's yours, since its mail can reset the password. If no admin can sign in, a new address adds another.
- SMTP is the mail relay's HOST:PORT, and SMTP_LOGIN is user:password@HOST if it needs a login. MAIL_FROM is the sender's address, and SITE_URL is where a mail's links lead.
