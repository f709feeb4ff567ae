# Spikes Down the Line

A school track team's shoe exchange. Runners list the size that they need and the spikes that they've outgrown. When someone offers a spare pair, the app finds the longest chain in which each runner takes a larger pair and frees a smaller one. Every runner agrees to their step, and a coach hands all the pairs over at once. Only coaches see who has asked for shoes.

NOTES.md has the rules, and what each kind of person may see and do.

## Starting it

    ADMIN_EMAIL=you@example.com ADMIN_PASSWORD=a-long-password stet run --watch

Open http://127.0.0.1:8081 and sign in with those, as the head coach. Anyone can then join, and waits for a coach to let them in as a runner or a supporter. Coaches can also invite people. `stet run` prints the mail, with its codes and links. The server starts with no settings too, but then there's no coach to let anyone in. Head coaches can demote or disable each other.

    stet test               # needs Node 22.15 or later
    stet test --scripts     # also runs the built server, and needs Python 3 and Chromium
    stet prove

## What's proved and what's tested

| Rule | How it's held |
|-|-|
| A pair starts the longest chain, and a tie goes to the longest wait at the first step that differs | Proved for the search, among the runners it's given and the pairs that they haven't said no to. Giving it just the free runners, oldest pair first, after every change that frees any, is only tested, against a plain model of whole seasons |
| Nobody gives up a pair without receiving one in the size that they asked for | Proved of the steps that the search returns. A saved chain's type requires it too, and every change checks that an open chain's steps still match its runners' requests |
| A chain completes only if all its runners have agreed | Required by the chain's type, which is checked whenever one is made or changed |
| Nobody agrees for someone else, and only a coach confirms a handover | Proved for every mutation |
| The change that completes a chain meets all its requests, uses up its spare pair and shelves the last pair | Proved for every mutation. That a crash saves all of it or none is tested |
| A chain's steps never change, and one that has ended stays as it is | Proved for every mutation |
| Nobody backdates their wait, or changes the size or the pair in another's request | Proved for every mutation |
| No runner or spare pair is in two open chains | Checked on every change, by the store's unique indexes |
| Only coaches learn who is in line | Proved that a chain's steps and donor, as shown to anyone else, name nobody but them. That no other reply gives it away is tested, by playing a scene with two different runners and comparing what outsiders are sent |

The proofs say what can't be saved, and take the store's own code on trust. That each allowed action goes through is only tested, as are the screens, the totals, the mail and who may manage accounts. The app can't hide who turns up at a handover, or a name that someone writes in a pair's description.

## Finding your way

- src/matching.stet finds chains, and src/records.stet has the rows that are saved.
- src/state.stet has the tables. Its parts are rules.stet, access.stet, showing.stet, lookups.stet, totals.stet and those in changes/. The tables are private to that module. They aren't `Private` rows, since those leave a row's owner public, and here that's the secret.
- The other files in src/ export what the screens in site/src/ call. share/ is for both sides.

The page uses Stet's look, data tables, dialogs, menus, toasts, avatars, icons and relative times. A size is a plain select and not a combobox, since there are only 31 and a phone's own picker suits them. The history is a list that unfolds and not a data table, since each row opens into a drawing.

## Putting it online
Stet's pages are experimental, and `stet doc KNOWN.pages` lists their known bugs.

For a hosting service, run `stet release --verify --target x86_64-linux-gnu` and then `stet deploy docker`, which adds a Dockerfile and out/backup. Ship everything in out/, and give it these settings. `stet doc DEPLOY BACKUPS` has the rest.
- HOST=0.0.0.0 serves other machines, and PORT is 8080 by default. HOSTS lists the names that people call it by, separated by commas, such as notes.example.com or a router's nas.lan or nas.fritz.box. The server refuses any other, apart from an address or a local name such as localhost.
- STET_BEHIND_PROXY=https says that a proxy in front of it handles TLS. With no proxy, as on a local network, set it to `none`. Passwords and cookies then travel unencrypted.
- DATA is the folder that it saves in, which has to be on a disk that lasts. After the first start, set DATA_THERE=1, so that it won't start empty if that disk is missing. Back it up with `out/backup --from FOLDER --to NEW_FOLDER`, and never with cp.
- ADMIN_EMAIL and ADMIN_PASSWORD add a head coach. Use an address that's yours, since its mail can reset the password. If no head coach can sign in, a new address adds another.
- SMTP is the mail relay's HOST:PORT, and SMTP_LOGIN is user:password@HOST if it needs a login. MAIL_FROM is the sender's address, and SITE_URL is where a mail's links lead.
