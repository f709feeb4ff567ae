# Spikes Down the Line

A school track team's shoe exchange. Runners list the size that they need, the kinds that they could use and the spikes that they've outgrown. When someone offers a spare pair, the app finds the longest chain in which each runner takes a larger pair that suits them and frees a smaller one. Every runner agrees to their step, with a reminder from a coach if they need one, and a coach hands all the pairs over at once. Only coaches see who has asked for shoes.

NOTES.md has the rules, and what each kind of person may see and do.

## Starting it

    ADMIN_EMAIL=you@example.com ADMIN_PASSWORD=a-long-password stet run --watch

Open http://127.0.0.1:8081 and sign in with those, as the head coach. Anyone can then join, and waits for a coach to let them in as a runner or a supporter. Coaches can also invite people. `stet run` prints the mail, with its codes and links. The server starts with no settings too, but then there's no coach to let anyone in. Head coaches can demote or disable each other.

    stet test               # needs Node 22.15 or later
    stet test --scripts     # also runs the built server, and needs Python 3 and Chromium
    stet prove

## What's proved and what's tested

These are proved for every mutation, including any that's added later.

| What's proved | Where the proof stops |
|-|-|
| A handover gives each of its runners the size that they're asking for, in a kind that suits them, takes only the pair that they listed, and has had everyone's yes. No pair is shelved in nobody's name unless a handover left it over | That each pair in a chain comes from the step before, and is larger than the one that's passed on, is required by the chain's type and checked whenever one is made |
| An open chain still matches its runners' requests, so each takes a pair that suits them, and its spare pair is still on offer. No runner or spare pair is in two open chains | |
| A new chain is the longest that the free runners allow, with each taking a pair that suits them, apart from those that begin with its pair's donor, and a tie goes to the longest wait at the first step that differs. It offers nobody a pair that they've passed on, includes nobody whom a coach has left out of that spare pair's chains, and an older pair chooses before a newer one | Runners who asked in the same millisecond may go in either order, and so may pairs. That nobody is recorded as having passed or been left out when they weren't is only tested. That a no isn't carried over to a pair in another size is checked on every change |
| No pair sits on the shelf while a free runner whom it suits could take it, unless they offered it, or have passed on it or been left out of its chains | |
| No new chain asks a runner to take a spare pair that they offered | A chain that an earlier release began that way stays open. The offer form's forecast is only tested |
| When a coach goes on without a runner, the chain that the same spare pair then starts doesn't have them in it | |
| The change that completes a chain meets all its requests, uses up its spare pair and shelves the last pair, with its kind | That a crash saves all of it or none is only tested |
| Nobody agrees for someone else, no yes is dropped, and only a coach plans or confirms a handover | |
| A handover's time is never cleared once it's set | That the refusal sends no mail is only tested |
| Only a coach records a reminder, and only for an open chain that awaits an answer. The change that does so alters nothing else about that chain, and a new chain has no reminder | |
| Only a chain's own runners, its donor or a coach call it off, and each only for a reason that's theirs to give. If it says that a runner said no, was skipped or left, or that the pair was withdrawn, that has happened. If it says that a request was changed, that no longer matches the runner's step | |
| A chain's steps never change, and one that has ended stays as it is | |
| Only a coach changes a spare pair's kind, and only while it's in no open chain | |
| Nobody backdates a request or a pair, edits anything about a spare pair but its kind, changes the size, the ticks or the pair in another's request, or saves a request under another's id | They go by the server's clock |

The first six rows, and who may call a chain off, are proved by showing that each change keeps them true, beginning from an empty store. A release also tests rows that another release saved, and won't start unless they meet the second row and are under their own ids. It doesn't look in those for an idle pair, so the third and fourth rows take for granted that there's none. If there were one, the next change to a request or a pair would start its chain.

These are proved of particular functions.

| What's proved | Where the proof stops |
|-|-|
| A pair suits a runner just when they've ticked its kind, or all four if it's "Not sure" | |
| A runner who changes only their ticks leaves their chain as it was, if the pair that they'd take still suits them | That nobody is emailed, and the form's warning, are only tested |
| A valid request, change of request, offer, change of a shelved pair's kind, yes, no or handover isn't refused, and is recorded as it was given. Nor is withdrawing one's own request or pair | This is about the State's methods, and calls that don't panic. The exports that call them also refuse a stale screen, and are only tested |
| A handover leaves everyone else's request, and every other spare pair, as it was. Changing a request or a shelved pair's kind doesn't undo a runner's no, or a coach's going on without them | That no other action undoes those, apart from reconsidering or leaving the line, is only tested |
| Remind succeeds just when a coach asks and the chain is open and awaits an answer. It then asks for an email to each runner who hasn't agreed, and to nobody else. It changes no request, spare pair or other chain, and a refused one records nothing and asks for no email | Queueing those emails, holding them and their words are only tested |
| The last check before a reminder goes passes only if that runner's step still awaits their answer | That the sender makes this check, just before the email's last line, is only tested. An answer can still cross with an email that has passed it |
| When Remind was last pressed is left out of a chain that's shown to anyone but a coach, or that has ended | |
| A chain that's shown to anyone but a coach has no other person's name or id, even in why it was called off, and describes only the pairs that they handle | |
| None of the six queries that someone other than a coach may call depends on another person's name, even in a refusal | A new query has to be added to src/privacy.stet. That no id, email address or mutation's reply gives a person away is tested, by playing a scene with two different people and comparing what outsiders are sent. Those scenes have open chains, handovers, and each reason for calling a chain off that names a runner. They don't compare timing or mail |

The proofs take the store's own code on trust, and the role that it gives for a caller. Everything else is only tested: the screens, the totals, the forecasts, the count of who has waited longer, the mail, opening data from before there were kinds or reminders, who may manage accounts, and that someone who is disabled or changes role loses their request or their offers. Generated seasons compare the State, the whole server and its mail with plain models. The hourly limit on mail, which covers reminders, is also tested with crashes and with a relay that fails, and goes by the server's clock. The app can't hide who turns up at a handover, or a name that someone writes in a pair's description or a handover's place.

## Finding your way

- src/matching.stet finds chains, and src/records.stet has the rows that are saved.
- src/state.stet has the tables. Its parts are rules.stet, access.stet, showing.stet, lookups.stet, totals.stet and those in changes/. The tables are private to that module. They aren't `Private` rows, since those leave a row's owner public, and here that's the secret.
- src/promises.stet and src/validity.stet, also parts of it, state what's proved of every change. src/privacy.stet has the proof about names, and src/proofs/ has lemmas. None of them runs.
- src/news.stet sends the mail about chains, including reminders, and src/changes/quiet_hours.stet keeps track of its hourly limit.
- The other files in src/ export what the screens in site/src/ call. share/ is for both sides.
- test/ has the scripts that run the built server. test/data/ has small stores that the last releases without kinds and without reminders saved.

The page uses Stet's look, data tables, dialogs, menus, toasts, avatars, icons and relative times. A size is a plain select and not a combobox, since there are only 31 and a phone's own picker suits them. So is a kind, and a runner's ticks are four checkboxes and not a MultiSelect, so that they're all in view. The history is a list that unfolds and not a data table, since each row opens into a drawing.

## Putting it online
Stet's pages are experimental, and `stet doc KNOWN.pages` lists their known bugs.

For a hosting service, run `stet release --verify --target x86_64-linux-gnu` and then `stet deploy docker`, which adds a Dockerfile and out/backup. Ship everything in out/, and give it these settings. `stet doc DEPLOY BACKUPS` has the rest.
- HOST=0.0.0.0 serves other machines, and PORT is 8080 by default. HOSTS lists the names that people call it by, separated by commas, such as notes.example.com or a router's nas.lan or nas.fritz.box. The server refuses any other, apart from an address or a local name such as localhost.
- STET_BEHIND_PROXY=https says that a proxy in front of it handles TLS. With no proxy, as on a local network, set it to `none`. Passwords and cookies then travel unencrypted.
- DATA is the folder that it saves in, which has to be on a disk that lasts. After the first start, set DATA_THERE=1, so that it won't start empty if that disk is missing. Back it up with `out/backup --from FOLDER --to NEW_FOLDER`, and never with cp.
- ADMIN_EMAIL and ADMIN_PASSWORD add a head coach. Use an address that's yours, since its mail can reset the password. Starting with a new address adds another head coach and keeps the old ones, which is the way back in if none of them can sign in.
- SMTP is the mail relay's HOST:PORT, and SMTP_LOGIN is user:password@HOST if it needs a login. MAIL_FROM is the sender's address, and SITE_URL is where a mail's links lead.
