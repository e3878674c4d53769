# Tried on Three Rooms

A web app for a Cologne carnival society's school for comic speakers. Speakers write their jokes and enter them for tryouts, where a coach scores the room's laughter from 0 (silence) to 5 (a Rakete). Three tryouts prove a joke. The app picks the proven jokes that give the most laughter within the speaker's slot, writes them out as a script, and lists the promising ones that need another airing. NOTES.md has the rules and the open questions.

    ADMIN_EMAIL=you@example.com ADMIN_PASSWORD=… stet run --watch

Then open http://127.0.0.1:8081 and sign in as that head coach, who makes other coaches under People. Speakers create their own accounts, with a mailed code that `stet run` prints. Head coaches can demote or disable each other. The server also starts with no settings, but then has no coach. `stet run --watch` and the tests need Node 22.15 or later, and one test needs Chromium.

    stet prove --thorough
    stet test --thorough --scripts

## What's proved, and what's only tested
| Rule | Proved | Only tested |
|-|-|-|
| A speech fits its slot, and has only proven jokes | For the speech and the slot that the server sends | That the slot is the one that was saved |
| No joke is repeated | Picking takes no joke twice from a speaker's list, and ordering only rearranges what was picked | Reading that list from the store |
| The speech gives the most laughter | No choice that fits beats the search's, or equals it in less time | That the search is given each joke's median |
| A joke is valued at its median, and proven by three tryouts | At most half of the scores are above the median and half below, and a joke is proven exactly when it has three or more | Finding its scores, and taking the midpoint of an even number |
| Rewording restarts the tryouts | No mutation can give new words the old wording's number, and only scores with the number asked for are read | What counts as new words, which wording a tryout heard, and that screens ask for the present one |
| Material is visible only to its speaker and the coaches | Queries and mutations can open a saved joke, score, entry or slot only through one function, which lets in only its owner or a coach | That no reply to another speaker depends on what's in them |
| Only its speaker changes a joke. Only a coach plans a tryout or changes a score, and never their own | For every mutation, though deleting a joke takes its scores with it | |

The other rules in src/state.stet, such as that no tryout is scored before its day, are checked on every change. Nothing about the page is proved. Its tests read back the figures and lists, and cover stale screens, coaches who act at once, lost replies and a crash.

## Reading the code
Start at src/state.stet, for the data and its rules, and src/access.stet, for who may see what. share/laughter.stet judges a joke, and src/knapsack.stet and src/suggestion.stet make the speech. The screens are in site/src/.

The page uses Stet's look, data tables, sortable list, prose diff, combobox, dialogs, toasts and icons. It leaves out tabs, so that each screen has its own address. The chart of a speech is drawn by hand, as there's no part for charts.

## Putting it online
Stet's pages are experimental, and `stet doc KNOWN.pages` lists their known bugs.

For a hosting service, run `stet release --verify --target x86_64-linux-gnu` and then `stet deploy docker`, which adds a Dockerfile and out/backup. Ship everything in out/, and give it these settings. `stet doc DEPLOY BACKUPS` has the rest.
- HOST=0.0.0.0 serves other machines, and PORT is 8080 by default. HOSTS lists the names that people call it by, separated by commas, such as notes.example.com or a router's nas.lan or nas.fritz.box. The server refuses any other, apart from an address or a local name such as localhost.
- STET_BEHIND_PROXY=https says that a proxy in front of it handles TLS. With no proxy, as on a local network, set it to `none`. Passwords and cookies then travel unencrypted.
- DATA is the folder that it saves in, which has to be on a disk that lasts. After the first start, set DATA_THERE=1, so that it won't start empty if that disk is missing. Back it up with `out/backup --from FOLDER --to NEW_FOLDER`, and never with cp.
- ADMIN_EMAIL and ADMIN_PASSWORD add a head coach. Use an address that's yours, since its mail can reset the password. If no head coach can sign in, a new address adds another.
- SMTP is the mail relay's HOST:PORT, and SMTP_LOGIN is user:password@HOST if it needs a login. MAIL_FROM is the sender's address, and SITE_URL is where a mail's links lead.
