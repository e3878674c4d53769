# Tried on Three Rooms

A web app for a Cologne carnival society's school for comic speakers. Speakers write their jokes and enter them for tryouts, where a coach scores the room's laughter from 0 (silence) to 5 (a Rakete). Three tryouts prove a joke. The app picks the proven jokes that give the most laughter within the speaker's slot, writes them out as a script, and lists the promising ones that need another airing. A speech has time for a greeting, a farewell and the room's laughter, and its speaker can keep a joke in, leave it out, make it a callback to another or choose it as the closer. NOTES.md has the rules.

    ADMIN_EMAIL=you@example.com ADMIN_PASSWORD=… stet run --watch

Then open http://127.0.0.1:8081 and sign in as that head coach, who makes other coaches under People. Speakers create their own accounts, with a mailed code that `stet run` prints. Head coaches can demote or disable each other. The server also starts with no settings, but then has no coach. `stet run --watch` and the tests need Node 22.15 or later, some tests need Chromium, and the scripts Python 3.9 or later.

    stet prove --thorough
    stet test --thorough --scripts

## What's proved, and what's only tested
The proofs compare what the server sends with the rows that it has saved. They trust Stet's store and sign-in, and say nothing of a call that panics or runs out of memory or time.

| Rule | Proved | Only tested |
|-|-|-|
| A speech fits its slot with its greeting, pauses and farewell, has only proven jokes that aren't left out, and repeats none | For the speech that's sent, against what's saved. Its speaker and the coaches are never refused it. A slot, a greeting or a farewell is only set if the last two fit the first. For any other mutation that's checked on every change, and again whenever a speech is made | That what's saved is what was typed, and that a change that fits is accepted |
| A callback is only told after its set-up | For the speech that's sent, against the saved set-ups, in the suggested order or the speaker's own | The rest of the order, such as that a callback moves to just after its set-up. That no joke is both, and that a set-up isn't deleted while it has callbacks, are also checked on every change |
| No joke comes after the closer | For the speech that's sent, against the saved closer, in the suggested order or the speaker's own. The reply names that closer. A set-up is never saved as the closer, nor the closer named as a set-up, by the mutations for those. For any other that's checked on every change, and again whenever a speech is made | The order of the other jokes, that the closer can't be dragged, that the choice is saved as it was typed, that rewording keeps it and that deleting clears it |
| Choosing a closer changes neither a speech's jokes, its laughter nor its running time | For the speeches that its speaker is sent before and after any choice, or going back to none. Choosing changes no joke or score, and nothing else in the debut. Saving a mark or a set-up keeps the closer | That a fair choice is accepted, and the reasons for a refusal |
| Kept jokes are taken first | The speech has each kept joke that could be taken in its turn, with its set-up. Saving a mark or a set-up changes no joke or score | That the turns go by when the jokes were marked, that rewording keeps a mark and a set-up, the ones that a reply shows, and its reasons for a missing joke |
| A speaker gets no new pair of jokes with the same words | A joke is only added or reworded if its words differ from the present ones of all that speaker's jokes. For any other mutation, the rule is checked on every change | What counts as the same words, that no other words are refused, and the title in the message |
| The speech gives the most laughter | No other speech that keeps the rules about the slot, callbacks and marks beats the one that's sent, or equals it in less time. Its totals are right | The coaches' table of the class, which of two equal speeches is picked, and that a full notebook's loads within a second |
| The promising jokes are listed | The list has each joke that was heard once or twice with a median of 3 or more, once, and no other. The lists of reserves, unheard jokes and weak ones are exact too | Their order |
| A joke is valued at its median, and proven by three tryouts | In a speech, a notebook and a joke's history, it's judged by all of that wording's scores and no others. With an even number, the median is halfway between the two in the middle. A score is saved as the coach gave it | The list of single scores in a joke's history, and that a fair score is accepted |
| Rewording restarts the tryouts | A reworded joke has no scores, and any other edit keeps them all. No mutation can give new words an old wording's number | What counts as new words |
| A score stays with the words that the room heard | Every mutation saves a new score for the wording that the joke had when the tryout began. None scores a tryout before it has begun, moves a score to another wording, backdates a wording or moves a scored tryout. Once a tryout has begun, no rewording changes which words it counts for. A tryout's sheet shows the words that the score goes to | Turning a tryout's day and time in Cologne into a moment, and that the sheet leaves no joke out |
| Once a tryout has begun, only a coach takes a joke off it | For every mutation, though a speaker can still delete the joke | That a speaker can take one off until then, and a coach afterward |
| A disabled account's jokes leave the sheets, and nothing is lost | A sheet and its search have only those that the tryout has scored. No mutation enters one. Disabling or enabling changes no joke, entry, score or slot, and so no speech | That the scored ones are still shown and the others come back, and that a flooded sheet loads again |
| A joke stays small | No mutation adds an earlier wording past the limits in NOTES.md. That's because each rewording is checked | That a rewording within them is accepted, and that the coaches' screens load with one notebook of the largest size |
| Material is visible only to its speaker and the coaches | Exports can open a saved joke, score, entry or debut (a slot, greeting, farewell, marks, set-ups and closer) only through one function, which lets in just its owner and the coaches. What a speaker is sent for a notebook, a speech, the first screen, the calendar, or setting a slot, greeting, farewell, mark, set-up or closer doesn't depend on anyone else's material. Another's joke is refused just as a missing one is, as a set-up or a closer too. A sheet has only jokes that the user may see | That no other reply depends on another's material, or on whether there is any. Nothing checks how long replies take, or when live updates come |
| Only its speaker changes a joke, a greeting, a farewell, a mark, a set-up, a closer or an order. Only a coach plans a tryout or changes a score, and never their own. Only its speaker or a coach changes a slot, its time for laughter or a place on a line-up | For every mutation, though deleting a joke takes its scores with it | That a speaker can't enter a joke once the tryout's day is over |

The proofs about a sheet are of the reply that's sent, for the user and the tryout that it was asked for, and the accounts that the store gave. They compare it with the rows that it was drawn up from. That `database.read` supplies the latest rows is only tested. An index has a hash of each joke's words, which isn't private from the server's own code.

Most of those proofs rest on `State.is_valid`, which says that each row is filed under its own speaker, and that no score is for a wording that's yet to be written. That's checked when a new release starts, and proved to stay true with the help of the checks on each change. The other rules in src/state.stet, such as that a room has one tryout a day, are only checked on every change.

Nothing about the page is proved, including the start and the pause that it works out for each joke. Its tests read back the figures and lists, and cover stale screens, coaches who act at once, quick taps on a slow network, lost replies and a crash. src/main.tests compares the running server with a plain model of the school, and src/suggestion.tests compares a speech with every other that the rules allow. test/old_data.py and test/before_closers.py open data folders from earlier releases.

## Limits
- A speech never has one saved joke twice, but it can have two that say the same. Twins that were saved before the app refused them aren't kept out of it, and nor are nearly equal words, such as "The tram is late." and "The tram is late!"
- A sheet has to fit in one request's memory, which is 256 MiB, and anyone may join. So about 18 accounts that each enter 300 jokes of the largest size can make the coaches' sheet for that tryout fail with 507. The cure is to disable those accounts under People, which takes their jokes off it at once.

## Reading the code
Start at src/state.stet, for the data and its rules, and src/access.stet, for who may see what. share/laughter.stet judges a joke, and src/knapsack.stet and src/suggestion.stet make the speech. src/on_record.stet and src/speech_rules.stet have the terms that the claims use, and src/secrecy.stet the proofs that a reply gives nothing away. The screens are in site/src/.

The page uses Stet's look, data tables, sortable list, prose diff, combobox, dialogs, toasts and icons. It leaves out tabs, so that each screen has its own address. A joke's mark and set-up are changed in a dialog, and so is the closer, so that a phone has room for them. The closer is drawn below the sortable list, which can't pin a row. The chart of a speech is drawn by hand, as there's no part for charts.

## Putting it online
Stet's pages are experimental, and `stet doc KNOWN.pages` lists their known bugs.

For a hosting service, run `stet release --verify --target x86_64-linux-gnu` and then `stet deploy docker`, which adds a Dockerfile and out/backup. Ship everything in out/, and give it these settings. `stet doc DEPLOY BACKUPS` has the rest.
- HOST=0.0.0.0 serves other machines, and PORT is 8080 by default. HOSTS lists the names that people call it by, separated by commas, such as notes.example.com or a router's nas.lan or nas.fritz.box. The server refuses any other, apart from an address or a local name such as localhost.
- STET_BEHIND_PROXY=https says that a proxy in front of it handles TLS. With no proxy, as on a local network, set it to `none`. Passwords and cookies then travel unencrypted.
- DATA is the folder that it saves in, which has to be on a disk that lasts. After the first start, set DATA_THERE=1, so that it won't start empty if that disk is missing. Back it up with `out/backup --from FOLDER --to NEW_FOLDER`, and never with cp.
- Back DATA up before a new release too. Once anyone has set a greeting, a farewell, a mark, a set-up, a closer or time for laughter, a release from before that setting refuses to start on it.
- ADMIN_EMAIL and ADMIN_PASSWORD add a head coach. Use an address that's yours, since its mail can reset the password. If no head coach can sign in, a new address adds another.
- SMTP is the mail relay's HOST:PORT, and SMTP_LOGIN is user:password@HOST if it needs a login. MAIL_FROM is the sender's address, and SITE_URL is where a mail's links lead.
