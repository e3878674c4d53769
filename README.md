# Tried on Three Rooms

A web app for a Cologne carnival society's school for comic speakers. Speakers write their jokes and enter them for tryouts, where a coach scores the room's laughter from 0 (silence) to 5 (a Rakete). Three tryouts prove a joke. The app picks the proven jokes that give the most laughter within the speaker's slot, writes them out as a script, and lists the promising ones that need another airing. A speech has time for a greeting, a farewell and the room's laughter, and its speaker can keep a joke in, leave it out, make it a callback to another or choose it as the closer. NOTES.md has the rules.

    ADMIN_EMAIL=you@example.com ADMIN_PASSWORD=… stet run --watch

Then open http://127.0.0.1:8081 and sign in as that head coach, who makes other coaches under People. Speakers create their own accounts, with a mailed code that `stet run` prints. Head coaches can demote or disable each other. The server also starts with no settings, but then has no coach. `stet run --watch` and the tests need Node 22.15 or later, some tests need Chromium, and the scripts Python 3.9 or later.

    stet prove --thorough
    stet test --thorough --scripts

## What's proved, and what's only tested
The proofs are about the server: what it saves, and that its replies agree with that. They trust Stet's store and sign-in, and say nothing of a call that panics or runs out of memory or time.

These are only tested, whichever rule they touch:
- The page. It works out each joke's start and pause itself, and sorts the running order again on the speaker's own screen.
- That what's saved is what was typed, that a fair change is accepted, and the reason that a refusal gives.
- Who becomes a coach, including that only a head coach gives out roles.
- What counts as the same words, and so as rewording, apart from the rule about invisible characters.
- Turning a tryout's day and time in Cologne into the moment that it begins.

"Checked" below means that the server tests the rule on every change, and saves nothing if it's broken.

| Rule | Proved | Not proved |
|-|-|-|
| A speech fits its slot | It fits with its greeting, pauses and farewell. It has only proven jokes that aren't marked "Leave out", and none twice. Its speaker and the coaches are never refused it. Setting a slot, a greeting or a farewell is refused if the greeting and the farewell wouldn't fit | It goes by the running times that the speaker typed, which nobody checks. That no other change makes the greeting and the farewell too long is checked |
| A speech gives the most laughter | No speech that keeps the rules about the slot, callbacks and marks gives more, or as much in less time. Its totals are right | Which of two equal speeches is picked, the coaches' table of the class, and that 300 jokes give a speech within a second are only tested |
| Kept jokes are taken first | The speech has each kept joke that can be taken in its turn, with its set-up. Saving a mark or a set-up changes no joke, score or closer | That the turns go by when the jokes were marked, that rewording keeps a mark and a set-up, the marks that are shown, and the reason given for a missing joke are only tested |
| A callback is only told after its set-up | In the suggested order, and in the speaker's own | The rest of the suggested order is only tested. That no joke is both, and that a set-up isn't deleted while it has callbacks, are checked |
| A speaker's own order doesn't reshuffle itself | While the saved order, set-ups and closer are the same, no two jokes change places, whatever the slot, marks, scores, words and other jokes. The jokes that they haven't placed follow the others, in the order of their ids, and callbacks and the closer then move | That an older joke has the lower id, and that no other change alters the saved order, set-ups or closer of the jokes that remain, are only tested |
| No joke comes after the closer | In either order, and the speech names the closer that's saved. Choosing a set-up as the closer is refused, and so is naming the closer as a set-up | The suggested order of the other jokes, that rewording keeps the closer and that deleting clears it are only tested. That no other change makes the closer a set-up is checked |
| Choosing a closer changes neither a speech's jokes, its laughter nor its running time | For any choice, and for going back to none. It changes no joke, score or other setting either | |
| The promising jokes are listed | The list has each joke that was heard once or twice with a median of 3 or more, once, and no other. The lists of unpicked, unheard and weak jokes are exact too | Their order is only tested |
| A joke is valued at its median, and proven by three tryouts | A speech, a notebook and a joke's history judge a wording by all of its scores and no others. With an even number, the median is halfway between the two in the middle. A score is saved as the coach gave it | The list of single scores in a joke's history is only tested |
| Rewording restarts the tryouts | A reworded joke has no scores, and any other edit keeps them all | |
| Invisible characters are ignored | Two texts that differ only by U+00AD, U+200B to U+200F, U+2060 or U+FEFF are the same words. So such an edit keeps a joke's scores, and a new twin that differs only by them is refused | That no title, text, greeting or farewell becomes blank is checked. That a joke's history doesn't mark them as a change is only tested |
| A score stays with the words that the room heard | A score goes to the words that the joke had when the tryout began, or to its first words if it was typed in later. The tryout's sheet shows those words. No score is given before the tryout begins or moved to other words, and a scored tryout keeps its date and time | The app can't know what was said on stage. That a sheet leaves no joke out and is up to date is only tested |
| A speaker gets no new pair of jokes with the same words | Adding or rewording a joke is refused if another of that speaker's jokes has those words now | For any other change the rule is checked. See Limits for the pairs that get through |
| Material is visible only to its speaker and the coaches | Requests can open saved material only through one function, which lets in just its speaker and the coaches. Another's joke is refused just as a missing one is, and a sheet has only jokes that the user may see. Nobody else's material affects a speaker's notebook, speech, first screen or calendar, or the reply to setting a slot, greeting, farewell, mark, set-up or closer | That other replies, such as a sheet or a joke's history, give no hint of another's material is only tested. Nothing checks what the timing of replies and live updates gives away. A hash of each joke's words isn't private from the server's own code |
| Only the right person makes a change | Only its speaker changes a joke, greeting, farewell, mark, set-up, closer or order. Only its speaker or a coach changes a slot, its time for laughter or a place on a line-up. Only a coach plans a tryout or changes a score, and never their own score. Deleting a joke does take its scores with it | That a speaker can't enter a joke once the tryout's day is over is only tested |
| Once a tryout has begun, only a coach takes a joke off it | For every change, though a speaker can still delete the joke | |
| A disabled account's jokes leave the sheets, and nothing is lost | A sheet and its search have only those that the tryout has scored, and none can be entered. Disabling or enabling changes no joke, entry, score or speech | That the scored ones are still shown, that the others come back on enabling, and that disabling cures a flooded sheet are only tested |
| A joke stays small | It never gains an earlier wording past the limits in NOTES.md, because each rewording is checked | That the coaches' screens load with one notebook of the largest size is only tested |

Most of these proofs take the saved data to be sound: each row is filed under its own speaker, and no score is for words that are yet to be written (`State.is_valid`). The server makes sure of that when a new release starts, and it's proved to stay true with the help of the checks on each change. The other rules in src/state.stet, such as that a room has one tryout a day, are only checked.

The page's tests read back its figures and lists, and cover stale screens, coaches who act at once, quick taps on a slow network, lost replies and a crash. src/main.tests compares the running server with a plain model of the school, and src/suggestion.tests compares a speech with every other that the rules allow. src/phone.tests opens the signed-in screens and their dialogs at 360 pixels, with the longest titles, names and rooms. test/before_greetings.py, test/before_closers.py and test/before_invisibles.py open data folders from earlier releases.

## Limits
- A speech never has one saved joke twice, but it can have two that say the same. Twins that were saved before the app refused them aren't kept out of it, and nor are nearly equal words, such as "The tram is late." and "The tram is late!"
- Only the invisible characters in the table above are ignored. Any other, such as an emoji's variation selector, still counts as a change of words.
- A sheet has to fit in one request's memory, which is 256 MiB, and anyone may join. So about 18 accounts that each enter 300 jokes of the largest size can make the coaches' sheet for that tryout fail with 507. The cure is to disable those accounts under People, which takes their jokes off it at once.

## Reading the code
Start at src/state.stet, for the data and its rules, and src/access.stet, for who may see what. share/laughter.stet judges a joke, and src/knapsack.stet and src/suggestion.stet make the speech. src/on_record.stet and src/speech_rules.stet have the terms that the claims use, and src/secrecy.stet the proofs that a reply gives nothing away. The screens are in site/src/.

The page uses Stet's look, data tables, sortable list, prose diff, combobox, dialogs, toasts and icons. It leaves out tabs, so that each screen has its own address. A joke's mark and set-up are changed in a dialog, and so is the closer, so that a phone has room for them. The closer is drawn below the sortable list, which can't pin a row. The chart of a speech is drawn by hand, as there's no part for charts.

## Putting it online
Stet's pages are experimental, and `stet doc KNOWN.pages` lists their known bugs.

For a hosting service, run `stet release --verify --target x86_64-linux-gnu` and then `stet deploy docker`, which adds a Dockerfile and out/backup. Ship everything in out/, and give it these settings. `stet doc DEPLOY BACKUPS` has the rest.
- HOST=0.0.0.0 serves other machines, and PORT is 8080 by default. HOSTS lists the names that people call it by, separated by commas, such as notes.example.com or a router's nas.lan or nas.fritz.box. The server refuses any other, apart from an address or a local name such as localhost.
- STET_BEHIND_PROXY=https says that a proxy in front of it handles TLS. With no proxy, as on a local network, set it to `none`. Passwords and cookies then travel unencrypted.
- DATA is the folder that it saves in, which has to be on a disk that lasts. After the first start, set DATA_THERE=1, so that it won't start empty if that disk is missing. Back it up with `out/backup --from FOLDER --to NEW_FOLDER`, and never with cp.
- Back DATA up before a new release too. Once anyone has set a greeting, a farewell, a mark, a set-up, a closer or time for laughter, a release from before that setting refuses to start on it.
- ADMIN_EMAIL and ADMIN_PASSWORD add a head coach. Use an address that's yours, since its mail can reset the password. If no head coach can sign in, a new address adds another.
- SMTP is the mail relay's HOST:PORT, and SMTP_LOGIN is user:password@HOST if it needs a login. MAIL_FROM is the sender's address, and SITE_URL is where a mail's links lead.
