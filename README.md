# Tried on Three Rooms

This is a web app for a Cologne carnival society's school for comic speakers. It helps a new speaker find out which of their jokes work, and builds their debut speech from those.

Speakers write their jokes and enter them for tryouts, where a coach scores the room's laughter from 0 (silence) to 5 (a Rakete). A joke is worth the median of its scores, which with an even number of them is halfway between the two in the middle. It's *proven* once three tryouts have heard it, and *promising* if one or two have, with a median of 3 or more.

The app picks the proven jokes that give the most laughter within the speaker's time slot, and writes them out as a script. It also lists the promising ones, which need another airing. A speaker can add a greeting, a farewell and pauses for laughter, and drag the jokes into their own order. They can *mark* a joke "Keep in" or "Leave out", make it a *callback* that's only told after its *set-up*, or choose it as the *closer* that ends the speech. NOTES.md has the rules in full.

## From an empty school to a speech
You need Stet, and Node 22.15 or later. Run this in the project's folder. It starts a school with one head coach, and saves it in data/.

    ADMIN_EMAIL=head@example.com ADMIN_PASSWORD=a-password stet run --watch

When it prints "Open http://127.0.0.1:8081", open that address.

1. **Join as a speaker.** Press "Create an account", enter `ann@example.com`, `Ann` and `a-password`, and press "Join". No mail is sent here, so copy the code from the terminal, where it follows "Your code to join". Enter it, and press "Join" again.
2. **Write a joke.** Under "My jokes", press "New joke". Give it the title `Tram`, the wording `The tram is late.` and a running time of `100` seconds, and press "Add joke". Then sign out.
3. **Score it at a tryout.** Sign in as `head@example.com`, with `a-password`. Under "Tryouts", press "New tryout", and save one in the room `Keller` on 11 November 2026 at 19:11. A coach may add one that's over, as when they copy in scores from paper. Open it, type `Tram` into "Add a joke", and press Enter. Then press "5 Rakete".
4. **Score it at two more.** Do the same for `Saal` on 18 November with "1 Smiles", and for `Zelt` on 25 November with "4 Tusch". Then sign out.
5. **See the speech.** Sign in as `ann@example.com`. Her speech has Tram from 0:00 to 1:40, with 3:20 of her five-minute slot to spare. It's worth 4 laughter points, the median of 5, 1 and 4. "Read the script" writes it out.

Ctrl-C stops the server, and deleting data/ empties the school again.

Anyone who confirms an email address can join as a speaker, unless you turn that off in share/joining.stet. A head coach makes other coaches under "People", and head coaches can demote or disable each other. The server also starts with no settings, but then has no coach.

## What's proved, and what's only tested
The first of these commands checks the proofs, and the second runs the tests, which also need Chromium and Python 3.9 or later.

    stet prove --thorough
    stet test --thorough --scripts

The proofs are about what the server saves, and that its replies agree with that. They trust Stet's store and sign-in, and say nothing of a call that panics or runs out of memory or time. Most of them take the saved data to be sound, which means that each row is filed under its own speaker, and that no score is for words that are yet to be written. The server makes sure of that when a new release starts, and it's proved to stay true with the help of the checks below.

### Proved
**What's in a speech.** A speech fits its slot, with its greeting, pauses and farewell. It has only proven jokes that aren't marked "Leave out", none of them twice, and no callback without its set-up. It has each kept joke that can be taken in its turn. No other speech that keeps those rules gives more laughter, or as much in less time. Its totals are right, and its speaker and the coaches are never refused it. Setting a slot, a greeting or a farewell is refused if the greeting and the farewell wouldn't fit.

**Its order.** A callback only comes after its set-up, and no joke comes after the closer, in both the suggested order and the speaker's own. The speech names the closer that's saved. Choosing a set-up as the closer is refused, and so is naming the closer as a set-up. Choosing a closer, or going back to none, changes neither the speech's jokes, its laughter nor its running time. It changes no joke, score or other setting either, and saving a mark or a set-up changes no joke, score or closer.

In a speaker's own order, no two jokes change places while the saved order, set-ups and closer stay the same. The jokes that they haven't placed follow the others in the order of their ids, and callbacks and the closer then move.

**The lists beside it.** The list of promising jokes has each promising joke once, and no other. The lists of unpicked, unheard and weak jokes are exact too.

**Scores.** A speech, a notebook and a joke's history judge a wording by all of its scores and no others. A score is saved as the coach gave it. It goes to the words that the joke had when the tryout began, or to its first words if it was typed in later, and the tryout's sheet shows those words. No score is given before its tryout begins or is moved to other words, and a scored tryout keeps its date and time.

**Rewording.** A reworded joke has no scores, and any other edit keeps them all. Adding or removing the invisible characters U+00AD, U+200B to U+200F, U+2060 and U+FEFF is never rewording. Adding or rewording a joke is refused if another of that speaker's jokes has those words now. A joke never gains an earlier wording past the limits in NOTES.md, because each rewording is checked.

**Who sees what.** A request can only open saved material through one function, which lets in just its speaker and the coaches. Another's joke is refused just as a missing one is, and a sheet has only jokes that the user may see. Nobody else's material affects a speaker's notebook, speech, first screen or calendar, or the reply when they set a slot, greeting, farewell, mark, set-up or closer.

**Who changes what.** Only its speaker changes a joke, greeting, farewell, mark, set-up, closer or order. Only its speaker or a coach changes a slot, its time for laughter or a place on a line-up. Only a coach plans a tryout, takes a joke off one that has begun, or changes a score, and never their own score. A speaker can still delete a joke, which takes its entries and scores with it.

**Disabled accounts.** Of a disabled account's jokes, a sheet and its search have only those that the tryout has scored, and none can be entered. Disabling or enabling an account changes no joke, entry, score or speech.

### Checked on every change
The server tests these rules whenever anything changes, and saves nothing if one is broken.
- A greeting and a farewell fit their slot, and the closer isn't a set-up, whichever change is made.
- No joke is both a callback and a set-up, and a set-up isn't deleted while it has callbacks.
- No change gives a speaker a new pair of jokes with the same words, or makes a title, text, greeting or farewell blank.
- A room has one tryout a day, and no entry or score is left without its joke and its tryout.

### Only tested
- The whole page is only tested. It works out each joke's start and pause itself, and sorts the running order again on the speaker's own screen.
- It's only tested that what's saved is what was typed, that a fair change is accepted, and that a refusal gives the right reason.
- Who becomes a coach is only tested, and so is the rule that a speaker can't enter a joke once the tryout's day is over.
- What counts as the same words is only tested, apart from the invisible characters. So is turning a tryout's day and time in Cologne into the moment that it begins.
- Which of two equal speeches is picked is only tested. So are the rest of the suggested order, the order of the lists beside it, the marks that are shown and the reason given for a missing joke.
- It's only tested that kept jokes take their turns as they were marked, that an older joke has the lower id, and that no other change alters the saved order, set-ups or closer. The same goes for rewording keeping a mark, a set-up and the closer, and deleting clearing them.
- The coaches' table of the class is only tested, and so are the single scores and the changes that a joke's history shows. It's also only tested that a sheet is up to date and leaves no joke out, as when an account is enabled again.
- It's only tested that the other replies, such as a sheet or a joke's history, give no hint of another's material.
- It's only tested that 300 jokes give a speech within a second, that the coaches' screens load with one notebook of the largest size, and that disabling cures a flooded sheet.

The page's tests read back its figures and lists, and cover stale screens, coaches who act at once, quick taps on a slow network, lost replies and a crash. Other tests follow the example above, compare the running server with a plain model of the school, and compare a speech with every other that the rules allow. They also open each signed-in screen and dialog on a phone that's 360 pixels wide, and open data folders from earlier releases.

## Limits
- The app can't know what was said on stage, or how long it took. A speech only fits its slot by the running times that its speaker typed.
- A speech never has one saved joke twice, but it can have two that say the same. Twins that were saved before the app refused them aren't kept out of it, and nor are nearly equal words, such as "The tram is late." and "The tram is late!"
- Only the invisible characters that are listed above are ignored. Any other, such as an emoji's variation selector, still counts as a change of words.
- A room or a person's name can be only invisible characters, and then shows as nothing.
- A long run of ideographic spaces (U+3000) in a joke can widen a phone's page.
- Nothing checks what the timing of replies and live updates gives away, and a hash of each joke's words isn't private from the server's own code.
- A sheet has to fit in one request's memory, which is 256 MiB, and anyone may join. So about 18 accounts that each enter 300 jokes of the largest size can make the coaches' sheet for that tryout fail with 507. The cure is to disable those accounts under People, which takes their jokes off it at once.

## Reading the code
Start at src/state.stet for the tables, whose rows and rules are in src/state/ by subject, and at src/access.stet for who may see what. share/laughter.stet judges a joke, src/knapsack.stet and src/suggestion.stet pick the speech, and share/telling.stet moves its callbacks and closer. src/on_record.stet and src/speech_rules.stet have the terms that the claims use, and src/secrecy.stet has the proofs that a reply gives nothing away. The screens are in site/src/, and AGENTS.md says where the tests are.

The page uses Stet's look, data tables, sortable list, prose diff, combobox, dialogs, toasts and icons. It leaves out tabs, so that each screen has its own address. A joke's mark and set-up are changed in a dialog, and so is the closer, so that a phone has room for them. The closer is drawn below the sortable list, which can't pin a row. The chart of a speech is drawn by hand, as there's no part for charts.

## Putting it online
Stet's pages are experimental, and `stet doc KNOWN.pages` lists their known bugs.

For a hosting service, run `stet release --verify --target x86_64-linux-gnu` and then `stet deploy docker`, which adds a Dockerfile and out/backup. Ship everything in out/, and give it these settings. `stet doc DEPLOY BACKUPS` has the rest.
- HOST=0.0.0.0 serves other machines, and PORT is 8080 by default. HOSTS lists the names that people call it by, separated by commas, such as notes.example.com or a router's nas.lan or nas.fritz.box. The server refuses any other, apart from an address or a local name such as localhost.
- STET_BEHIND_PROXY=https says that a proxy in front of it handles TLS. With no proxy, as on a local network, set it to `none`. Passwords and cookies then travel unencrypted.
- DATA is the folder that it saves in, which has to be on a disk that lasts. After the first start, set DATA_THERE=1, so that it won't start empty if that disk is missing. Back it up with `out/backup --from FOLDER --to NEW_FOLDER`, and never with cp.
- Back DATA up before a new release too. Once anyone has set a greeting, a farewell, a mark, a set-up, a closer or time for laughter, a release from before that setting refuses to start on it.
- ADMIN_EMAIL and ADMIN_PASSWORD add a head coach. Use an address that's yours, since its mail can reset the password. If no head coach can sign in, a new address adds another.
- SMTP is the mail relay's HOST:PORT, and SMTP_LOGIN is user:password@HOST if it needs a login. MAIL_FROM is the sender's address, and SITE_URL is where a mail's links lead.
