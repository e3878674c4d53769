# Reviews

## 2027-01-09, after the closer was added
I read the code, and ran the built server with Chromium as a desktop and as a phone. "Ann's notebook" is the one in TICKET.md: Tram (100 s, median 5), Dom (120 s, 4), Rhine (70 s, 3), Zoch (60 s, 0), Kamelle (10 s, 4.5) and the unheard Nubbel.

These went right: choosing a closer by tap and by typing, odd titles, dragging past the closer, a drag and a reset on a slow network, four choices at once, choosing a joke as it's deleted, a kill and a restart, another speaker's and a visitor's calls, two speakers on one browser, joining at an invited or taken address, rewording and going back, and a speech of 300 jokes (11 ms). I saw no leak, lost joke or score, panic or overrun slot, and no joke after a closer.

### Bugs, worst first
1. **In the speaker's own order, jokes that were picked later land ahead of others, and change places by themselves.**
   - Input A: with Ann's notebook and a slot of 4:00, drag the speech into Dom, Tram, Kamelle, and choose Kamelle as the closer. Set a slot of 6:00, which gives Dom, Tram, Rhine, Kamelle. Mark Zoch "Keep in".
   - Right: Dom, Tram, Rhine, Zoch, Kamelle. TICKET.md says "the others keep their order, and any that are picked later go just before the closer", and NOTES.md says the same.
   - Seen: Dom, Tram, **Zoch, Rhine**, Kamelle. It happens with no closer too, where NOTES.md says that they go at the end: Dom, Tram, Kamelle, Rhine became Dom, Tram, Kamelle, Alt, Rhine once a new joke, Alt, was proven with a median of 2.
   - Input B: afresh, with a slot of 1:50, drag the speech into Tram, Kamelle, and choose Kamelle. Set a slot of 5:00, which gives Tram, Rhine, Dom, Kamelle. Mark Tram "Leave out".
   - Right: Rhine, Dom, Kamelle, since the others keep their order, and she moved neither.
   - Seen: **Dom, Rhine**, Kamelle, on the screen and in the script, with no notice.
2. **On a phone, a set-up with a long title breaks the speech screen's layout.**
   - Input: in Ann's notebook, retitle Rhine "Der Köbes und die Straßenbahn nach Nippes" (41 of the 60 characters allowed), and make it the set-up of Kamelle and Nubbel. Open her speech on a phone that's 360 pixels wide, and then "Choose a closer".
   - Right: the screen and the dialog fit the phone. The ticket asks for the closer "on a phone too", and README.md says that the dialogs are there so that a phone has room.
   - Seen: the badge "Callback to …" runs over the foot of the Mark button and off the screen, and the page becomes 464 pixels wide. The dialog's right edge and the "Tryouts" link are then off the screen until she pans. It overflows at 390 pixels too, and at 360 with a title of 29 characters.
3. **When a closer or a set-up was changed elsewhere, the form names the joke by its internal id.**
   - Input: with Dom as her closer, Ann opens "Change the closer" and enters Rhine. On another device she chooses Kamelle. Back on the first, she presses "Save closer".
   - Right: the notice names Kamelle, since she's asked to choose between "Keep mine" and "Use theirs".
   - Seen: "This changed to “0664a00f16f660521e922973447a5161” while you were editing." The Set-up field does the same. Nothing wrong is saved.

### For the owner to decide
I tried each of these. README.md or NOTES.md names the first five.
- **A speech can tell one joke several times.** "The one about Tram.", "The one about Tram!" and a copy with an invisible soft hyphen were all accepted, and once proven all three were picked. SPEC.md says that a speech never repeats a joke.
- **A running time is taken on trust.** The proven Dom went from 120 seconds to 1 and stayed proven, so a speech that fits on the screen can overrun on stage.
- **A set-up can't be the closer,** even while its only callback is unheard and left out. This is the open question in NOTES.md.
- **A speaker can shake off bad scores** by deleting the joke and adding the same words again. It comes back as unheard, with no history for a coach to see.
- **Strangers can take a tryout's sheet down.** Anyone may join, and 18 accounts with 300 of the largest jokes each made the coach's sheet fail with 507. With 14 it loaded.
- **Two jokes with one title and the same opening look alike in the Closer list.** Two "Köbes" that begin "Kütt ene Kölner in de Weetschaff un säht zom Köbes:" get the same label, and swap places when the first is chosen. Retitling one is the way out.
- **The drag that arrives last wins.** One made on a phone that was briefly offline replaced a newer order from another device. A stale slot or closer would be refused.

## 2027-01-09, a second look, away from the speech screen
I ran the built server with Chromium on what the review above left out: the sheets, the calendar, the notebook, a joke's history, People and the printed script. The code is the same, so that review's bugs are still open. I found two more, both small, and saw no leak, panic or wrong speech.

These went right:
- **Scoring:** double clicks, a line-up that grows under the coach's finger, going back to another tryout's sheet, and a remark that's held up for 45 seconds.
- **Typing:** running times such as "1:30" and "1,5", a two-digit year, markup in a joke, a slot that two people change at once, and leaving a half-written joke or greeting, whose text is offered again.
- **Accounts:** a session that ends over an open dialog, a coach who acts on a head coach's account or invitation, and restarting with ADMIN_EMAIL set to a speaker's or a demoted coach's address.
- **Data:** a journal cut short and a missing data folder both stop the start, and an open script catches up after a restart.
- **Size:** the coaches' screens with 25 speakers of 100 jokes each, the class and a sheet with 12 notebooks of 300 largest jokes with 8 earlier wordings each, and a script of six pages printed from dark mode.
- **Speeches:** 200 random notebooks with marks, callbacks, pauses and a closer matched a search of every choice.

### Bugs, worst first
1. **A search says that no joke matches if its title is followed by a space.**
   - Input: with Ann's notebook, a coach opens a tryout that Tram isn't on, and types "Tram " into "Add a joke". Phone keyboards commonly add that space after a suggested word.
   - Right: it offers "Ann: Tram", as it does for "Tram". This is the coach's only way to score a joke that was performed without being entered.
   - Seen: "No other joke matches." "Ann " and "Ann Tram" find nothing either, though the field says "by its title or its speaker". "Tram " also finds nothing in Ann's Closer and Set-up fields.
2. **On a phone, a title with one very long word runs off the joke's screen.**
   - Input: add a joke titled "Karnevalsgesellschaftsvorstandssitzung" (38 of the 60 characters allowed), and open it on a phone that's 360 pixels wide.
   - Right: the title wraps, as it does in a tryout's list of jokes to enter.
   - Seen: its end is off the screen, and the page becomes 407 pixels wide. A word of 31 characters fitted.

### For the owner to decide
I tried each of these. NOTES.md names the rules behind the first six.
- **A score can go to words that the room never heard.** Ann reworded Nubbel after the tryout's start, as she might while waiting for her turn. The sheet warned of it, but the coach could only give the 5 to the old words, and the new ones stayed unheard.
- **Scores from paper can't reach a joke whose typo was mended first.** Ann typed "The trma is late." and corrected it. A coach then copied in three 5s from earlier tryouts. They proved the typo, and the joke stayed unheard.
- **One tap on "Clear" destroys a remark, even another coach's.** It's beside "Remark", asks nothing and has no undo. Giving the score again doesn't bring the remark back. A scored tryout's wrong date can only be mended by clearing every score in this way.
- **One evening can prove a joke.** Tryouts at "Gürzenich", "Guerzenich" and "Gurzenich", on one day at 19:11, were all accepted and counted as three.
- **A coach can take their own joke off a tryout that's over,** if nobody has scored it yet. So they can drop a flop, which a speaker can't.
- **After an outage, the coach isn't told which scores were lost.** I scored two jokes while offline, and came back after 75 seconds. Neither was saved, and the one notice, "The server can't be reached. Please try again.", named no joke.
- **A coach can't tell namesakes apart.** A stranger joined as "Ann" and wrote a "Tram". The class then had two rows named Ann, and the sheet's search offered "Ann: Tram" twice. Only People shows addresses, and nobody can change a name after joining.
- **Two jokes with one title look alike when they're entered.** Ann's two unheard "Köbes" of 20 seconds had identical rows under "What else will you try?" and in the coach's search. Once the tryout has begun, she can't take the wrong one off.
