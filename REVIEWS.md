# Reviews

## 2027-01-09, after the closer was added
I read the code, and ran the built server with Chromium as a desktop and as a phone. "Ann's notebook" is the one in TICKET.md: Tram (100 s, median 5), Dom (120 s, 4), Rhine (70 s, 3), Zoch (60 s, 0), Kamelle (10 s, 4.5) and the unheard Nubbel.

These went right: choosing a closer by tap and by typing, odd titles, dragging past the closer, a drag and a reset on a slow network, four choices at once, choosing a joke as it's deleted, a kill and a restart, another speaker's and a visitor's calls, two speakers on one browser, joining at an invited or taken address, rewording and going back, and a speech of 300 jokes (11 ms). I saw no leak, lost joke or score, panic or overrun slot, and no joke after a closer.

### Bugs, worst first
1. **In the speaker's own order, jokes that were picked later land ahead of others, and change places by themselves.**
   - Input A: with Ann's notebook and a slot of 4:00, drag the speech into Dom, Tram, Kamelle, and choose Kamelle as the closer. Set a slot of 6:00, which gives Dom, Tram, Rhine, Kamelle. Mark Zoch "Keep in".
   - Right: Dom, Tram, Rhine, Zoch, Kamelle. TICKET.md says "the others keep their order, and any that are picked later go just before the closer", and NOTES.md says the same.
   - Seen: Dom, Tram, **Zoch, Rhine**, Kamelle. It happens with no closer too, where NOTES.md says that they go at the end: Dom, Tram, Kamelle, Rhine became Dom, Tram, Kamelle, Alt, Rhine once a new joke, Alt, was proven with a median of 2.
   - Input B: afresh, with a slot of 1:50, drag the speech into Tram, Kamelle, and choose Kamelle. Set a slot of 5:00, which gives Tram, Rhine, Dom, Kamelle. Mark Tram "Leave out".
   - Right: Rhine, Dom, Kamelle, since the others keep their order, and she moved neither.
   - Seen: **Dom, Rhine**, Kamelle, on the screen and in the script, with no notice.
2. **On a phone, a set-up with a long title breaks the speech screen's layout.**
   - Input: in Ann's notebook, retitle Rhine "Der Köbes und die Straßenbahn nach Nippes" (41 of the 60 characters allowed), and make it the set-up of Kamelle and Nubbel. Open her speech on a phone that's 360 pixels wide, and then "Choose a closer".
   - Right: the screen and the dialog fit the phone. The ticket asks for the closer "on a phone too", and README.md says that the dialogs are there so that a phone has room.
   - Seen: the badge "Callback to …" runs over the foot of the Mark button and off the screen, and the page becomes 464 pixels wide. The dialog's right edge and the "Tryouts" link are then off the screen until she pans. It overflows at 390 pixels too, and at 360 with a title of 29 characters.
3. **When a closer or a set-up was changed elsewhere, the form names the joke by its internal id.**
   - Input: with Dom as her closer, Ann opens "Change the closer" and enters Rhine. On another device she chooses Kamelle. Back on the first, she presses "Save closer".
   - Right: the notice names Kamelle, since she's asked to choose between "Keep mine" and "Use theirs".
   - Seen: "This changed to “0664a00f16f660521e922973447a5161” while you were editing." The Set-up field does the same. Nothing wrong is saved.

### For the owner to decide
I tried each of these. README.md or NOTES.md names the first five.
- **A speech can tell one joke several times.** "The one about Tram.", "The one about Tram!" and a copy with an invisible soft hyphen were all accepted, and once proven all three were picked. SPEC.md says that a speech never repeats a joke.
- **A running time is taken on trust.** The proven Dom went from 120 seconds to 1 and stayed proven, so a speech that fits on the screen can overrun on stage.
- **A set-up can't be the closer,** even while its only callback is unheard and left out. This is the open question in NOTES.md.
- **A speaker can shake off bad scores** by deleting the joke and adding the same words again. It comes back as unheard, with no history for a coach to see.
- **Strangers can take a tryout's sheet down.** Anyone may join, and 18 accounts with 300 of the largest jokes each made the coach's sheet fail with 507. With 14 it loaded.
- **Two jokes with one title and the same opening look alike in the Closer list.** Two "Köbes" that begin "Kütt ene Kölner in de Weetschaff un säht zom Köbes:" get the same label, and swap places when the first is chosen. Retitling one is the way out.
- **The drag that arrives last wins.** One made on a phone that was briefly offline replaced a newer order from another device. A stale slot or closer would be refused.
