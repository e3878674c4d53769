# Notes

## Open questions
None.

## Rules that always hold
Who may see and do what:
1. A speaker's material is visible only to that speaker and the coaches. That covers their jokes, scores, remarks, line-ups and speech, with everything that shapes it. Everyone who is signed in sees the date and room of each tryout, and a visitor sees nothing.
2. Only its speaker can write, change or delete a joke, a greeting or a farewell, mark a joke, name its set-up, choose the closer or order the speech. A coach can also set a speaker's slot and time for laughter, and change their part of a line-up.
3. Only a coach plans a tryout, and gives or changes a score, though never for a joke of their own. Coaches also invite and disable speakers, but only a head coach gives out roles.
4. Once a tryout has begun, a speaker can't take a joke off it, short of deleting the joke.
5. Disabling an account and enabling it again loses nothing, and changes no score or speech.

Jokes and scores:

6. A joke has at most one score from each tryout, and none before that tryout has begun.
7. A joke is proven once its present wording has been scored at three tryouts, and is valued at the median of that wording's scores.
8. Rewording a joke restarts its tryouts, and a score stays with the words that the room heard.
9. Two texts are the same words if they differ only in the spacing between words, in how an accent is encoded, or by invisible characters (U+00AD, U+200B to U+200F, U+2060 and U+FEFF). A joke is reworded exactly when it gets other words, and no change gives a speaker a new pair of jokes with the same words.

The speech:

10. The suggested speech has only proven jokes that aren't left out, and never repeats one. With its greeting, pauses and farewell, it never exceeds its slot, so the greeting and the farewell alone never do.
11. It has each kept joke that can be taken in its turn, and no other speech that keeps these rules gives more laughter.
12. A callback's set-up is another of its speaker's jokes, and no joke is both. A speech never has a callback without its set-up earlier in it.
13. A closer is one of its speaker's own jokes, and is never a set-up, even while its callbacks aren't picked. If it's in the speech, no joke comes after it. Choosing it changes neither the speech's jokes, its laughter nor its running time.
14. In a speaker's own order, two jokes never change places unless the speaker drags, resets the order, or changes a set-up or the closer.
15. The list of jokes that need another airing has every promising joke, and no other.

## Other rules that a user would notice
Jokes:
- A joke runs for 1 to 600 seconds. Its title has up to 60 characters, and its text up to 3,000. A speaker can keep 300 jokes.
- A joke keeps up to 100 earlier wordings, of up to 100,000 bytes in all. After that, new words have to be added as a new joke.
- Mending a typo is rewording, and so is going back to an earlier wording, or running two words together with an invisible character. If a speaker's words are refused because another of their jokes has them, the message names it.
- Invisible characters are saved as they're typed, but "What changed next" leaves them out. The joke's form lists them.
- A title, text, greeting or farewell of nothing but invisible characters and spaces is refused as an empty one is. One that's already saved doesn't stop an edit that leaves it alone.
- Deleting a joke takes its scores, its mark and its link to a set-up with it, and clears it as the closer. A set-up can't be deleted while it has callbacks, and the message names one.

Tryouts:
- A room has at most one tryout a day, however its name is spaced or capitalized. Days go by the clock in Cologne.
- Any three tryouts prove a joke, even in one room on three days. Two that start at the same time both count, since a speaker goes from hall to hall in one evening.
- A speaker can enter a joke until the tryout's day ends, and once it has begun, their sheet says to ask a coach about taking one off. A coach may take off their own joke, like anyone else's.
- A scored joke can't be taken off that line-up, and a tryout with scores can't be moved or called off.
- A tryout counts for the wording that a joke had when it started, even if the coach scores it later, or the speaker rewords it before their turn. The sheet then shows the old words, with a warning. For a joke that was typed in after that, it counts for the first wording.
- A disabled account's jokes are left off each sheet and its search, and can't be entered, but a sheet still shows those that it has scored. Clearing such a score hides that joke too.

Scores:
- Any coach can correct or clear a score, at any time. Its remark has up to 300 characters, and clearing the score removes that too. A joke's history names the coach who scored last, but not who wrote the remark.
- A coach's taps on one pad are saved in their order, so the last stands, and their own remark doesn't stop one. Anyone else's change to that score or remark does. If a tap isn't saved, the coach is told, and the taps that were waiting behind it are dropped.

What's picked:
- A speech's laughter is the sum of its jokes' medians, so a long joke isn't worth more than a short one that scores the same.
- Of two speeches with the same laughter, the shorter is suggested, pauses included. So a proven joke with a median of 0 is only in one if it's kept in, or for its callback's sake.
- A slot is five minutes until it's set, and lasts up to 30 minutes. The time for laughter is set with it, at 0 to 5 seconds per point, and starts at 0. Every joke in a speech, the last too, is followed by a pause of its median times that, rounded up to a whole second.
- A greeting and a farewell each have words and a running time, with a joke's limits. They need no tryouts, earn no points, get no pause, and always open and close the speech, even if no joke is picked.
- Kept jokes are taken first, in the order in which they were marked, each with any set-up that it needs. One is skipped if it or its set-up is unproven or left out, or if they don't fit beside the greeting, the farewell and those already taken. It only loses its turn if its mark is changed or removed.
- Any joke can be marked, made a callback or chosen as the closer, even one that isn't proven. None of those is rewording, and rewording keeps them all. A set-up may have several callbacks, and the closer may be one.

The order:
- In the suggested order, the speech ends on its closer, or on its best joke if no closer is picked. The best of the others opens, and the rest build up from the weakest.
- A drag places the jokes that are in the speech just then, and no others. In that own order, the jokes that the speaker hasn't placed follow those that they have, oldest first. "Reset order" goes back to the suggested one.
- In either order, a picked closer moves to the end, and any other callback that would come before its set-up moves to just after it. Several callbacks keep their order.
- A speaker has at most one closer, which can't be dragged, and which "Reset order" keeps. A joke that stops being the closer goes back to its place in the own order. That's the end, if the others were dragged while it closed the speech.

The screens:
- The speech screen lists every joke, the weak ones too, with its mark and set-up. It says why any kept joke or proven callback is missing, and says so if the closer is.
- "What else will you try?" lists a speaker's promising jokes first, and then the unheard, the weak and the proven ones, each oldest first.
- A coach's "Add a joke", and the Closer and Set-up fields, split what's typed at spaces. They offer a joke if each piece is in the text that it's listed by, in any order and whatever its capitals and accents. Spaces alone are like an empty field.
- If a closer or a set-up is changed elsewhere while its form is open, the notice names the joke as the field's list does.
- Every screen and dialog fits a phone that's 360 pixels wide, and no text covers a button. A long title, name or room wraps, in the middle of a word if need be, and a joke's own screen shows its whole title.
- The coaches' table of the class lists everyone who has written a joke, even if they're disabled.
