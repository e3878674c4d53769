# Notes

## Open questions
None.

## Rules that always hold
Who may see and do what:
- A **speaker** writes their own jokes, enters them for tryouts, and shapes their speech: its slot, time for laughter, greeting, farewell, marks, set-ups, closer and order. They see their own material, and the date and room of each tryout.
- A **coach** also sees every speaker's material, plans tryouts, changes line-ups, gives scores, sets slots and the time for laughter, and invites or disables speakers.
- A **head coach** is a coach who also gives out roles.
- A **visitor** who hasn't signed in sees nothing.

The rules:
1. A speaker's material is visible only to that speaker and the coaches. That covers their jokes, scores, remarks, line-ups and speech, with its greeting, farewell, marks, set-ups and closer.
2. Only its speaker can write, change or delete a joke, a greeting or a farewell, mark a joke, name its set-up or choose the closer.
3. Only a coach gives or changes a score, and never for a joke of their own.
4. A joke has at most one score from each tryout, and none before that tryout has begun.
5. A joke is proven once its present wording has been scored at three tryouts.
6. Rewording a joke restarts its tryouts. A score stays with the words that the room heard.
7. Each joke is valued at its median score.
8. The suggested speech has only proven jokes that aren't left out, and never repeats one. With its greeting, pauses and farewell, it never exceeds its slot.
9. It has each kept joke that can be taken in its turn, and no other speech that keeps these rules gives more laughter.
10. The list of jokes that need another airing has every promising joke, and no other.
11. No change gives a speaker a new pair of jokes with the same words.
12. Once a tryout has begun, a speaker can't take a joke off it, short of deleting the joke.
13. Disabling an account and enabling it again loses nothing, and changes no score or speech.
14. A speech never has a callback without its set-up earlier in it.
15. A callback's set-up is another of its speaker's jokes, and no joke is both a callback and a set-up.
16. A greeting and a farewell are together never longer than their slot.
17. If a speaker's closer is in their speech, no joke comes after it.
18. Choosing a closer changes neither a speech's jokes, its laughter nor its running time.
19. A closer is one of its speaker's own jokes, and is never a set-up, even while its callbacks aren't picked.
20. Adding or removing invisible characters (U+00AD, U+200B to U+200F, U+2060 and U+FEFF) never restarts a joke's tryouts, and never makes it a different joke.
21. In a speaker's own order, two jokes never change places unless the speaker drags, resets the order, or changes a set-up or the closer.

## Other rules that a user would notice
- Anyone who confirms an email address joins as a speaker. share/joining.stet can close that.
- A joke runs for 1 to 600 seconds. Its title has up to 60 characters, and its text up to 3,000. A speaker can keep 300 jokes.
- A joke keeps up to 100 earlier wordings, of up to 100,000 bytes in all. After that, new words have to be added as a new joke.
- Changing a joke's title, running time, spaces or line breaks isn't rewording. Mending a typo is, and so is going back to an earlier wording.
- Invisible characters are saved as they're typed, but are left out wherever two wordings are compared, as in a joke's "What changed next". So one that takes the place of a space runs two words together, which is rewording. The joke's form lists them. A rewording that was saved before this rule stays one.
- A title, text, greeting or farewell of nothing but invisible characters and spaces is refused as an empty one is. One that was saved before this rule stays, and doesn't stop an edit that leaves it as it is.
- Adding or rewording a joke is refused if another of that speaker's jokes has those words now, and the message names it. Words are the same if changing one into the other wouldn't be rewording. Twins that were saved before this rule stay, and can be edited or deleted.
- Nobody checks a running time, so a speech only fits its slot by the times that its speaker typed.
- A room has at most one tryout a day, however its name is spaced or capitalized. Days go by the clock in Cologne. A coach can add a tryout that's already over, to copy in scores from paper.
- A speaker can enter a joke until the tryout's day ends, and take one off until it starts. After that only a coach can, and the speaker's sheet says to ask one about taking a joke off. A coach may take off their own joke, like anyone else's.
- Any three tryouts prove a joke, even in one room on three days. Two that start at the same time both count, since a speaker goes from hall to hall in one evening.
- A score runs from 0 (silence) to 5 (a Rakete). A joke is promising if it has been heard once or twice, with a median of 3 or more.
- With an even number of scores, the median is halfway between the two in the middle.
- A tryout counts for the wording that a joke had when it started, even if the coach scores it later, or the speaker rewords it before their turn. The sheet then shows the old words, with a warning. For a joke that was typed in after that, it counts for the first wording.
- Any coach can correct or clear a score, at any time. Clearing it removes its remark too. A joke's history names the coach who scored last, but not who wrote the remark.
- A coach's taps on one pad are saved in their order, so the last stands, and their own remark doesn't stop one. Anyone else's change to that score or remark does. If a tap isn't saved, the coach is told, and the taps that were waiting behind it are dropped.
- A coach's "Add a joke", and the Closer and Set-up fields, split what's typed at spaces. They offer a joke if each piece is in the text that it's listed by, in any order and whatever its capitals and accents. Spaces alone are like an empty field.
- If a closer or a set-up is changed elsewhere while its form is open, the notice names the joke as the field's list does.
- A disabled account's jokes are left off each sheet and its search, and can't be entered, but a sheet still shows those that it has scored. Clearing such a score hides that joke too. Enabling the account brings its entries back.
- A scored joke can't be taken off that line-up, and a tryout with scores can't be moved or called off. Deleting a joke deletes its scores.
- A speech's laughter is the sum of its jokes' medians, so a long joke isn't worth more than a short one that scores the same.
- Of two speeches with the same laughter, the shorter is suggested, pauses included. So a proven joke with a median of 0 is only in one if it's kept in, or for its callback's sake.
- A slot is five minutes until the speaker or a coach sets it. It lasts up to 30 minutes.
- The time for laughter is set with the slot, at 0 to 5 seconds per point, and starts at 0. Every joke in a speech, the last too, is followed by a pause of its median times that, rounded up to a whole second.
- A greeting and a farewell each have words and a running time, with a joke's limits. They need no tryouts, earn no points, get no pause, and always open and close the speech, even if no joke is picked.
- Kept jokes are taken first, in the order in which they were marked, each with any set-up that it needs. One is skipped if it or its set-up is unproven or left out, or if they don't fit beside the greeting, the farewell and those already taken. Its mark stays. A kept joke only loses its turn if its mark is changed or removed.
- Marking a joke or naming its set-up isn't rewording, and rewording keeps both. Neither changes the list of promising jokes.
- A set-up may have several callbacks, and can't be deleted while it has any. The message names one. Deleting any other joke takes its mark and its link to a set-up with it.
- The speech screen lists every joke, the weak ones too, with its mark and set-up. It says why any kept joke or proven callback is missing.
- In the suggested order of a speech that has no closer in it, the second best joke opens, and the rest build up to the best.
- A drag places the jokes that are in the speech just then, and no others. In that own order, the jokes that the speaker hasn't placed follow all those that they have, in the order in which they were added to the notebook, oldest first.
- In either order, a callback that would come before its set-up moves to just after it, unless it's the closer, and several keep their order.
- A speaker has at most one closer, which needn't be proven and may be a callback. Choosing it isn't rewording. Rewording or marking it keeps the choice, and deleting it clears it. While it isn't picked, the speech is as it would be with no closer, and the screen says so.
- A closer that's picked comes last in either order, and can't be dragged. In the suggested order, the best of the other jokes then opens, and the rest build up from the weakest. In the speaker's own, the others stay in the order that they'd have with no closer, so any that they haven't placed go just before it. "Reset order" keeps the closer.
- Choosing a closer doesn't change a dragged order, so a joke that stops being the closer goes back to its place there. That's the end, if the others were dragged while it closed the speech.
- Every screen and dialog fits a phone that's 360 pixels wide, and no text covers a button. A long title, name or room wraps, in the middle of a word if need be, and a joke's own screen shows its whole title.
- The coaches' table of the class lists everyone who has written a joke, even if they're disabled.
