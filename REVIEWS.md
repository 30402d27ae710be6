# Reviews

## 9 January 2027, of 5856f36

I read the code, and drove the built site in Chromium at 360 by 640, by mouse and keyboard. I tried:
- joining in both languages, beside a text and in a dialog, with odd words, double taps and a held Enter
- taking a join back, and joining while a second tab typed a meaning
- copies in both directions, twice, cut short, and after deleting a text
- practice over 25 days, odd characters, and texts of 204,000 words, where no step took over 2 seconds

I found two small bugs, and none in joining. No proved rule failed. No real phone was tried.

### Bugs

**1. A question shows her meaning, if that's a number.**
- Input: save "Lesson one: forty (40). She has forty sheep.", write "40" on *forty*, and start a round.
- Right answer: it asks "She has forty sheep." README.md says that a question never shows her meaning before she asks, and passes over a sentence that has all of it. With "cuarenta" in place of both 40s, it does.
- What it did: it asked "Lesson one: forty (40).", before "Show my meaning".

**2. A text from a Windows file is saved a second time when she pastes it.**
- Input: open and save a dog.txt that holds `The dog ran.\r\nThe cat sat.`, and then paste and save those same two lines.
- Right answer: one text. README.md says that pasting a text that's already saved leads to that one. If the file has `\n` in place of `\r\n`, it does.
- What it did: My texts listed both "dog" and "The dog ran", and the tips doubled every count, with *dog* at "2 times".

### For the owner to decide

Each of these follows README.md or the last closing note, and could still hurt her. I saw each one.

1. **A copy's join can undo what she has learned here,** though My words says that opening a copy "erases nothing". She knew *went*, and opened a copy that had *go* marked and joined to it, so *went* became marked. She had five successes on *go*, and opened a copy whose joined *went* had one, so it went from due in 30 days to due now. She isn't told of either.
2. **Which phone opens the copy decides whether a meaning survives.** One phone has *ir* on *go*, joined with *went*, and the other has *fue* on *went*. The second gets "fue; ir" from the first's copy. The first gets just "ir" from the second's, with no word that *fue* was left out.
3. **A join can hide a phrase that she knows.** After the ticket's case 8, "Never give up." is drawn as marked, with "se rindió" under it, and the text falls from 25% to 0%. My words still lists *give up* as known.
4. **A wrong join costs her progress.** She practiced *went* and *want*, joined them by mistake, and separated them. The meanings came back, and one of the two started afresh. The question promises only her marks and meanings, and doesn't say that there's no Undo.
5. **A join takes in forms that its question didn't show.** She's asked "Join “leaves” with “leaf”?", and in a later text *leave* and *leaving* are marked, with "hojas". She can separate them.
6. **An older separation blocks a join for good, with a false reason.** With *suite* separated in an earlier release, she separates *suites* from *suit*, and tries to join it with *suite*. She's told "You separated “suites” from “suite”", which she never did.
7. **The previous release drops her joins.** I gave it (5fc7617) this release's saved notebook, as a tab that's still open or a rollback would, and one tap saved it with no joins.
8. **Retyping a known word's meaning marks it again,** if she erases all of it first, since that counts as its first meaning.
9. **A UTF-8 file that's cut inside its last character is garbled throughout,** with no warning, since it's read as Windows-1252. *don’t* becomes the two words *donâ* and *t*.
