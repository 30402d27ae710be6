# Reviews

## 9 January 2027, of 5856f36

I read the code, and drove the built site in Chromium at 360 by 640, by mouse and keyboard. I tried:
- joining in both languages, beside a text and in a dialog, with odd words, double taps and a held Enter
- taking a join back, and joining while a second tab typed a meaning
- copies in both directions, twice, cut short, and after deleting a text
- practice over 25 days, odd characters, and texts of 204,000 words, where no step took over 2 seconds

I found two small bugs, and none in joining. No proved rule failed. No real phone was tried.

### Bugs

**1. A question shows her meaning, if that's a number.**
- Input: save "Lesson one: forty (40). She has forty sheep.", write "40" on *forty*, and start a round.
- Right answer: it asks "She has forty sheep." README.md says that a question never shows her meaning before she asks, and passes over a sentence that has all of it. With "cuarenta" in place of both 40s, it does.
- What it did: it asked "Lesson one: forty (40).", before "Show my meaning".

**2. A text from a Windows file is saved a second time when she pastes it.**
- Input: open and save a dog.txt that holds `The dog ran.\r\nThe cat sat.`, and then paste and save those same two lines.
- Right answer: one text. README.md says that pasting a text that's already saved leads to that one. If the file has `\n` in place of `\r\n`, it does.
- What it did: My texts listed both "dog" and "The dog ran", and the tips doubled every count, with *dog* at "2 times".

### For the owner to decide

Each of these follows README.md or the last closing note, and could still hurt her. I saw each one.

1. **A copy's join can undo what she has learned here,** though My words says that opening a copy "erases nothing". She knew *went*, and opened a copy that had *go* marked and joined to it, so *went* became marked. She had five successes on *go*, and opened a copy whose joined *went* had one, so it went from due in 30 days to due now. She isn't told of either.
2. **Which phone opens the copy decides whether a meaning survives.** One phone has *ir* on *go*, joined with *went*, and the other has *fue* on *went*. The second gets "fue; ir" from the first's copy. The first gets just "ir" from the second's, with no word that *fue* was left out.
3. **A join can hide a phrase that she knows.** After the ticket's case 8, "Never give up." is drawn as marked, with "se rindió" under it, and the text falls from 25% to 0%. My words still lists *give up* as known.
4. **A wrong join costs her progress.** She practiced *went* and *want*, joined them by mistake, and separated them. The meanings came back, and one of the two started afresh. The question promises only her marks and meanings, and doesn't say that there's no Undo.
5. **A join takes in forms that its question didn't show.** She's asked "Join “leaves” with “leaf”?", and in a later text *leave* and *leaving* are marked, with "hojas". She can separate them.
6. **An older separation blocks a join for good, with a false reason.** With *suite* separated in an earlier release, she separates *suites* from *suit*, and tries to join it with *suite*. She's told "You separated “suites” from “suite”", which she never did.
7. **The previous release drops her joins.** I gave it (5fc7617) this release's saved notebook, as a tab that's still open or a rollback would, and one tap saved it with no joins.
8. **Retyping a known word's meaning marks it again,** if she erases all of it first, since that counts as its first meaning.
9. **A UTF-8 file that's cut inside its last character is garbled throughout,** with no warning, since it's read as Windows-1252. *don’t* becomes the two words *donâ* and *t*.

## 9 January 2027, a second look, of 1b36b18

I looked where the review above didn't, by reading the code and driving the built site in Chromium, by touch, mouse and keyboard. I tried:
- where sentences and lines end, with abbreviations, footnote marks, word lists and songs
- double taps on words, tips and phrases, a held Enter, and typing as a phone's keyboard composes
- killing the browser, full storage, a damaged notebook, and a clock in Lima that jumps to 1969, 1999 and 2099
- long meanings, addresses and blanks at 360 wide, a phone on its side, and a browser that's set to Spanish
- 100,000 words in one paragraph, and 20,000 lines of numbers, where no step took over 2.5 seconds

I found two bugs, both in where a sentence ends. No proved rule failed, and a killed browser lost nothing. No real phone was tried. The two bugs above are still open, since the code hasn't changed.

### Bugs

**1. An abbreviation ends a sentence, so a phrase across it can't be linked or found.**
- Input: save "They took the U.S. flag down.", tap *took*, and choose "Link it with other words".
- Right answer: she can tap *down*. SPEC.md has her link separated pieces, and the card says that they can be apart "in the same sentence".
- What it did: *flag* and *down* were disabled. So was *up* in "Please pick Prof. Lee up.", "Pick the 8 a.m. mail up." and "Pick J. K. Rowling up." With "Mr. Lee" it works, unless a wrapped line ends at the "Mr."
- With *took down* already linked in another text, it wasn't found in that sentence, though it is with "US". Finishing the page then made *took* and *down* known, where README.md says that a word that's only inside a marked phrase stays new.
- With a meaning on *flag*, the whole of its practice question was "flag down."

**2. A footnote mark or an emoji after a full stop runs two sentences together.**
- Input: save "We go on.", and link *go on* as "seguir". Then save "They had to go.[1] On Monday they left.", as Wikipedia would have it.
- Right answer: no phrase is found, as without the "[1]". README.md says that a phrase stays within one sentence.
- What it did: it drew *go* and *On* as her phrase, with "seguir", and finishing the page left both new. It's the same with "go.😀", "go.*" and "go._".
- With "Llamas live in Peru.[1] They carry loads.[2] Their wool is soft." and a meaning on *loads*, the question was all three sentences.

### For the owner to decide

I saw each of these. None breaks a rule in README.md.

1. **Practice can drill a phrase in the wrong sense.** She links *put on* as "ponerse" in "Put your coat on.", and saves "She put it on the table." README.md warns that it's found there too. But its pieces are closer there, so that becomes her question, in place of the sentence that she linked. Its card has no way to say that a place is wrong.
2. **Word lists and songs lose their lines.** "Animals", "dog - perro", "cat - gato" and "bird - pájaro", on four lines, are drawn as one run, and so are a song's unpunctuated lines of 45 characters or more. In a list with *go*, *stop*, *under* and *on*, each on its own line, her *go on* was found. The other way round, *took down* wasn't found where a short line was wrapped between "they took" and "Rosa down".
3. **A phone that's set to Spanish opens in English,** when the site is served as README.md says. She has to find "Español" at the top, which is then remembered.
4. **Numbers drop out of a text's own title.** With no title typed, texts that begin "Lesson 1" and "Lesson 2" are both listed as "Lesson". She can't rename one, and pasting it again with a title changes nothing.
5. **One tap on a word takes away a finish's Undo.** She finishes a page by mistake, and taps a word to look at it. After that she can only put the words back one at a time.
6. **My words can't find a word by every form.** She writes on *carried*, and finishes a page that also has *carry*. A search for "carry" finds nothing.
7. **Opening a file replaces what she has pasted,** with no question, on "Add a text".
8. **The warning about a damaged notebook goes at her first tap.** I cut the saved notebook short by hand. After one tap on a word there was no warning, and the notebook held just that mark. The old one is still in the browser's storage, but no screen leads to it.
