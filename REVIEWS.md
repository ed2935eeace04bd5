# Reviews

## 2027-01-09, at 5ef6d42
Three bugs, none of them in the matching, the locks or who sees a program. Each was seen on the built server, in Chromium. Unless they say otherwise, the cases start from this: an open exam of 15 to 20 minutes requires a Study, a Slow movement and a Modern work, and Tess has reviewed these pieces of Ann's.

| Piece | Length | Ticked for |
|-|-|-|
| Chopin, Étude | 4:00 | Study, Slow movement |
| Beethoven, Adagio | 6:00 | Slow movement |
| Ligeti, Fanfares | 3:30 | Study, Modern work |
| Schumann, Träumerei | 2:30 | Slow movement |
| Messiaen, Regard, in reserve | 4:00 | Modern work |

### Bugs, worst first
1. **A student can make the teacher accept a length other than the one shown.**
   - Input: Ann adds "Sonata" at 10:40. For its composer she types `Liszt · ` and then pastes U+202E, the right-to-left override, which doesn't show. Tess presses "It fits none".
   - Right: Tess's list shows 10:40, or the composer is refused. Reviewing a piece accepts its length, and README.md says that a teacher only accepts the length that they saw.
   - Seen: her list reads "Liszt · 04:01 ·", and 10:40 is saved as accepted. The total and the jury sheet use 10:40, so she could notice there. The same character in a title shows 1:00 as "(00:1)" among the pieces that could be cut.
2. **A piece can be listed twice, and count twice, by adding a character that doesn't show.**
   - Input: in an exam that requires a Study and a Slow movement, with no time limits, Ann adds Chopin's "Étude". She adds it again with U+FFFC after the title, which is what copied text can have in place of a picture. Tess ticks both for both.
   - Right: "That piece is already in the program." NOTES.md says that titles are compared ignoring "characters that don't show".
   - Seen: both are saved, and the program is "Ready" with 2 of 2 met. The two titles look the same in the list, the chart and the sheet. U+2800 (the blank Braille cell) and U+FFF9 get through too, as does U+202E followed by "edutÉ", which is drawn as "Étude". The chair can likewise add "Study" with U+2800 beside "Study".
3. **A suggestion is refused after a tick is removed and put back.**
   - Input: Ann puts Schumann in reserve and presses "Suggest a program". Tess unticks Study for Chopin and ticks it again. Ann presses "Use this program".
   - Right: Schumann is brought in. Every tick is as it was, and NOTES.md says that "a change that has been undone" doesn't matter.
   - Seen: "The program or its exam has changed since this was suggested, so nothing was moved." Asking again gives a suggestion that works. Doing the same with Chopin's Slow movement tick isn't refused.

### For the owner to decide
These follow NOTES.md or the ticket, but could hurt someone.
- **A student can overturn the mark on a locked piece, and the jury sheet doesn't say so.** With Messiaen played, Tess marks Chopin for Slow movement and locks it. Ann puts Messiaen in reserve. The sheet now has Chopin as the Study, and Tess's table still reads "Ready" with nothing to review. Only the program's own list says "Not followed". This bears on the first open question in NOTES.md.
- **A new mark can stop an older one from being followed, and the note doesn't name it.** Take four played pieces: one ticked for Study, one for Slow movement, Ligeti for Study and Modern work, and Messiaen for Slow movement and Modern work. Messiaen's mark for Slow movement is followed until Ligeti is marked for Study. It then reads "Not followed, since fewer requirements would be met", though it costs nothing by itself. This is the second open question.
- **The app advises cutting a marked piece, without mentioning the mark.** Mark Schumann for Slow movement, bring in Messiaen, and allow 17 to 18 minutes. Träumerei is listed among the pieces that could be cut, and the suggestion puts it in reserve.
- **"Prelude in C" and "Prelude in c" by one composer are refused as the same piece,** though musicians write major and minor that way. Spelling out the key gets round it.

### What else was tried, and held
- 700 random programs with marks, locks, reserves, retimed pieces, and moved or removed requirements, through the built server. The kind of answer, the suggested set, the marks that it follows and the saved order all agreed with a separate search of every set.
- A stranger, another student, another teacher and the chair, reading, ticking, marking and locking. Inviting or joining with an address that's taken, invited or disabled. Restarting with ADMIN_EMAIL set to a disabled chair or a student.
- Seven callers at once with the server killed among them, and a request repeated after the restart. No answered remark was lost, none was doubled, and one mark was left.
- On a slow connection: marking, clearing and marking again, a mark straight after its tick, and repeated ticks and locks. A tick while the server was down, a double click, the keyboard, and a dialog whose piece is moved.
- Odd lengths and dates, two time zones, two edits that would cross the time limits, printing from dark mode, a phone's width, and withdrawing a program that has 200 long remarks.
- With 40 pieces, 24 requirements and 24 marks, a suggestion took 0.32 s and a tick was drawn in 0.09 s. While one account sent "Use this program" for one of that size from 16 connections, another student's saves took about 0.3 s each.
