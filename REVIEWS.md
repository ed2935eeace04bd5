# Reviews

## 2027-01-09, at 5ef6d42
Three bugs, none of them in the matching, the locks or who sees a program. Each was seen on the built server, in Chromium. Unless they say otherwise, the cases start from this: an open exam of 15 to 20 minutes requires a Study, a Slow movement and a Modern work, and Tess has reviewed these pieces of Ann's.

| Piece | Length | Ticked for |
|-|-|-|
| Chopin, Étude | 4:00 | Study, Slow movement |
| Beethoven, Adagio | 6:00 | Slow movement |
| Ligeti, Fanfares | 3:30 | Study, Modern work |
| Schumann, Träumerei | 2:30 | Slow movement |
| Messiaen, Regard, in reserve | 4:00 | Modern work |

### Bugs, worst first
1. **A student can make the teacher accept a length other than the one shown.**
   - Input: Ann adds "Sonata" at 10:40. For its composer she types `Liszt · ` and then pastes U+202E, the right-to-left override, which doesn't show. Tess presses "It fits none".
   - Right: Tess's list shows 10:40, or the composer is refused. Reviewing a piece accepts its length, and README.md says that a teacher only accepts the length that they saw.
   - Seen: her list reads "Liszt · 04:01 ·", and 10:40 is saved as accepted. The total and the jury sheet use 10:40, so she could notice there. The same character in a title shows 1:00 as "(00:1)" among the pieces that could be cut.
2. **A piece can be listed twice, and count twice, by adding a character that doesn't show.**
   - Input: in an exam that requires a Study and a Slow movement, with no time limits, Ann adds Chopin's "Étude". She adds it again with U+FFFC after the title, which is what copied text can have in place of a picture. Tess ticks both for both.
   - Right: "That piece is already in the program." NOTES.md says that titles are compared ignoring "characters that don't show".
   - Seen: both are saved, and the program is "Ready" with 2 of 2 met. The two titles look the same in the list, the chart and the sheet. U+2800 (the blank Braille cell) and U+FFF9 get through too, as does U+202E followed by "edutÉ", which is drawn as "Étude". The chair can likewise add "Study" with U+2800 beside "Study".
3. **A suggestion is refused after a tick is removed and put back.**
   - Input: Ann puts Schumann in reserve and presses "Suggest a program". Tess unticks Study for Chopin and ticks it again. Ann presses "Use this program".
   - Right: Schumann is brought in. Every tick is as it was, and NOTES.md says that "a change that has been undone" doesn't matter.
   - Seen: "The program or its exam has changed since this was suggested, so nothing was moved." Asking again gives a suggestion that works. Doing the same with Chopin's Slow movement tick isn't refused.

### For the owner to decide
These follow NOTES.md or the ticket, but could hurt someone.
- **A student can overturn the mark on a locked piece, and the jury sheet doesn't say so.** With Messiaen played, Tess marks Chopin for Slow movement and locks it. Ann puts Messiaen in reserve. The sheet now has Chopin as the Study, and Tess's table still reads "Ready" with nothing to review. Only the program's own list says "Not followed". This bears on the first open question in NOTES.md.
- **A new mark can stop an older one from being followed, and the note doesn't name it.** Take four played pieces: one ticked for Study, one for Slow movement, Ligeti for Study and Modern work, and Messiaen for Slow movement and Modern work. Messiaen's mark for Slow movement is followed until Ligeti is marked for Study. It then reads "Not followed, since fewer requirements would be met", though it costs nothing by itself. This is the second open question.
- **The app advises cutting a marked piece, without mentioning the mark.** Mark Schumann for Slow movement, bring in Messiaen, and allow 17 to 18 minutes. Träumerei is listed among the pieces that could be cut, and the suggestion puts it in reserve.
- **"Prelude in C" and "Prelude in c" by one composer are refused as the same piece,** though musicians write major and minor that way. Spelling out the key gets round it.

### What else was tried, and held
- 700 random programs with marks, locks, reserves, retimed pieces, and moved or removed requirements, through the built server. The kind of answer, the suggested set, the marks that it follows and the saved order all agreed with a separate search of every set.
- A stranger, another student, another teacher and the chair, reading, ticking, marking and locking. Inviting or joining with an address that's taken, invited or disabled. Restarting with ADMIN_EMAIL set to a disabled chair or a student.
- Seven callers at once with the server killed among them, and a request repeated after the restart. No answered remark was lost, none was doubled, and one mark was left.
- On a slow connection: marking, clearing and marking again, a mark straight after its tick, and repeated ticks and locks. A tick while the server was down, a double click, the keyboard, and a dialog whose piece is moved.
- Odd lengths and dates, two time zones, two edits that would cross the time limits, printing from dark mode, a phone's width, and withdrawing a program that has 200 long remarks.
- With 40 pieces, 24 requirements and 24 marks, a suggestion took 0.32 s and a tick was drawn in 0.09 s. While one account sent "Use this program" for one of that size from 16 connections, another student's saves took about 0.3 s each.

## 2027-01-09, at 7c42a6d
This looked where the review above didn't: accounts, mail, upgrades, scale, and moving about the page. It found three small bugs, each seen on the built server in Chromium. None is in the matching, the locks or who sees a program. The cases start from the same exam and pieces as above. The code hasn't changed since that review, so its bugs stand.

### Bugs, worst first
1. **The question before removing a piece can go on saying that nothing is lost, when a requirement is.**
   - Input: Ann presses Remove on Träumerei, and is told "The other pieces meet just as many requirements without it." While that's open, Tess unticks Slow movement for Chopin and for Beethoven. Ann's page gets both changes, and she then confirms.
   - Right: the question changes to "Without it, one fewer requirement will be met", or her press is stopped. She is deleting a piece and its ticks on the strength of that sentence.
   - Seen: the sentence stays, and Träumerei is removed. The program goes from 3 of 3 met to 2 of 3, "Falls short".
2. **A student can have a blank name, on the jury sheet too.**
   - Input: under "Your account", a student replaces their name with U+FE0F, the variation selector that follows many emoji, which doesn't show.
   - Right: "Enter a name of up to 100 characters.", as for U+200B. The jury has to know whose sheet it is.
   - Seen: it's saved, and their sheet and their row in the teacher's table have no visible name. U+3164, the Hangul filler, is taken as a name too, and as a piece's title.
3. **A long requirement's name runs out of its exam's card.**
   - Input: the chair adds "A complete sonata by Haydn, Mozart, Beethoven or Schubert", and "Prelude and fugue from the Well-Tempered Clavier, book I" and the same with "book II". All are within the limit of 60 characters. Open Exams, or the first screen of a student who has no program for that exam.
   - Right: the names stay inside the card, as they do in a program's list of pieces.
   - Seen: in a window 1,280 pixels wide they cross the card's edge, and the first reaches the next card. At 390 the page scrolls sideways, and until it's scrolled both preludes read "book I".

### For the owner to decide
- **Nothing tells two people of the same name apart, outside People.** Bo renames himself "Ann". The chair's table then has two rows for Ann, and each has a jury sheet in her name. Anyone may join, so a stranger could do that too. Two teachers called Tess are likewise the same in the list that a teacher is chosen from, and the wrong choice shows the program to the wrong person.
- **A student can use up the remarks.** Once Ann has written 200, Tess can't write any. Remarks are never removed, so that lasts until the program is withdrawn.
- **Inviting a teacher again makes them a student, unless the role is chosen again.** People has no way to resend a link, so the chair fills in "Invite someone" afresh. Its role starts at "student", and replaces the invitation's without a warning.
- **Whoever invites someone isn't told if the mail is refused.** With a relay that answers 550, the invitation succeeds, and only the server's log says that it gave up.
- **A new requirement asks for no review.** The chair adds "Romantic work". Ann's row reads "Falls short" with "None" to review, though Tess has never been asked whether any piece fits it.
- **A student isn't told that their teacher has gone.** With Tess disabled, Ann's program still says "Taught by Tess", "Waiting for the teacher's ticks" and "Write to Tess".
- **A refusal's timing can give away a very large program,** which is a gap that README.md names. Over 3,000 calls, Bo's refusal took 0.07 ms longer for Ann's program with 200 long remarks than for none. An ordinary program made no difference, and he needs her account's id.

### What else was tried, and held
- 250 random programs as the page draws them, against a separate search of every arrangement: the verdict, the total, the chart, what competes, the marks passed over and the pieces that could be cut.
- Going back and forward between programs with a remark typed or a question open, nine tabs at once, and two students sharing a browser. Losing a session or a program while it's on screen, and locking while offline.
- Editing a piece while the other person reviews or retimes it, dragging one while another goes into reserve, and reordering by keyboard on a slow connection.
- Two chairs demoting each other at once, 150 times. Disabling a chair who had sent 100,000 invitations took 2 s. Links after disabling and enabling, a change of password, calls from another site, and empty, huge or malformed ids.
- Upgrading data saved by 6499a7b, with a closed exam, look-alike names and a page left open. The server refused to start on a log cut in half, a missing folder or a folder in use, and the old build refused the newer data.
- A mail relay that refuses, defers or hangs, with good addresses among the bad and a restart. 2,003 programs were listed for the chair in 12 ms.
- README.md's `stet run --watch`, and `stet release` with joining on and off. Its `stet deploy docker`, `out/backup` and `--verify` weren't checked, since they need Stet's extra tools, which weren't installed.
