# Notes

## Open questions
- **Should a change to the piece itself stop its removal?** Any such change used to. The ticket says that one which leaves the question true doesn't, so we took it that a new tick, mark or length no longer does. A new name still does, since the question names the piece.

## Rules that must always hold
Who may see and do what:

| | Student | Teacher | Chair |
|-|-|-|-|
| Exams and their requirements | reads | reads | writes |
| Sees a program | their own | their students' | all |
| Starts or withdraws a program | their own | no | no |
| Adds, edits, orders and removes pieces | their own, within the rules below | their students' | only as its teacher |
| Moves pieces in and out of reserve, and asks for and uses a suggestion | their own | their students' | only as its teacher |
| Writes remarks on a program | their own | their students' | only as its teacher |
| Ticks, marks, locks and accepts lengths | no | their students' | only as its teacher |
| Changes a program's teacher | no | no | yes |
| Invites people | no | students | anyone, and gives roles |
| Disables and enables people | no | no | anyone else |

1. One piece satisfies at most one requirement, and only one that it's ticked for.
2. If the played pieces can meet every requirement, the app finds a way. If they can't, it meets as many as any arrangement could.
3. When a program falls short, the requirements that are shown as competing really have too few played pieces among them.
4. A student can't remove or change a locked piece, not even by withdrawing the program. They can still move it in the order.
5. Only a program's teacher ticks, unticks, locks or unlocks, so students never tick. A student can't rename a piece that the teacher has reviewed, since its ticks would then be for other music.
6. A student never sees another student's program, and can't tell whether one exists.
7. Only its student and its teacher change a program's pieces, and nobody is their own teacher.
8. Only the chair changes an exam or its requirements.
9. While an exam is closed, its programs stay as they are, and so do its requirements and time limits. Nothing that anyone does changes its jury sheets until it's reopened.
10. Only a program's student and its teacher write remarks on it, each under their own account. A remark is never edited, and only goes when its program is withdrawn.
11. Each piece of a program and each requirement of an exam has an id of its own, which is never used again there. A new tick is for a requirement that the exam has.
12. A student chooses their teacher when they start a program, and only the chair changes that.
13. Time limits bear on "Ready", and never on the matching. Every played piece adds to the total, whether it counts for a requirement or not.
14. A program is never "Ready" while it plays a piece or a length that no teacher of it has accepted.
15. Only a chair disables or enables an account.
16. A locked piece is always played.
17. A reserve never satisfies a requirement, adds to the playing time or appears on the jury sheet.
18. A suggestion that's used leaves the program "Ready". With up to 16 pieces that are neither locked nor waiting, one is found whenever one exists.
19. Only a program's teacher marks a piece as "Meant for" a requirement, or clears the mark of a piece that stays.
20. A piece is only ever marked for a requirement that it's ticked for. A piece has one mark at most, and so does a requirement.
21. No name of a composer, piece, requirement, exam or person changes how the text round it reads. So a length always reads as the one that's saved.
22. A suggestion is refused as changed only if something that it was made from differs.

## Other rules that a user would notice
- Anyone may join, and starts as a student. Teachers and the chair see everyone's name and email address. A student sees only the teachers' names.
- A teacher can withdraw a student's invitation, unless a chair has disabled it, since inviting them afresh would undo that.
- When a chair is disabled or loses that role, every unaccepted invitation whose role is then teacher or chair is withdrawn, whoever sent it, and its link stops working. People warns of this beforehand. Students' invitations stay.
- Someone who is only invited as a chair isn't one yet, so disabling that invitation or lowering its role withdraws no other.
- A student has at most one program for each exam.
- Each requirement takes one piece. For two studies, the chair lists two requirements.
- An exam has up to 24 requirements, and no two with the same name, compared as titles are below.
- Rewording a requirement keeps its ticks and marks. Removing it loses them, even if it's added again.
- A student can only choose a teacher, or a chair, who has accepted their invitation and isn't disabled.
- A teacher who is made a student no longer sees the programs that they taught. A student who is made a teacher or a chair keeps their own programs, as their student, but can't start another.
- An exam that has programs can't be deleted.
- A program has up to 40 pieces, reserves included. It can't list the same composer and title twice, ignoring case, extra spaces and characters that don't show, since that piece could then count twice. If a program already has such a pair, neither's length can change until one is renamed or removed.
- In that comparison U+2800 is a space, and U+FFF9 to U+FFFC are nothing.
- A new or changed composer, title or requirement's name is refused if it has a direction override (U+202D or U+202E), with a message to type it afresh. One that's already saved stays, and doesn't stop a change to anything else, such as its piece's length. Exams' titles and people's names may have one.
- Only the teacher can tell that two titles are one piece, even if they differ by just an apostrophe's shape or a letter from another alphabet. Nothing counts until they tick it.
- A length is typed as 4:30, 4'30" or just 4. Seconds alone, as in 45", are refused, and are typed as 0:45.
- A piece is reviewed once its teacher has ticked it, locked it or said that it fits nothing. The student can still change its length or remove it, unless it's locked.
- Reviewing a piece accepts its length. If the student then changes that, the piece waits for the teacher: it shows the length that they last accepted, and counts under "To review". Its ticks still count, and the total uses the new length.
- The wait ends when the teacher accepts the length that they saw, changes it or locks the piece, or when the student puts the accepted length back. Ticking or renaming doesn't end it.
- A program that would be "Ready" reads "Awaiting review" while any played piece is retimed or unreviewed, even one that the teacher added, and even in a closed exam. The jury sheet marks each such piece "Awaiting review". A waiting reserve only counts under "To review".
- A student may remove an unlocked piece, and may withdraw a program, remarks and all, while nothing in it is locked. Locks are the teacher's way to prevent it.
- The question before removing a piece says whether a requirement would be lost. If the page gets a change that alters the answer, it's asked afresh. Confirming then removes the piece, unless it has been renamed or locked, or has a change that the page hasn't had yet. The question goes if the piece is moved in or out of reserve.
- Even the teacher has to unlock a piece before removing it or putting it in reserve.
- When a program's teacher changes, its ticks, marks, locks and accepted lengths stay, and the old teacher no longer sees it.
- An exam's day closes nothing. The chair closes an exam, which also fixes its details, and can reopen it. Its programs then leave the teachers' first screen, and are listed on the exam's own.
- People may rename themselves at any time. While an exam is closed, its programs show their student's and teacher's names as they were at closing: on the jury sheet, on the program's screen and in the table. Reopening brings back the current names, and closing again fixes them anew.
- A long name wraps, and never makes the page scroll sideways. It's shortened in the top bar and in the chart, and a table that has one scrolls inside its own frame.
- A program has up to 200 remarks. Whoever sees the program reads them.
- Each remark shows its author's current name, and is marked "Student" or "Teacher" by their part in that program when they wrote it. No name can imitate the mark.
- A played piece counts for the requirement that it's marked for, even while it waits for the teacher, and the other pieces are arranged around it. The marks are taken in the chair's order, and one is only passed over if following it too would meet fewer requirements. So of two that clash, the later requirement's gives way, even if it's the newer. A mark that's passed over is still shown, with a note, and is followed as soon as that costs nothing.
- A new mark replaces any earlier one of that piece or for that requirement, even a reserve's. Marking changes no tick, lock or accepted length, and doesn't bring in a reserve. Whoever sees the program sees its marks in the lists of pieces.
- A mark goes with its tick, its piece or its requirement, and ticking again doesn't bring it back. It doesn't stop the student from removing the piece or putting it in reserve.
- Marks change neither the verdict, nor which requirements compete, nor which pieces are suggested. They can change which of the competing requirements is the unmet one.
- When several matchings are equally good by the marks, the app picks one, and changing the playing order doesn't change which. A lock keeps a piece in the program, but doesn't make it count ahead of another.
- A piece is added as played or as a reserve, and keeps its ticks, mark, review and accepted length when it's moved either way. One that's brought in is played last. Locking a reserve brings it in, and unlocking leaves it played.
- Reserves are listed apart, in the order that the pieces were first added, and are edited, ticked and removed like any other piece.
- Each group of competing requirements names the reserves that are ticked for any of them, waiting or not. If it lacks several pieces, it says that the first may be for any of its requirements, and that the group may then change.
- A suggestion can be asked for while the exam is open and has requirements, and asking changes nothing. It has every locked piece and no waiting one, meets every requirement and is within the time limits, which may take a piece that counts for nothing.
- Of those sets, it's the one with the fewest pieces moved in or out, then the shorter total, then the earliest added piece that the other lacks. A program that's already "Ready" is just told so.
- With more than 16 pieces to choose from, a program that's already "Ready" is still told so. Any other is asked to lock or remove some, even if its pieces couldn't meet the requirements anyway.
- If there's no such set, the answer shows which requirements compete for the pieces that aren't waiting. If none do, it gives the total nearest the limits, the shorter on a tie, of the sets that fail only on time. Every answer says how many waiting pieces it left out, if any.
- Using a suggestion makes all its moves at once, and deletes nothing. Pieces that stay keep their order, and newcomers follow in the order added.
- A suggestion is refused if any piece, tick, mark, lock, requirement or time limit differs from when it was made. That includes which pieces are in reserve, and the requirements' order. The playing order, remarks and the exam's other details don't matter, nor does a change that has been undone. So a tick may be taken off and put back, unless a mark went with it, and a requirement may be added, ticked and removed.
