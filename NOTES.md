# Notes

## Rules that must always hold
Who may see and do what:

| | Student | Teacher | Chair |
|-|-|-|-|
| Exams and their requirements | reads | reads | writes |
| Sees a program | their own | their students' | all |
| Starts a program and chooses its teacher, or withdraws it | their own | no | no |
| Adds, edits, orders and removes pieces | their own, within the rules below | their students' | only as its teacher |
| Moves pieces in and out of reserve, and asks for and uses a suggestion | their own | their students' | only as its teacher |
| Writes remarks on a program | their own | their students' | only as its teacher |
| Ticks, marks and locks, undoes those, and accepts lengths | no | their students' | only as its teacher |
| Changes a program's teacher | no | no | yes |
| Invites people | no | students | anyone, and gives roles |
| Disables and enables people | no | no | anyone else |

1. Nobody does more than the table allows, and nobody is their own teacher.
2. A student never sees another student's program, and can't tell whether one exists.
3. One piece satisfies at most one requirement, and only one that it's ticked for.
4. If the played pieces can meet every requirement, the app finds a way. If they can't, it meets as many as any arrangement could, and the requirements that are shown as competing really have too few played pieces among them.
5. Time limits bear on "Ready", and never on the matching. Every played piece adds to the total, whether it counts for a requirement or not.
6. A reserve never satisfies a requirement, adds to the playing time or appears on the jury sheet.
7. A locked piece is always played. A student can't remove or change it, not even by withdrawing the program. They can still move it in the order.
8. A student can't rename a piece that the teacher has reviewed, since its ticks would then be for other music.
9. A program is never "Ready" while it plays a piece or a length that no teacher of it has accepted.
10. A piece is only ever marked as "Meant for" a requirement that it's ticked for. A piece has one mark at most, and so does a requirement. Only the teacher clears the mark of a piece that stays.
11. A suggestion that's used leaves the program "Ready", and it's refused as changed only if something that it was made from differs. With up to 16 pieces that are neither locked nor waiting, one is found whenever one exists.
12. While an exam is closed, its programs stay as they are, and so do its requirements and time limits. Nothing that anyone does changes its jury sheets until it's reopened.
13. A remark is written under its author's own account. It's never edited, and only goes when its program is withdrawn.
14. Each piece of a program and each requirement of an exam has an id of its own, which is never used again there. A new tick is for a requirement that the exam has.
15. No name of a composer, piece, requirement, exam or person changes how the text round it reads. So a length always reads as the one that's saved.

## Other rules that a user would notice
These are the ones that neither SPEC.md nor README.md gives.

### People
- Teachers and the chair see everyone's name and email address. A student sees only the teachers' names, and can only choose a teacher, or a chair, who has accepted their invitation and isn't disabled.
- A teacher can withdraw a student's invitation, unless a chair has disabled it, since inviting them afresh would undo that.
- People warns that invitations will go before a chair is demoted or disabled. Each goes by the role that it has then, so students' invitations stay. Someone who is only invited as a chair isn't one yet, so disabling that invitation or lowering its role withdraws no other.
- A teacher who is replaced, or made a student, no longer sees the program, and their ticks, marks, locks and accepted lengths stay. A student who is made a teacher or a chair keeps their own programs, as their student, but can't start another.
- People may rename themselves at any time. A remark shows its author's current name, and no name can imitate its "Student" or "Teacher". Reopening an exam brings back the current names, and closing it again fixes them anew.
- A long name wraps, and never makes the page scroll sideways. It's shortened in the top bar and in the chart, and a table that has one scrolls inside its own frame.

### Exams and programs
- An exam has up to 24 requirements, and each takes one piece. For two studies, the chair lists two requirements.
- Rewording a requirement keeps its ticks and marks. Removing it loses them, even if it's added again.
- An exam's day closes nothing. Once the chair closes it, its programs leave the teachers' first screen, and are listed on the exam's own.
- A student has at most one program for each exam, and may withdraw it while nothing in it is locked. Whoever sees a program sees its remarks and its marks.

### Pieces
- A program has up to 40 pieces, reserves included.
- A length is typed as 4:30, 4'30" or just 4. Seconds alone, as in 45", are refused, and are typed as 0:45.
- **Repeats.** A piece repeats another, played or in reserve, if both its composer and its title do. If a program already has such a pair, neither's length can change until one is renamed or removed. A direction override that's already saved doesn't stop a change to anything else, and exams' titles and people's names may have one.
- **Reserves.** A piece is added as played or as a reserve, and keeps its ticks, mark, review and accepted length when it's moved either way. One that's brought in is played last. Reserves are listed apart, in the order that the pieces were first added, and are edited, ticked and removed like any other piece.
- **Locks.** Locking a reserve brings it in, and unlocking leaves it played. Even the teacher has to unlock a piece before removing it or putting it in reserve.
- **Waiting.** A piece is reviewed once its teacher has ticked it, locked it or said that it fits nothing, even if they added it themselves. That accepts its length. If the student then changes the length, the piece waits again, and shows the one that was last accepted. Its ticks and mark still count, and the total uses the new length. That wait ends when the teacher accepts the length that they saw, changes it or locks the piece, or when the student puts the accepted length back. Ticking, marking, renaming and closing the exam don't end it.
- **Removing.** The question before removing a piece says whether a requirement would be lost, and is asked afresh if the page gets a change that alters the answer. A new tick, mark or length doesn't stop the removal. A rename or a lock does, and so does any change to the piece that the page hasn't had yet. The question goes if the piece is moved in or out of reserve.

### The matching
- When several matchings are equally good by the marks, the app picks one.
- Each group of competing requirements names its ticked reserves, waiting or not. If it lacks several pieces, it says that the first may be for any of its requirements, and that the group may then change.
- **Marks.** A new mark replaces any earlier one of that piece or for that requirement, even a reserve's. A mark goes with its tick, and ticking again doesn't bring it back. Of two that clash, the later requirement's gives way, even if it's the newer, and is followed as soon as that costs nothing. Marks never change the verdict, but can change which of the competing requirements is the unmet one.

### Suggestions
- A suggestion can be asked for while the exam is open and has requirements, and asking changes nothing. It may take a piece that counts for nothing, to reach the shortest time. With too many pieces to choose from, it asks for fewer even if they couldn't meet the requirements anyway. If the pieces that aren't waiting can't meet them, it shows which requirements compete for those. Every answer says how many waiting pieces it left out, if any.
- Using one makes all its moves at once. Pieces that stay keep their order, and newcomers follow in the order added. It's refused if any piece, tick, mark, lock, requirement or time limit differs from when it was made, which includes what's in reserve and the requirements' order. The playing order, remarks and the exam's other details don't matter, nor does a change that has been undone.
