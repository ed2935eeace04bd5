# Notes

## Open questions
- **Is someone who is only invited as a chair already one?** We took it that they aren't, since they can't have invited anyone. So disabling that invitation or lowering its role withdraws no other.

## Rules that must always hold
Who may see and do what:

| | Student | Teacher | Chair |
|-|-|-|-|
| Exams and their requirements | reads | reads | writes |
| Sees a program | their own | their students' | all |
| Starts or withdraws a program | their own | no | no |
| Adds, edits, orders and removes pieces | their own, within the rules below | their students' | only as its teacher |
| Writes remarks on a program | their own | their students' | only as its teacher |
| Ticks, locks and accepts lengths | no | their students' | only as its teacher |
| Changes a program's teacher | no | no | yes |
| Invites people | no | students | anyone, and gives roles |
| Disables and enables people | no | no | anyone else |

1. One piece satisfies at most one requirement, and only one that it's ticked for.
2. If the pieces can meet every requirement, the app finds a way. If they can't, it meets as many as any arrangement could.
3. When a program falls short, the requirements that are shown as competing really have too few pieces among them.
4. A student can't remove or change a locked piece, not even by withdrawing the program. They can still move it in the order.
5. Only a program's teacher ticks, unticks, locks or unlocks, so students never tick. A student can't rename a piece that the teacher has reviewed, since its ticks would then be for other music.
6. A student never sees another student's program, and can't tell whether one exists.
7. Only its student and its teacher change a program's pieces, and nobody is their own teacher.
8. Only the chair changes an exam or its requirements.
9. While an exam is closed, its programs stay as they are, and so do its requirements and time limits. Nothing that anyone does changes its jury sheets until it's reopened.
10. Only a program's student and its teacher write remarks on it, each under their own account. A remark is never edited, and only goes when its program is withdrawn.
11. Each piece of a program and each requirement of an exam has an id of its own, which is never used again there. A new tick is for a requirement that the exam has.
12. A student chooses their teacher when they start a program, and only the chair changes that.
13. Time limits bear on "Ready", and never on the matching. Every piece adds to the total, whether it counts for a requirement or not.
14. A program is never "Ready" with a piece or a length that no teacher of it has accepted.
15. Only a chair disables or enables an account.

## Other rules that a user would notice
- Anyone may join, and starts as a student. Teachers and the chair see everyone's name and email address. A student sees only the teachers' names.
- A teacher can withdraw a student's invitation, unless a chair has disabled it, since inviting them afresh would undo that.
- When a chair is disabled or loses that role, every unaccepted invitation whose role is then teacher or chair is withdrawn, whoever sent it, and its link stops working. People warns of this beforehand. Students' invitations stay.
- A student has at most one program for each exam.
- Each requirement takes one piece. For two studies, the chair lists two requirements.
- An exam has up to 24 requirements, and no two with the same name, compared as titles are below.
- Rewording a requirement keeps its ticks. Removing it loses them, even if it's added again.
- A student can only choose a teacher, or a chair, who has accepted their invitation and isn't disabled.
- A teacher who is made a student no longer sees the programs that they taught. A student who is made a teacher or a chair keeps their own programs, as their student, but can't start another.
- An exam that has programs can't be deleted.
- A program has up to 40 pieces. It can't list the same composer and title twice, ignoring case, extra spaces and characters that don't show, since that piece could then count twice. If a program already has such a pair, neither's length can change until one is renamed or removed.
- Only the teacher can tell that two titles are one piece, even if they differ by just an apostrophe's shape or a letter from another alphabet. Nothing counts until they tick it.
- A length is typed as 4:30, 4'30" or just 4. Seconds alone, as in 45", are refused, and are typed as 0:45.
- A piece is reviewed once its teacher has ticked it, locked it or said that it fits nothing. The student can still change its length or remove it, unless it's locked.
- Reviewing a piece accepts its length. If the student then changes that, the piece waits for the teacher: it shows the length that they last accepted, and counts under "To review". Its ticks still count, and the total uses the new length.
- The wait ends when the teacher accepts the length that they saw, changes it or locks the piece, or when the student puts the accepted length back. Ticking or renaming doesn't end it.
- A program that would be "Ready" reads "Awaiting review" while any piece is retimed or unreviewed, even one that the teacher added, and even in a closed exam.
- A student may remove an unlocked piece, and may withdraw a program, remarks and all, while nothing in it is locked. Locks are the teacher's way to prevent it.
- Even the teacher has to unlock a piece before removing it.
- When a program's teacher changes, its ticks, locks and accepted lengths stay, and the old teacher no longer sees it.
- An exam's day closes nothing. The chair closes an exam, which also fixes its details, and can reopen it. Its programs then leave the teachers' first screen, and are listed on the exam's own.
- People may rename themselves at any time. While an exam is closed, its programs show their student's and teacher's names as they were at closing: on the jury sheet, on the program's screen and in the table. Reopening brings back the current names, and closing again fixes them anew.
- A program has up to 200 remarks. Whoever sees the program reads them.
- Each remark shows its author's current name, and is marked "Student" or "Teacher" by their part in that program when they wrote it. No name can imitate the mark.
- When several matchings are equally good, the app picks one, and changing the playing order doesn't change which. A lock keeps a piece in the program, but doesn't make it count ahead of another.
