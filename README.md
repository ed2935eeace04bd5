# Every Piece Counts Once

A web app in which a conservatory student and their teacher put an exam program together.

- **The chair** of the jury sets exams, lists what each program must include, gives the playing time's limits, and closes an exam when its programs are final.
- **A student** chooses an exam and a teacher, adds and orders pieces, and keeps others in reserve.
- **The teacher** ticks the requirements that each piece could satisfy, may mark it as "Meant for" one of them, accepts any length that the student changes, and locks the pieces that must stay.

The app matches pieces to requirements as they work, and draws the result. It goes by the teacher's marks, unless one would cost a requirement, and then says so beside that mark. When a program falls short, it names the requirements that are competing for too few pieces, and how many more they need. When it runs long, it names the pieces that could go. Each program also has remarks, and a sheet to print for the jury. NOTES.md has the rules.

**"Suggest a program"** chooses a set that would be "Ready" from the played pieces and the reserves, with as few moves as it can, or says why there's none. It chooses from up to 16 pieces that are neither locked nor waiting for the teacher, besides any others, and answers within two seconds. With more, it asks for some to be locked or removed.

**A repeated piece or requirement** is refused, but no rule can catch all that looks alike. Names are compared ignoring case, how an accent was typed, extra spaces and the characters that Unicode calls ignorable. U+2800 counts as a space, and U+FFF9 to U+FFFC as nothing. A new or changed one can't have a direction override (U+202D or U+202E). Anything else gets through, such as a letter from another alphabet, another shape of apostrophe, or words that other direction controls put in a different order. Repeats that were saved earlier stay, and count as they did. So a teacher still has to look before ticking.

## Starting it
    ADMIN_EMAIL=you@example.com ADMIN_PASSWORD='a long password' stet run --watch

Open http://127.0.0.1:8081 and sign in as that chair. Correct your name under your account, set an exam, and invite teachers from People. Students create their own accounts. Mail, with its codes and links, is printed in the terminal. It needs Node 22.15 or later. The server also starts with no settings, but then has no chair.

A chair can demote or disable any other chair. That withdraws every unaccepted invitation to be a teacher or a chair, whoever sent it. Accounts that were already accepted stay, and one of them could be the old chair's, so the remaining chair should look through People.

No account's use is rationed, and anyone may join. Each save writes a whole program, which can be 1 MB, and a suggestion for the largest takes about a third of a second to work out or to use. So one account can keep the server busy until a chair disables it. To let people join by invitation only, set `anyone_may_join` to false in share/joining.stet, and build again. Teachers and chairs then invite the students from People, and the accounts that are already there stay.

    stet prove             # proves the claims
    stet test --scripts    # runs the tests, and those of the built server, which need Chromium and Python
    stet accept            # records the saved types, after they change

## What's proved
A piece is *played* if it isn't in reserve. It's *waiting* if the teacher hasn't reviewed it, or hasn't accepted its present length.

The proofs are about the answers that are worked out and the changes that are saved. What the page shows is only tested, and so is who gets which role. The proofs don't rule out a panic, and they take sign-in, the store and Stet's other libraries on trust.

### What a program is told
For any program that can be saved (share/assessment.stet):
- A piece counts for at most one requirement, and only for one that it's ticked for. A reserve never counts.
- If the played pieces have any way to meet every requirement, they're all met. Otherwise the count of those met is the most that any arrangement could reach.
- If all the played pieces' marks can be followed without meeting fewer requirements, they are. If not, they're taken in the chair's order of requirements. A mark is only passed over if following it, as well as those already followed, would meet fewer.
- Each group of competing requirements really has too few pieces: it's one short for each of its requirements that's unmet. It lists exactly the pieces that are ticked for any of them, with the reserves apart.
- Every unmet requirement is in a group, and no requirement or played piece is in two.
- A requirement only competes if one more played piece for it would meet one more requirement.
- A played piece is *spare* exactly when as many requirements can be met without it. That takes no account of its mark, or of the shortest time allowed. The page suggests cutting the spare ones that aren't locked.
- The playing time is the sum of the played pieces' lengths. A program may be exactly at a limit. If it's outside one, the amount by which it's too short or too long is exact.
- A program is "Ready" exactly when its exam has requirements, its played pieces can meet them all, its time is within the limits, and no played piece is waiting. If only the last fails, it's "Awaiting review". A mark that's passed over doesn't stop it from being "Ready".
- "To review" counts the waiting pieces, reserves included.

These are claims about `assess` and `spare_pieces`. That the page and the table of programs pass them the right program is only tested.

### What's suggested
For any program whose exam has requirements (share/suggestion.stet and share/lineups.stet). A *set* here is a choice of its pieces that has every locked one and no waiting one.
- A suggested program is "Ready". It only moves pieces, and each keeps its ticks, mark, lock, review and accepted length.
- If some set meets every requirement and is within the time limits, then one is suggested, unless the program is already "Ready" or has more than 16 pieces to choose from.
- No other such set moves fewer pieces in or out of reserve. Of those that move as few, none is shorter, and a tie goes to the set with the earliest added piece that the other lacks.
- If the sets that meet the requirements are all outside the time limits, the total that it gives is the nearest of theirs, or the shorter of two that are as near. The amount by which that's too short or too long is exact.
- It says "already ready" exactly when the program is. It only asks for fewer pieces if there are more than 16 to choose from.
- It only says that the requirements can't be met if no set meets them. They might still be met once the teacher accepts a waiting piece.

These are claims about `suggest`. That "Use this program" saves its answer is only tested.

A piece compares as unchanged exactly when its composer, title, length, review, lock and accepted length are the same, it's still played or still in reserve, and it has the same ticks and mark for the exam's present requirements (share/repertoire.stet). That using a suggestion and removing a piece go by that comparison is only tested.

### What can be saved
For every change that the server can make (src/state.stet and src/program_rules.stet):
- Nobody but a program's teacher removes or changes a locked piece, even by withdrawing the program. A student can still move it in the order. By changing the other pieces, they can also change which of its ticked requirements it counts for, even if it's marked.
- Nobody but its teacher ticks, unticks, locks or unlocks a piece, makes a reviewed piece unreviewed, or renames a reviewed piece. A student can still remove a piece that isn't locked, and its ticks and mark go with it.
- Nobody but its teacher marks a piece, or clears the mark of one that stays. No change gives a requirement a second mark.
- Nobody but its teacher changes which length of a piece counts as accepted.
- A new tick is for a requirement that the exam has.
- No two pieces of a program share an id, nor do two requirements of an exam, and neither uses an id again. A program that's withdrawn and started again counts as a new one.
- A piece can't be added or renamed so that its composer and title repeat another's, nor a requirement so that its name does. Which names count as the same (src/lookalikes.stet) is only tested.
- No new or changed composer, title or requirement's name has a direction override. Which characters count as one is only tested.
- Only a student starts a program, and only their own. Only they withdraw it, and only they and its teacher change its pieces.
- Only a chair changes a program's teacher, and nobody is their own.
- Only a chair changes an exam, and one that has programs isn't deleted.
- While an exam is closed, its programs, requirements, time limits and other details don't change. It keeps the names that each program's student and teacher had when it closed (src/closing_names.stet).
- Only a program's student and its teacher add remarks, each under their own account. No remark is edited or removed, unless the whole program is withdrawn.

The server also checks each of these on every change. When a new release starts on older data, it checks that the ids differ, that nobody is their own teacher, and that each program has its exam and its student.

### Who disables people
- Only a chair disables or enables an account (src/main.stet and src/people.stet). That a teacher can't replace a disabled invitation with a new one is only tested.

### What stays hidden
- The replies to a student don't depend on other students' programs, or on whether there are any. A teacher's don't depend on other people's programs that they don't teach. That includes refusals, counts and the order of lists, and still holds after the caller's own changes (src/privacy.stet).
- Queries and mutations can only open a saved program through `access.read`. It opens one for its student, its teacher and a chair, and for nobody else.

The first of those covers today's queries and mutations about exams and programs, and the table of programs. It leaves out those for accounts, people and the list of teachers, how long a reply takes, and how live updates are delivered. A new query or mutation isn't covered until it's listed in src/privacy.stet. Until then it could give away that a program exists, and who its student and its teacher are, since finding those out doesn't open it.

## What's checked as it runs
- A locked piece is always played. That's part of a piece's type (share/repertoire.stet), so no other kind can be built, saved or read.
- A piece has one mark at most, and only for a requirement that it's ticked for. That's part of its type too.
- Only a teacher or a chair sets someone else's name. A change that breaks this isn't saved.

## What's only tested
- That a group of competing requirements can't be split further, the order of the groups, and that the playing order and locks don't change the matching. Those are tried on generated programs, up to the largest.
- That what's allowed succeeds, and saves what was asked for. Generated steps are compared with a plain model (src/model.tests).
- That a program without marks is matched as it was before there were any, and that marks change neither which requirements compete nor which pieces are suggested.
- That marking replaces the earlier marks and changes nothing else, and that a mark isn't shown once its requirement is removed (src/marks.tests).
- That no reserve is on the jury sheet, that each waiting piece is marked there, and the order of the reserves and of the pieces that are brought in.
- A suggestion's lists of what comes in and goes out, which requirements it shows as competing, and its count of waiting pieces. The first two are compared with trying every set, on generated shortlists.
- That a suggestion is refused just when what it was made from differs, and that one for the largest program takes under two seconds (test/largest_program.py).
- That a teacher only accepts the length that they saw, and just which of their steps accept one.
- That no name reorders the text round it. Generated names are checked against Unicode's rules for isolates (share/direction.tests), and the screens are toured with Hebrew ones (src/names.tests).
- That the longest names stay in their places, in windows 390, 900 and 1,280 pixels wide.
- That the question before removing a piece is true after each change that the page gets (src/removing.tests). A change to the other pieces that hasn't reached the page doesn't stop the removal.
- That names which were saved before they'd have been refused still open, and count as they did (src/older_data.tests).
- That each remark is marked "Student" or "Teacher" by its author's part when they wrote it, whatever later becomes of names, roles and teachers.
- That a closed exam's sheets, screens and table show the names that it has kept, and that an open one's show the current names.
- That the routes which the proof leaves out don't give a program away either. Scenes are played with and without the secret, and every route's replies compared. Their timing isn't.
- That an open screen hears nothing of a program that's hidden from it, even one that it was showing.
- That no screen needs memory for every student's program at once.
- That the invitations to be a teacher or a chair go when a chair does, links and all. Generated changes to accounts are compared with a plain model (src/people_model.tests).
- Who may invite people and give roles, and that the teacher who is chosen for a program is one who teaches.
- The limits on how many pieces, requirements and remarks there are, reading a typed length, and all that the page shows.
- Screens that are out of date, people acting at once, lost replies and restarts.

## Finding your way
- share/ has the matching, how it goes by the marks, the search for a suggestion and the types that both sides use. Start at assessment.stet.
- src/ is the server. state.stet has the saved data, and access.stet says who may do what. privacy.stet is only a proof.
- site/ is the page, which starts in site/src/app.stet. site/catalogs/en.json rewords one of Stet's messages, so that no text follows the name in it.

The page uses Stet's look, sortable lists, data table, dialogs, menus, toasts, tooltips and icons. It leaves the combobox's MultiSelect, since a teacher needs to see a piece's unticked requirements beside the ticked ones, and a plain select is enough to choose a teacher. The matching and the time bar are drawn by hand, since there's no part for charts.

## Putting it online
Stet's pages are experimental.

For a hosting service, run `stet release --verify --target x86_64-linux-gnu` and then `stet deploy docker`, which adds a Dockerfile and out/backup. Ship everything in out/, and give it these settings. `stet doc DEPLOY BACKUPS` has the rest.
- HOST=0.0.0.0 serves other machines, and PORT is 8080 by default. HOSTS lists the names that people call it by, separated by commas, such as notes.example.com or a router's nas.lan or nas.fritz.box. The server refuses any other, apart from an address or a local name such as localhost.
- STET_BEHIND_PROXY=https says that a proxy in front of it handles TLS. With no proxy, as on a local network, set it to `none`. Passwords and cookies then travel unencrypted.
- DATA is the folder that it saves in, which has to be on a disk that lasts. After the first start, set DATA_THERE=1, so that it won't start empty if that disk is missing. Back it up with `out/backup --from FOLDER --to NEW_FOLDER`, and never with cp.
- ADMIN_EMAIL and ADMIN_PASSWORD add the chair. Use an address that's yours, since its mail can reset the password. If no chair can sign in, a new address adds another.
- SMTP is the mail relay's HOST:PORT, and SMTP_LOGIN is user:password@HOST if it needs a login. MAIL_FROM is the sender's address, and SITE_URL is where a mail's links lead.
