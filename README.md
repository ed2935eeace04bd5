# Every Piece Counts Once

This is a web app in which a conservatory student and their teacher put an exam program together. A jury may ask for a study, a slow movement and a modern work, and one piece may be two of those, but it can only count once. The app works out which piece counts for what, and totals the playing time. When a program falls short, it says which requirements are competing for too few pieces.

Three kinds of people use it:
- **The chair** of the jury sets exams, lists what each program must include, gives the playing time's limits, and closes an exam when its programs are final.
- **A student** chooses an exam and a teacher, adds and orders pieces, and keeps others in reserve.
- **The teacher** ticks the requirements that each piece could satisfy, may mark it as "Meant for" one of them, accepts any length that the student changes, and locks the pieces that must stay.

## Try it
You need Stet, and Node 22.15 or later. Start the server from this folder:

    ADMIN_EMAIL=you@example.com ADMIN_PASSWORD='a long password' stet run

When it prints `ready 8080`, open http://127.0.0.1:8080. It saves in the folder data/, and prints its mail in the terminal. You'll play all three people in turn.

**The chair sets an exam.**
1. Sign in as `you@example.com`, with `a long password`.
2. Go to Exams and press "New exam". Call it `Piano`, give it `15` as the shortest time and `20` as the longest, and press "Create exam".
3. Add three requirements: `Study`, `Slow movement` and `Modern work`.
4. Go to People and press "Invite someone". Enter `Tess` and `tess@example.com`, choose the role "teacher", and press "Invite".
5. Open the link that's printed in the terminal, and set Tess's password to `a long password` too. Press "Sign in with it", which brings you back to the sign-in form.

**Ann, a student, lists her pieces.**
1. Press "Create an account", and join as `ann@example.com`, with the name `Ann` and the same password. Enter the code that's printed in the terminal, and press "Join" again.
2. Press "Start a program", choose Tess, and press "Start my program".
3. Enter these three pieces, and then sign out.

| Composer | Title | Length | Press |
|-|-|-|-|
| Chopin | Étude | 4:00 | "Add piece" |
| Ligeti | Fanfares | 3:30 | "Add piece" |
| Beethoven | Adagio | 8:00 | "Add as a reserve" |

**Tess, her teacher, says what each could count for.**
1. Sign in as `tess@example.com`, and click Ann's name.
2. Tick Study and Slow movement for the Étude, Study and Modern work for Fanfares, and Slow movement for the Adagio. Every requirement now has a played piece ticked for it, but the program "Falls short", and the page says why:

       Study, Slow movement and Modern work are competing for 2 pieces

3. Press "Suggest a program", which proposes to bring in the Adagio, and then "Use this program". The program is now "Ready", with 3 of 3 requirements met in 15:30.
4. Press "Jury sheet" for the page to print. It lists:

| Composer | Title | Length | Counts as |
|-|-|-|-|
| Chopin | Étude | 4:00 | Study |
| Ligeti | Fanfares | 3:30 | Modern work |
| Beethoven | Adagio | 8:00 | Slow movement |

Ctrl-C stops the server. For real use, the chair should first replace the name "Jury chair" under their account.

## What else it does
- The matching goes by the teacher's marks, unless one would cost a requirement, and then the page says so beside that mark.
- When a program runs long, the page names the pieces that could go.
- "Suggest a program" chooses a set that would be "Ready" from the played pieces and the reserves, with as few moves as it can, or says why there's none.
- A student and their teacher can write remarks to each other on the program.

NOTES.md has the rules that must always hold, and the smaller ones that aren't given here.

## What's proved
A proof covers every input, and a test covers only those that it tries. In short, it's proved that no piece counts twice, that every requirement is met whenever the played pieces allow it, that a student can't tick a piece or remove a locked one, and that the replies about exams and programs give no other student's program away. The lists below say exactly what that covers.

A piece is *played* if it isn't in reserve. It's *waiting* if the teacher hasn't reviewed it, or hasn't accepted its present length.

The proofs are about the answers that are worked out and the changes that are saved. What the page shows is only tested, and so is who gets which role. The proofs don't rule out a panic, and they take sign-in, the store and Stet's other libraries on trust.

### What a program is told
For any program that can be saved (share/assessment.stet), these hold:
- A piece counts for at most one requirement, and only for one that it's ticked for. A reserve never counts.
- If the played pieces have any way to meet every requirement, they're all met. Otherwise the count of those met is the most that any arrangement could reach.
- If all the played pieces' marks can be followed without meeting fewer requirements, they are. If not, they're taken in the chair's order of requirements. A mark is only passed over if following it, as well as those already followed, would meet fewer.
- Each group of competing requirements really has too few pieces: it's one short for each of its requirements that's unmet. It lists exactly the pieces that are ticked for any of them, with the reserves apart.
- Every unmet requirement is in a group, and no requirement or played piece is in two.
- A requirement only competes if one more played piece for it would meet one more requirement.
- A played piece is *spare* exactly when as many requirements can be met without it. That takes no account of its mark, or of the shortest time allowed. The page suggests cutting the spare ones that aren't locked.
- The playing time is the sum of the played pieces' lengths. A program may be exactly at a limit. If it's outside one, the amount by which it's too short or too long is exact.
- A program is "Ready" exactly when its exam has requirements, its played pieces can meet them all, its time is within the limits, and no played piece is waiting. If only the last fails, it's "Awaiting review". A mark that's passed over doesn't stop it from being "Ready".
- "To review" counts the waiting pieces, reserves included.

These are claims about `assess` and `spare_pieces`. That the page and the table of programs pass them the right program is only tested.

### What's suggested
These hold for any program whose exam has requirements (share/suggestion.stet and share/lineups.stet). A *set* here is a choice of its pieces that has every locked one and no waiting one.
- A suggested program is "Ready". It only moves pieces, and each keeps its ticks, mark, lock, review and accepted length.
- If some set meets every requirement and is within the time limits, then one is suggested, unless the program is already "Ready" or has more than 16 pieces to choose from.
- No other such set moves fewer pieces in or out of reserve. Of those that move as few, none is shorter, and a tie goes to the set with the earliest added piece that the other lacks.
- If the sets that meet the requirements are all outside the time limits, the total that it gives is the nearest of theirs, or the shorter of two that are as near. The amount by which that's too short or too long is exact.
- It says "already ready" exactly when the program is. It only asks for fewer pieces if there are more than 16 to choose from.
- It only says that the requirements can't be met if no set meets them. They might still be met once the teacher accepts a waiting piece.

These are claims about `suggest`. That "Use this program" saves its answer is only tested.

A piece compares as unchanged exactly when its composer, title, length, review, lock and accepted length are the same, it's still played or still in reserve, and it has the same ticks and mark for the exam's present requirements (share/repertoire.stet). That using a suggestion and removing a piece go by that comparison is only tested.

### What can be saved
For every change that the server can make (src/state.stet, src/exam_rules.stet and src/program_rules.stet), these hold:
- Nobody but a program's teacher removes or changes a locked piece, even by withdrawing the program. A student can still move it in the order. By changing the other pieces, they can also change which of its ticked requirements it counts for, even if it's marked.
- Nobody but its teacher ticks, unticks, locks or unlocks a piece, makes a reviewed piece unreviewed, or renames a reviewed piece. A student can still remove a piece that isn't locked, and its ticks and mark go with it.
- Nobody but its teacher marks a piece, or clears the mark of one that stays. No change gives a requirement a second mark.
- Nobody but its teacher changes which length of a piece counts as accepted.
- A new tick is for a requirement that the exam has.
- No two pieces of a program share an id, nor do two requirements of an exam, and neither uses an id again. A program that's withdrawn and started again counts as a new one.
- A piece can't be added or renamed so that its composer and title repeat another's, nor a requirement so that its name does. Which names count as the same (src/lookalikes.stet) is only tested.
- No new or changed composer, title or requirement's name has a direction override. Which characters count as one is only tested.
- Only a student starts a program, and only their own. Only they withdraw it, and only they and its teacher change its pieces.
- Only a chair changes a program's teacher, and nobody is their own.
- Only a chair changes an exam, and one that has programs isn't deleted.
- While an exam is closed, its programs, requirements, time limits and other details don't change. It keeps the names that each program's student and teacher had when it closed (src/closing_names.stet).
- Only a program's student and its teacher add remarks, each under their own account. No remark is edited or removed, unless the whole program is withdrawn.

The server also checks each of these on every change. When a new release starts on older data, it checks that the ids differ, that nobody is their own teacher, and that each program has its exam and its student.

### Who disables people
- Only a chair disables or enables an account (src/main.stet and src/people.stet). That a teacher can't replace a disabled invitation with a new one is only tested.

### What stays hidden
- The replies to a student don't depend on other students' programs, or on whether there are any. A teacher's don't depend on other people's programs that they don't teach. That includes refusals, counts and the order of lists, and still holds after the caller's own changes (src/privacy.stet).
- Queries and mutations can only open a saved program through `access.read`. It opens one for its student, its teacher and a chair, and for nobody else.

The first of those covers today's queries and mutations about exams and programs, and the table of programs. It leaves out those for accounts, people and the list of teachers, how long a reply takes, and how live updates are delivered. A new query or mutation isn't covered until it's listed in src/privacy.stet. Until then it could give away that a program exists, and who its student and its teacher are, since finding those out doesn't open it.

## What's checked as it runs
- A locked piece is always played. That's part of a piece's type (share/repertoire.stet), so no other kind can be built, saved or read.
- A piece has one mark at most, and only for a requirement that it's ticked for. That's part of its type too.
- Only a teacher or a chair sets someone else's name. A change that breaks this isn't saved.

## What's only tested
Tests check each of these, and no proof does:
- A group of competing requirements can't be split further, the groups follow the chair's order, and the playing order and locks don't change the matching. Those are tried on generated programs, up to the largest.
- What's allowed succeeds, and saves what was asked for. Generated steps are compared with a plain model (src/model.tests).
- A program without marks is matched as it was before there were any, and marks change neither which requirements compete nor which pieces are suggested.
- Marking replaces the earlier marks and changes nothing else, and a mark isn't shown once its requirement is removed (src/marks.tests).
- No reserve is on the jury sheet, and each waiting piece is marked there. Reserves, and the pieces that are brought in, are in the right order.
- A suggestion lists what comes in and goes out, shows the right requirements as competing, and counts the waiting pieces. The first two are compared with trying every set, on generated shortlists.
- A suggestion is refused just when what it was made from differs, and one for the largest program takes under two seconds (test/largest_program.py).
- A teacher only accepts the length that they saw, and only by the steps that NOTES.md names.
- No name reorders the text round it. Generated names are checked against Unicode's rules for isolates (share/direction.tests), and the screens are toured with Hebrew ones (src/names.tests).
- The longest names stay in their places, in windows 390, 900 and 1,280 pixels wide.
- The question before removing a piece is true after each change that the page gets (src/removing.tests). A change to the other pieces that hasn't reached the page doesn't stop the removal.
- Names which were saved before they'd have been refused still open, and count as they did (src/older_data.tests).
- Each remark is marked "Student" or "Teacher" by its author's part when they wrote it, whatever later becomes of names, roles and teachers.
- A closed exam's sheets, screens and table show the names that it has kept, and an open one's show the current names.
- The routes which the proof leaves out don't give a program away either. Scenes are played with and without the secret, and every route's replies are compared. Their timing isn't.
- An open screen hears nothing of a program that's hidden from it, even one that it was showing.
- No screen needs memory for every student's program at once.
- The invitations to be a teacher or a chair go when a chair does, links and all. Generated changes to accounts are compared with a plain model (src/people_model.tests).
- Only the right people invite others and give roles, and the teacher who is chosen for a program is one who teaches.
- The limits on pieces, requirements and remarks are kept, a typed length is read correctly, and the page shows what it should. That includes the example above (src/example.tests).
- The app copes with screens that are out of date, people acting at once, lost replies and restarts.

## Limits
**Suggestions.** "Suggest a program" chooses from up to 16 pieces that are neither locked nor waiting for the teacher, besides any others, and answers within two seconds. With more, it asks for some to be locked or removed.

**Names and titles**
- A repeated piece or requirement is refused, but no rule can catch all that looks alike. Names are compared ignoring case, how an accent was typed, extra spaces and the characters that Unicode calls ignorable. U+2800 counts as a space, and U+FFF9 to U+FFFC as nothing. A new or changed one can't have a direction override (U+202D or U+202E), and has to be typed afresh. Anything else gets through, such as a letter from another alphabet, another shape of apostrophe, or words that other direction controls put in a different order. Repeats that were saved earlier stay, and count as they did. So a teacher still has to look before ticking.
- Since case is ignored, "Prelude in C" and "Prelude in c" by one composer are one piece. Spell out the key to list both.
- A name or title of only U+3164, U+2800 or U+FE0F can be saved, and shows as blank.
- Two people of one name look the same outside People.

**What nobody is told**
- A new requirement asks for no review, so the teacher isn't prompted to tick pieces for it.
- A student isn't told that their teacher is disabled.
- The jury sheet doesn't say that a mark was passed over.
- Inviting someone again replaces the invitation's role without a warning, and whoever invites isn't told if the mail is refused.

**Trust**
- One person can use up a program's 200 remarks.
- A chair can demote or disable any other chair. That withdraws every unaccepted invitation to be a teacher or a chair, whoever sent it. Accounts that were already accepted stay, and one of them could be the old chair's, so the remaining chair should look through People.
- No account's use is rationed, and anyone may join as a student. Each save writes a whole program, which can be 1 MB, and a suggestion for the largest takes about a third of a second to work out or to use. So one account can keep the server busy until a chair disables it. To let people join by invitation only, set `anyone_may_join` to false in share/joining.stet, and build again. Teachers and chairs then invite the students from People, and the accounts that are already there stay.

## Working on it
    stet run --watch       # serves at http://127.0.0.1:8081, and follows your edits
    stet prove             # proves the claims
    stet test --scripts    # runs the tests, and those of the built server, which need Chromium and Python
    stet accept            # records the saved types, after they change

The server starts without ADMIN_EMAIL and ADMIN_PASSWORD too, but a new one then has no chair.

- share/ has the matching, how it goes by the marks, the search for a suggestion and the types that both sides use. Start at assessment.stet.
- src/ is the server. state.stet has the saved data, exam_rules.stet and program_rules.stet say how it may change, and access.stet says who may do what. privacy.stet is only a proof, and testing/ has the tests' helpers.
- site/ is the page, which starts in site/src/app.stet. site/catalogs/en.json rewords one of Stet's messages, so that no text follows the name in it.

The page uses Stet's look, sortable lists, data table, dialogs, menus, toasts, tooltips and icons. It leaves the combobox's MultiSelect, since a teacher needs to see a piece's unticked requirements beside the ticked ones, and a plain select is enough to choose a teacher. The matching and the time bar are drawn by hand, since there's no part for charts.

## Putting it online
Stet's pages are experimental.

For a hosting service, run `stet release --verify --target x86_64-linux-gnu` and then `stet deploy docker`, which adds a Dockerfile and out/backup. Ship everything in out/, and give it these settings. `stet doc DEPLOY BACKUPS` has the rest.
- HOST=0.0.0.0 serves other machines, and PORT is 8080 by default. HOSTS lists the names that people call it by, separated by commas, such as notes.example.com or a router's nas.lan or nas.fritz.box. The server refuses any other, apart from an address or a local name such as localhost.
- STET_BEHIND_PROXY=https says that a proxy in front of it handles TLS. With no proxy, as on a local network, set it to `none`. Passwords and cookies then travel unencrypted.
- DATA is the folder that it saves in, which has to be on a disk that lasts. After the first start, set DATA_THERE=1, so that it won't start empty if that disk is missing. Back it up with `out/backup --from FOLDER --to NEW_FOLDER`, and never with cp.
- ADMIN_EMAIL and ADMIN_PASSWORD add the chair. Use an address that's yours, since its mail can reset the password. If no chair can sign in, a new address adds another.
- SMTP is the mail relay's HOST:PORT, and SMTP_LOGIN is user:password@HOST if it needs a login. MAIL_FROM is the sender's address, and SITE_URL is where a mail's links lead.
