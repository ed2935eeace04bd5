# Every Piece Counts Once

A web app in which a conservatory student and their teacher put an exam program together.

- **The chair** of the jury sets exams, lists what each program must include, gives the playing time's limits, and closes an exam when its programs are final.
- **A student** chooses an exam and a teacher, and adds and orders pieces.
- **The teacher** ticks the requirements that each piece could satisfy, and locks any that must stay.

The app matches pieces to requirements as they work, and draws the result. When a program falls short, it names the requirements that are competing for too few pieces, and how many more they need. When it runs long, it names the pieces that could go. Each program also has remarks, and a sheet to print for the jury. NOTES.md has the rules.

## Starting it
    ADMIN_EMAIL=you@example.com ADMIN_PASSWORD='a long password' stet run --watch

Open http://127.0.0.1:8081 and sign in as that chair. Correct your name under your account, set an exam, and invite teachers from People. Students create their own accounts, unless share/joining.stet says otherwise. Mail, with its codes and links, is printed in the terminal. It needs Node 22.15 or later. The server also starts with no settings, but then has no chair.

A chair can demote or disable any other chair.

    stet prove             # proves the claims
    stet test --scripts    # runs the tests, and those of the built server, which need Chromium and Python
    stet accept            # records the saved types, after they change

## What's proved
For any pieces, ticks and requirements (share/assessment.stet and share/matching.stet):
- A piece counts for at most one requirement, and only for one that it's ticked for.
- If there's any way to meet every requirement, they're all met. Otherwise the matcher meets as many as any arrangement could.
- The playing time is the sum of every piece's length.

For every change that the server can make (src/state.stet and src/program_rules.stet):
- Nobody but a program's teacher removes or changes a locked piece, even by withdrawing the program.
- Nobody but its teacher can add a tick or a lock, or give a ticked piece another name and keep its ticks.
- Only its student starts or withdraws a program, only they and its teacher change its pieces, and only a chair changes its teacher.
- Only a chair changes an exam. A closed exam's programs don't change, and an exam that has programs isn't deleted.
- Nobody writes a remark in another's name.

Queries can only look inside a saved program through one function, `access.read`. It's proved to give a student their own programs and no others, and a teacher none but their own and their students'.

The proofs take sign-in, the store and Stet's other libraries on trust.

## What's only tested
- Which requirements are shown as competing, how they're grouped, and which pieces could go. Those are compared with trying every arrangement, on generated programs.
- That another student or teacher can't tell whether a program exists, or what's in it. Scenes are played with and without the secret, and the replies compared. Their timing isn't.
- That what's allowed succeeds, that nobody is their own teacher, and that a piece isn't listed twice.
- The time limits, reading a typed length, and all that the page shows.
- Screens that are out of date, people acting at once, lost replies and restarts.

## Finding your way
- share/ has the matching and the types that both sides use. Start at assessment.stet.
- src/ is the server. state.stet has the saved data, and access.stet says who may do what.
- site/ is the page, which starts in site/src/app.stet.

The page uses Stet's look, sortable lists, data table, dialogs, menus, toasts, tooltips and icons. It leaves the combobox's MultiSelect, since a teacher needs to see a piece's unticked requirements beside the ticked ones, and a plain select is enough to choose a teacher. The matching and the time bar are drawn by hand, since there's no part for charts.

## Putting it online
Stet's pages are experimental.

For a hosting service, run `stet release --verify --target x86_64-linux-gnu` and then `stet deploy docker`, which adds a Dockerfile and out/backup. Ship everything in out/, and give it these settings. `stet doc DEPLOY BACKUPS` has the rest.
- HOST=0.0.0.0 serves other machines, and PORT is 8080 by default. HOSTS lists the names that people call it by, separated by commas, such as notes.example.com or a router's nas.lan or nas.fritz.box. The server refuses any other, apart from an address or a local name such as localhost.
- STET_BEHIND_PROXY=https says that a proxy in front of it handles TLS. With no proxy, as on a local network, set it to `none`. Passwords and cookies then travel unencrypted.
- DATA is the folder that it saves in, which has to be on a disk that lasts. After the first start, set DATA_THERE=1, so that it won't start empty if that disk is missing. Back it up with `out/backup --from FOLDER --to NEW_FOLDER`, and never with cp.
- ADMIN_EMAIL and ADMIN_PASSWORD add the chair. Use an address that's yours, since its mail can reset the password. If no chair can sign in, a new address adds another.
- SMTP is the mail relay's HOST:PORT, and SMTP_LOGIN is user:password@HOST if it needs a login. MAIL_FROM is the sender's address, and SITE_URL is where a mail's links lead.
