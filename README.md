# While You're Up That Tree

A canopy station's favor board. Climbers post the trees that they're going up, with the minutes that they can spare. Researchers post wants, such as leaves from five different trees of one species. Each climb shows the wants that its tree would advance, nearest completion first. Its climber promises samples, can print the list to take up, and later marks each one collected or missed. Researchers watch their wants fill, and download their samples as a spreadsheet.

NOTES.md has the rules, and the open questions about them.

## Starting it

    stet run --watch    # serves it at http://127.0.0.1:8081, and needs Node 22.15 or later
    stet test           # runs the tests
    stet prove          # proves the rules

It needs no settings. Create an account, and the server prints the code that it would have mailed you. Anyone can join, unless share/joining.stet says otherwise.

For an admin, set ADMIN_EMAIL and ADMIN_PASSWORD. On their account screen, an admin sets the station's time zone and gives out roles. Admins can demote or disable each other. Staff can invite and disable members, and correct a tree's species.

## What's proved

These hold for every mutation, and are also checked before each change is saved:

- The same tree never counts twice toward one want. That two spellings of a tag are read as the same tree is only tested, and a tree that has two different tags is taken for two trees.
- Promised work never exceeds a climb's spare minutes.
- Only the climber can make, withdraw or report on a climb's promises. Only its owner can post or change a climb or a want, and only staff can change a tree that has a climb.
- A want never has more trees promised or collected than it asks for, and while it has any, its sample and species don't change. Counting a want's trees is only tested.
- A new promise is for its climb's tree and an open want, takes the want's minutes, and is neither for another species nor too late. Comparing species and working out the station's day are only tested.

Two functions have proofs of their own:

- The check on a new promise accepts it exactly when those rules allow it. That it's then saved is only tested.
- Ranking wants puts those with the fewest trees to find first, and loses none. Choosing which wants to rank, and breaking ties, are only tested.

That calling off a climb leaves no promise or minutes behind is checked on every call. The proofs trust Stet's store.

## What's only tested

- Everything on the page, including its totals, lists and drawings, and the spreadsheet.
- That a visitor sees nothing, and that only staff see email addresses. No table is private, since members share the whole board.
- That only an admin sets the time zone, which is also checked before each change is saved.
- The other rules in NOTES.md, and the words of each refusal.
- Climbers who act at once, screens that are out of date, lost replies, crashes and restarts. src/model.tests also compares the server with a plain model, on generated steps.

## Reading the code

- src/records.stet has the saved rows, and src/state.stet lists their rules, which src/rules.stet spells out. src/access.stet says who may see and do what.
- src/matching.stet decides what a tree would advance, and src/promises.stet makes promises.
- site/src/ has a file for each screen. It uses Stet's look, data tables, dialogs, comboboxes, tabs, toasts, avatars and icons. Climbs and wants are cards in place of data tables, since their order is fixed and each has a drawing. There are no menus, since no screen has more than three actions together.
- src/busy_station.tests fills a station with realistic data, for taking screenshots.

## Putting it online
Stet's pages are experimental, and `stet doc KNOWN.pages` lists their known bugs.

For a hosting service, run `stet release --verify --target x86_64-linux-gnu` and then `stet deploy docker`, which adds a Dockerfile and out/backup. Ship everything in out/, and give it these settings. `stet doc DEPLOY BACKUPS` has the rest.
- HOST=0.0.0.0 serves other machines, and PORT is 8080 by default. HOSTS lists the names that people call it by, separated by commas, such as notes.example.com or a router's nas.lan or nas.fritz.box. The server refuses any other, apart from an address or a local name such as localhost.
- STET_BEHIND_PROXY=https says that a proxy in front of it handles TLS. With no proxy, as on a local network, set it to `none`. Passwords and cookies then travel unencrypted.
- DATA is the folder that it saves in, which has to be on a disk that lasts. After the first start, set DATA_THERE=1, so that it won't start empty if that disk is missing. Back it up with `out/backup --from FOLDER --to NEW_FOLDER`, and never with cp.
- ADMIN_EMAIL and ADMIN_PASSWORD add an admin. Use an address that's yours, since its mail can reset the password. If no admin can sign in, a new address adds another.
- SMTP is the mail relay's HOST:PORT, and SMTP_LOGIN is user:password@HOST if it needs a login. MAIL_FROM is the sender's address, and SITE_URL is where a mail's links lead.
