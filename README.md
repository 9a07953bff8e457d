# Glaze Remix Challenge

This is a web app on which a pottery club runs glaze contests. A host posts a starting recipe, and members enter remixes, each of which changes one thing in an earlier recipe. Other members fire them, and report whether they got the promised effect. Each success earns points, half of which pass to the recipe's parent, and so on up the line. The app draws the family tree, and ranks members by what their recipes kept.

It also helps with the work around a contest.
- **Mixing.** It weighs out a test batch of any recipe, suggests what to fire next, and shows photos of people's tiles.
- **Firing.** From "My bench", a member can plan a kiln load, which only they can see. A load has up to 40 numbered tiles from any challenges, with one sheet to weigh them all from and one form to report on them. A tile that didn't fit in the kiln can be moved to another load with its number, unless that load has used the number for another tile.
- **Judging.** A challenge's *judges* are its host, and any staff who haven't entered it. They can strike a false report, and withdraw an unsafe recipe, even the starting one. Everything that comes from a withdrawn recipe then carries the warning.
- **Keeping copies out.** An entry is refused if its glaze is already in the challenge. Words *read alike* if they differ only in capitals, spacing or characters that don't show, so "Frit3134" is "Frit 3134". The one exception is spacing between two digits: "1 1/2" isn't "11/2", and so "Frit 31 34" counts as another material. A near copy, such as Rutile 4.01 for Rutile 4, is accepted, and is for the judges to deal with. So is another word for the same thing, such as "Flint" for "Silica".

NOTES.md has the rules in full.

## Run a first contest
Start the server from this folder. It saves what you do in data/, and Ctrl-C stops it.

    stet run

When it prints `ready 8080`, open http://127.0.0.1:8080. You'll play three people, and can leave any field that isn't mentioned as it is.

1. **Hana joins.** Press "Create an account". Give the email `hana@example.com`, the name `Hana` and the password `test tiles by the kiln`, and press "Join". In place of an email, the server prints a code such as `7gsj-aqjj-59aj`. Enter the one that it printed, and press "Join" again.
2. **Hana hosts.** Press "Host a challenge". Give it the title `Celadon`, and a deadline next week. Name the recipe `Leach`, and say that it comes out `Pale green`. Enter `Feldspar` and `60` as its first material, press "Add a material", and enter `Silica` and `40`. A success is worth 100 points unless you change that. Press "Post the challenge".
3. **Ann remixes the starting recipe.** Press "Sign out", and join in the same way as `Ann`, with `ann@example.com`. Open "Celadon", and then "Leach" in its family tree, and press "Remix this". Under "What changes?", choose "Add a material", and enter `Rutile` and `4`. Name the recipe `Honey`, promise `Amber streaks`, and press "Enter this remix".
4. **Bo remixes Ann's entry.** Sign out, and join as `Bo`, with `bo@example.com`. Open "Celadon" and then "Honey", and remix it by adding `Tin` and `2`. Name it `Milky blue`, promise `A cloudy blue`, and enter it.
5. **Hana reports a success.** A host can't enter, but can fire entries. Sign out, and sign in as Hana. Open "Celadon" and then "Milky blue", choose "Got the effect", and press "File my report".

Go back to "Celadon", and its family tree shows where the 100 points went.

| Recipe | By | Points that reached it | Passed up | Kept |
|-|-|-|-|-|
| Milky blue | Bo | 100 | 50 | **50** |
| Honey | Ann | 50 | 25 | **25** |
| Leach, the starting recipe | Hana | 25 | 0 | **25** |

Under "Standings", Bo is first with 50, and Ann is second with 25. The host isn't ranked, so the starting recipe's 25 are shown below the table.

## Known faults
These are bugs.
- Searching "Entries" for an entry's number, such as "#12", finds nothing. Search for its name instead.
- On a phone, the list under the family tree cuts names short from the 15th generation on, and loses their points from the 19th. The drawing and "Entries" still have them.
- A title, a recipe's name or a promise that's one unbreakable letter, such as 30 joined emoji, can run past its heading, though it moves no weights.

The rules allow these, though each could hurt someone.
- Staff who are competing in a challenge can disable its host, who then can't sign in to judge until someone enables them.
- Notes that were typed for a tile don't follow it to another load. They stay on the old load's form, and are erased with no warning when the rest of that form is filed.
- A member can report on a remix of their own entry, and gain by its success. A judge can strike that report, but only staff can strike the host's.
- A withdrawn entry can still gain points, and win by them, since a tester can change a miss to a success until the deadline.
- Two members can have the same name, so anyone can join under the host's.
- The server's clock is taken to be right. If it's set back by over a minute, to before a challenge closed, that challenge takes entries and reports again.
- Weights are to 0.01 g, so a trace of a material in a tiny batch shows as 0.00, with no warning.

## What's proved, and what's only tested
A proof covers every input, and a test only those that it tries.

### The brief's own rules
These are all proved.
- **Nobody tests their own entry.** No call to the server can save such a report.
- **Each member's report on an entry counts once.** Each success that hasn't been struck is counted exactly once, on its own entry. Misses, struck reports and other challenges' reports earn nothing. A member can't have two reports on an entry, because a report is saved under the entry and their id. That they're told so is only tested.
- **An entry has one parent, which can never change.** The parent is a recipe that was already in the same challenge. An entry's author and change are permanent too, and it's never removed.
- **An entry makes a single change.** The change fits its parent's formula, changes something, does what was asked, and alters nothing else.
- **Half of the points pass up, in whole numbers, and remainders stay put.** What each recipe earned, received, passed up and kept is just what that rule gives it. None of those is negative, and no recipe passes up more than it keeps.
- **No points are created or lost.** The standings and the starting recipe together hold all that was earned.
- **Members are ranked by what their recipes kept.** The standings have each entrant once, with their entries' totals, and nobody else. They're in order of points kept, ties share a place, and nobody leads with no points.

The claims are in src/rules.stet, share/tweak.stet, share/points.stet and `board.load`.

### Limits of all the proofs
- They're about calls that finish, so none rules out a panic.
- Most say what happens if a call is accepted, and not that a fair one will be. That's tested, by playing generated contests against a plain model (src/model.tests).
- They take Stet's word for its store, for who is signed in, and for when two names differ only in their capitals.
- Working out whether words read alike is only tested. So is finding out whether staff have entered a challenge, and so aren't its judges.
- None covers how the page shows or prints a figure. Everything on the page is only tested, including the family tree, apart from the sums of a batch and a sheet.
- Nothing can tell that a tile was really fired, or that two accounts are one person. Judges can strike such reports, and a club can make joining by invitation only, in share/joining.stet.

### Hosting, entering and reporting
It's proved that no call can break these rules (src/rules.stet).
- Nobody hosts, enters or reports in another's name, and a host doesn't enter their own challenge.
- A challenge's host, starting recipe and points for a success never change.
- A closed challenge isn't reopened. It takes no entries, and its testers can't file, change or delete a report. This goes by the server's clock.
- A promise isn't reworded while it has a report.

It's also proved that a new challenge, entry or report is saved as it was sent. An outcome isn't filed for another wording than the one it's sent with, though a call may name none (`reports.file`, `unloading.unload`).

It's only tested that changing and deleting a report do what was asked, and that a photo's metadata is removed. It's only tested that a form remembers the wording, sends it, and says when it has changed.

### Judging
These are proved.
- Only a judge manages a challenge, withdraws its starting recipe or someone else's entry, or strikes a report.
- A withdrawal is never undone, and a withdrawn recipe takes no new remixes or reports. A tester can't change a struck report.
- Whoever strikes or restores a report, withdraws the starting recipe or another's entry, or changes a challenge's wording or deadline is *barred*: from then on, they can never enter that challenge.
- The search for strikes and withdrawals that an earlier release saved bars whoever made each one, and nobody else. Withdrawing your own entry doesn't count (`judging.bar_for_saved_rulings`).

It's only tested that each start makes that search, that nobody is barred without judging, that staff are warned first, and that striking and restoring do what was asked.

### Formulas, copies and weights
These are proved.
- The formula that's sent for a recipe is the starting one, with each change along its line.
- No recipe lists a material twice, whatever its capitals (src/formulas.stet). A new starting recipe has no two materials that read alike either.
- The check on a remix refuses a material that reads like one of its parent's, and doesn't refuse a real change that fits.
- No new entry is a copy, whichever call saves it (src/main.stet). It differs from every earlier recipe in its challenge, in its materials, their proportions, its firing, or how its application or schedule reads. The search for a copy only finds a real one, and finds the earliest (`formulas.earliest_match`).
- A batch lists the formula's materials. Its grams add up to its size exactly, and each is less than 0.01 g from its exact share (site/src/weighing.stet).

It's only tested that the server runs that check on a remix, and that the refusal of a copy names its match.

### What a member is shown
A challenge's *board* is its recipes, points and standings, as the server sends them. These are proved (`board.load`, src/audit.stet).
- Any member is given any challenge's board, and the list of challenges leaves none out.
- A board has each entry once, with its saved parent, its author's account and whether it's withdrawn. It says whether the starting recipe is, too.
- A board marks just the recipes that have a withdrawn ancestor, which may be the starting recipe. A recipe is sent with each of those ancestors, nearest first (`recipes.get`).

A board's names, promises and words of withdrawal are only tested, as are the few words that sum up a change. So is what the list of challenges, the bench and a recipe's screen pick out of a board, including who gains from a success.

Tests in Chromium measure that a table of weights is drawn whole whatever things are called (src/long_names.tests), and that a change reads from old to new, left to right, in any script (test/arrows.py). No other browser has been tried, nor a real phone or printer.

### Daily limits
It's proved that nobody enters or hosts once they've reached the daily limit for that, and that each new entry and challenge keeps the time at which it was made. It's also proved that a limit only refuses a member who has made that many in the last 24 hours (src/limits.stet).

Reading the limits from the settings is only tested, as is the time that a refusal gives for trying again.

### Kiln loads
A tile is *waiting* while its owner could report on its entry. These are proved.
- Only its owner starts, changes or deletes a load. Its cone and atmosphere never change, and nobody has more than 10.
- In a load, a tile's number always means the same entry, even if tiles are moved in and out. A removed tile's number never comes back (`loading.remove`).
- An entry is only added if the member could report on it, it has the load's cone and atmosphere, and it's on none of their loads. It gets the next number, with the promise that they read (`loading.add`).
- Only a waiting tile is moved, and only to another of the member's loads that has room and the same firing. That tile alone leaves its load and joins the other, with its number and both wordings of its promise. No other load changes, nor any report, and a refused move changes nothing (`moving.move`).
- When a load is opened, each tile comes with the right entry, formula and withdrawn ancestors (`tiles.get`).
- The sheet's totals add up to one batch for each tile that's counted, and the largest comes first. The step that adds up each material is right too, and gives names that read alike one total (site/src/totals.stet).
- If an unloading is accepted, each tile that had an outcome was waiting, with its promise accepted, and now has an ordinary report of just what was sent. Nothing else has changed (`unloading.unload`).

These are only tested.
- Whatever fits a load is offered, in order, and is accepted, as is a fair move or unloading. A refused unloading names each tile at fault. The model plays all of that, but accepting a new promise has examples alone, as do the loads that "Move" offers.
- Removing a tile leaves the others.
- A move saves both loads together, and a refused unloading saves nothing. Both rest on the store.
- A load that's opened has all of its tiles, with their promises and which of them are waiting, and has the right batch size.
- The totals are handed each waiting tile's own weights, and no others. Their spelling and the order of ties are right.

### Secrets
A struck report's clay, notes and photo are for its tester and the judges, and a load is for its owner. These are proved.
- Anyone else gets the same answer, or the same refusal, whatever those secrets are. That's proved for ten queries: the list of challenges, a board, a recipe, the bench, and the six about loads (src/privacy.stet).
- Anyone else who looks up a struck report's photo is refused, just as for a photo that doesn't exist (`access.photo`).

Every other call is only tested, including the mutations and the route that sends photos. It's also only tested that a visitor sees nothing, and that only staff see email addresses. src/access.tests finds each route by itself. No table is `Private`, and nothing checks what a call's timing gives away.

### Speed and failures
It's proved that long names don't multiply the work of a board, or of one formula. The slowest step in either is preparing a material's name for comparing, and that's done at most 30 times for the starting recipe, and three times for each entry. The search for a copy and the work for a load have no such proof, and are only timed.

No limit on time or memory is proved, and both grow with the number of entries. The daily limits slow that growth for each account, but anyone can make more accounts. A new entry is compared with its whole challenge while other saves wait. After 1,000 entries that took 0.02 s, or 0.1 s if they were the costliest.

What happens with stale screens, simultaneous calls, lost replies, crashes and restarts is only tested, in simulations. A real mail relay and a backup haven't been tried. These scripts run the built server at full size.
- test/large_club.py plays 1,500 entries and 4,500 reports.
- test/flood.py times the front page, and a new entry, after 1,000 of the costliest entries. slow/flood.sh puts them all in one challenge.
- test/full_kiln.py fills and unloads 10 loads of 40 tiles, and moves all of one's tiles.

### What's checked as it runs
- Every save is checked against the rules that `State.rules` names, in src/state.stet. All are proved too, except that only staff set someone else's name. It's also checked that no entry's number is skipped, and the proofs about the board and about struck reports rest on that.
- Whenever a load is saved, it's checked that it has at most 40 tiles, that their numbers go up, and that none of those is marked as free for a moved tile.
- Each new entry's number is checked to be higher than its parent's.
- When a release that changes these checks first starts, it checks that no saved entry is missing, each change still fits, each starting recipe lists a material once, and each report is on someone else's entry. If not, it names the rule and a row, and doesn't start. For a change that doesn't fit, that row is its challenge's first entry. A start with 5,000 of the largest entries took under half a second.

## Working on the code
    stet run --watch    # serves it at http://127.0.0.1:8081, and takes each edit
    stet test           # needs Node 22.15 or later, and Chromium
    stet prove
    slow/flood.sh       # takes a minute, so stet test leaves it out

- share/ has recipes, changes, points and ranking, as plain functions. Start at points.stet.
- src/ is the server. state.stet has the saved data, and access.stet says who may do what. audit.stet and privacy.stet never run, and only say what's proved. Run `stet accept` after changing a saved type.
- site/src/ is the page, with a file for each screen.
- src/helpers/ has what the tests share, and AGENTS.md says what to watch for when you make a change.

The page uses Stet's data table, zoomable frame, tree view, uploads, combobox, dialogs, tabs, toasts and tooltips. The family tree is drawn by hand, since tree_view can't show points along its branches, and a phone gets both. It leaves out diff_view, since a remix differs by one value that's marked in the table which people weigh from, and a reworded promise is shown whole, with its tile. It leaves out menus, since no screen has more than three actions together. "Move" opens a dialog, which has room for a thumb, and for why a load can't take the tile.

## Accounts
Anyone can join, with a code that's mailed to them. Staff can invite members and disable them. Admins give roles, and can demote or disable each other.

## Putting it online
Stet's pages are experimental. A built server starts with no settings, but nobody can join until it has SMTP (below), or `SMTP=log` to print the mail.

For a hosting service, run `stet release --verify --target x86_64-linux-gnu` and then `stet deploy docker`, which adds a Dockerfile and out/backup. Ship everything in out/, and give it these settings. `stet doc DEPLOY BACKUPS` has the rest.
- HOST=0.0.0.0 serves other machines, and PORT is 8080 by default. HOSTS lists the names that people call it by, separated by commas, such as notes.example.com or a router's nas.lan or nas.fritz.box. The server refuses any other, apart from an address or a local name such as localhost.
- STET_BEHIND_PROXY=https says that a proxy in front of it handles TLS. With no proxy, as on a local network, set it to `none`. Passwords and cookies then travel unencrypted.
- DATA is the folder that it saves in, which has to be on a disk that lasts. After the first start, set DATA_THERE=1, so that it won't start empty if that disk is missing. Back it up with `out/backup --from FOLDER --to NEW_FOLDER`, and never with cp.
- DAILY_ENTRIES is how many entries a member may make in any 24 hours, and DAILY_CHALLENGES is how many challenges they may host, as in `DAILY_CHALLENGES=8`. Each is a whole number from 1 up. They're read at every start, and are 50 and 5 if they aren't set.
- ADMIN_EMAIL and ADMIN_PASSWORD add an admin. Use an address that's yours, since its mail can reset the password. If no admin can sign in, a new address adds another.
- SMTP is the mail relay's HOST:PORT, and SMTP_LOGIN is user:password@HOST if it needs a login. MAIL_FROM is the sender's address, and SITE_URL is where a mail's links lead.
