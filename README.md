# Glaze Remix Challenge

A pottery glaze contest. A host posts a starting recipe, and members enter remixes that each change one thing. Others fire them, and report whether they got the promised effect. Each success earns points, half of which pass to the parent, and so on up the line.

An entry is refused if its glaze is already in the challenge. Other capitals or spacing don't make a new one, so "Frit3134" is "Frit 3134". The one exception is spacing between two digits, which keeps them apart: "1 1/2" isn't "11/2", and so "Frit 31 34" counts as another material. A near copy, such as Rutile 4.01 for Rutile 4, is accepted, and is for the judges to deal with. So is another word for the same thing, such as "Flint" for "Silica".

The app draws the family tree and ranks members by what their recipes kept. A judge can withdraw an unsafe recipe, even the starting one, and everything that comes from it then carries the warning. The app also weighs out a test batch of any recipe, suggests what to fire next, and shows photos of people's tiles.

From "My bench", a member can plan a kiln load of up to 40 numbered tiles from any challenges, print one sheet to weigh them all from, and report on them in one form. A tile that didn't fit can be moved to another load with its number, unless that load has used the number for another tile. Only they can see it. NOTES.md has the rules in full.

    stet run --watch    # serves it at http://127.0.0.1:8081
    stet test           # needs Node 22.15 or later, and Chromium
    stet prove
    slow/flood.sh       # takes a minute, so stet test leaves it out

Create an account with the code that `stet run` prints in place of an email, and host a challenge. You'll need a second account to enter it. A built server also starts with no settings, but nobody can join until it has SMTP (below), or `SMTP=log` to print the mail.

## What's proved
All of the proofs have these limits.
- They're about calls that finish, so none rules out a panic. Most say what happens if a call is accepted, and not that a fair one will be.
- They take Stet's word for its store, for who is signed in, and for when two names differ only in their capitals.
- Words *read alike* if they differ only in capitals, characters that don't show, or spacing that isn't between two digits. Working that out is only tested.
- A challenge's *judges* are its host, and any staff who haven't entered it. Finding out whether they've entered is only tested.
- None covers how the page shows or prints a figure.

**No call to the server can break these** (src/rules.stet).
- Nobody tests their own entry, or hosts, enters or reports in another's name. A host doesn't enter their own challenge.
- An entry's parent is a recipe that was already in the same challenge. Its parent, author and change are permanent, and it's never removed.
- An entry's change fits its parent's formula, and changes something. No recipe lists a material twice, whatever its capitals (src/formulas.stet).
- A challenge's host, starting recipe and points for a success never change, and a promise isn't reworded while it has a report.
- A closed challenge isn't reopened. It takes no entries, and its testers can't file, change or delete a report. This goes by the server's clock.
- Whoever strikes or restores a report, withdraws the starting recipe or another's entry, or changes a challenge's wording or deadline is *barred*: from then on, they can never enter that challenge.
- Nobody enters or hosts once they've reached the daily limit for that, and each new entry and challenge keeps the time at which it was made.
- Only a judge manages a challenge, withdraws its starting recipe or someone else's entry, or strikes a report. A withdrawal is never undone, a withdrawn recipe takes no new remixes or reports, and a tester can't change a struck report.
- Only its owner starts, changes or deletes a kiln load. Its cone and atmosphere never change, and nobody has more than 10.
- In a load, a tile's number always means the same entry, even if tiles are moved in and out. A removed tile's number never comes back (`loading.remove`). That removing a tile leaves the others is only tested.

**A daily limit doesn't refuse too soon.** It only refuses a member who has made that many entries, or hosted that many challenges, in the last 24 hours (src/limits.stet).

**Older rulings bar their judges too.** The search for strikes and withdrawals that an earlier release saved bars whoever made each one, and nobody else. Withdrawing your own entry doesn't count (`judging.bar_for_saved_rulings`).

**No new entry is a copy,** whichever call saves it (src/main.stet). It differs from every earlier recipe in its challenge, in its materials, their proportions, its firing, or how its application or schedule reads. The search for a copy only finds a real one, and finds the earliest (`formulas.earliest_match`). Putting its name in the refusal is only tested.

**A challenge's board is true to what's saved.** The *board* is its recipes, points and standings, as the server sends them (`board.load`, src/audit.stet).
- Any member is given any challenge's board, and the list of challenges leaves none out.
- A board has each entry once, with its saved parent, its author's account and whether it's withdrawn. It says whether the starting recipe is, too. The names, the promise and the words of a withdrawal are only tested.
- A board marks just the recipes that have a withdrawn ancestor, which may be the starting recipe, and a recipe is sent with each of those ancestors, nearest first (`recipes.get`).
- Each unstruck success is counted exactly once, on its own entry. Misses, struck reports and other challenges' reports earn nothing.
- What each recipe earned, received, passed up and kept is just what the halving rule gives it. None of those is negative, and no recipe passes up more than it keeps.
- The standings have each entrant once, with their entries' totals, and nobody else. They're in order of points kept, ties share a place, and nobody leads with no points.
- The standings and the starting recipe together hold all that was earned.

**Formulas and weights follow from what was entered.**
- A new challenge, entry or report is saved as it was sent. The formula that's sent for a recipe is the starting one, with each change along its line.
- A change does what was asked, and alters nothing else (share/tweak.stet).
- A new starting recipe has no two materials that read alike. The check on a remix refuses a material that reads like one of its parent's, and doesn't refuse a real change that fits. That the server runs this check is only tested.
- A batch lists the formula's materials. Its grams add up to its size exactly, and each is less than 0.01 g from its exact share (site/src/weighing.stet).

**An outcome isn't filed for another wording than the one it's sent with** (`reports.file`, `unloading.unload`). A call may name none. That a form remembers the wording, sends it and says when it has changed is only tested.

**A kiln load keeps track of its tiles.** A tile is *waiting* while its owner could report on its entry.
- An entry is only added if the member could report on it, it has the load's cone and atmosphere, and it's on none of their loads. It gets the next number, with the promise that they read (`loading.add`).
- Only a waiting tile is moved, and only to another of the member's loads that has room and the same firing. That tile alone leaves its load and joins the other, with its number and both wordings of its promise. No other load changes, nor any report, and a refused move changes nothing (`moving.move`). That both loads are saved together rests on the store, and is tested.
- When a load is opened, each tile comes with the right entry, formula and withdrawn ancestors (`tiles.get`). The rest is only tested: that no tile is left out, which are waiting, their promises, and the load's batch size.
- The sheet's totals add up to one batch for each tile that's counted, and the largest comes first (site/src/totals.stet). The step that adds up each material is right too, and gives names that read alike one total. That it's handed each waiting tile's own weights, and no others, is only tested, as are the spelling and the order of ties.
- If an unloading is accepted, each tile that had an outcome was waiting, with its promise accepted, and now has an ordinary report of just what was sent. Nothing else has changed (`unloading.unload`). That a refused one saves nothing rests on the store, and is tested.

**The queries that read reports and loads give no secret away** (src/privacy.stet). A struck report's clay, notes and photo are for its tester and the judges, and a load is for its owner.
- Anyone else gets the same answer, or the same refusal, whatever those secrets are. That's proved for ten queries: the list of challenges, a board, a recipe, the bench, and the six about loads. Every other call is only tested, and nothing checks what a call's timing gives away.
- Anyone else who looks up a struck report's photo is refused, just as for a photo that doesn't exist (`access.photo`).

**Long names don't multiply the work of a board, or of one formula.** The slowest step in either is preparing a material's name for comparing. That's done at most 30 times for the starting recipe, and three times for each entry. The search for a copy and the work for a load have no such proof, and are only timed.

No limit on time or memory is proved, and both grow with the number of entries. The daily limits slow that growth for each account, but anyone can make more accounts. A new entry is compared with its whole challenge while other saves wait. After 1,000 entries that took 0.02 s, or 0.1 s if they were the costliest.

## What's checked as it runs
- At every save: the rules that `State.rules` names, in src/state.stet. All are proved too, except that only staff set someone else's name. It's also checked that no entry's number is skipped, and the proofs about the board and about struck reports rest on that.
- Whenever a load is saved: that it has at most 40 tiles, that their numbers go up, and that none of those is marked as free for a moved tile.
- On every new entry: that its number is higher than its parent's.
- When a release that changes these checks first starts: that no saved entry is missing, each change still fits, each starting recipe lists a material once, and each report is on someone else's entry. If not, it names the rule and a row, and doesn't start. For a change that doesn't fit, that row is its challenge's first entry. A start with 5,000 of the largest entries took under half a second.

## What's only tested
- That fair calls are accepted, and that changing, deleting, striking and restoring a report do what was asked. src/model.tests plays generated contests against a plain model. A member's report counts once because it's saved under the entry and their id.
- That whatever fits a load is offered, in order, and is accepted, that a fair move or unloading is too, and that a refusal names each tile at fault. The model plays loads as well, moves their tiles, and unloads them as reports filed one by one. Accepting a new promise has examples alone, as do the loads that "Move" offers.
- That nobody is barred without judging, that staff are warned first, and that each start searches for older rulings.
- Reading the daily limits from the settings, and the time that a refusal gives for trying again.
- That a table of weights is drawn whole whatever things are called (src/long_names.tests), and that a change reads from old to new in any script (test/arrows.py). Both are measured in Chromium alone. A title, a recipe's name or a promise that's one unbreakable letter, such as 30 joined emoji, can still run past its heading, though it moves no weights.
- What happens with stale screens, simultaneous calls, lost replies, crashes and restarts.
- What the list of challenges, the bench and a recipe's screen pick out of a board, including who gains from a success, and the few words that sum up a change.
- That a visitor sees nothing, that only staff see email addresses, and that no other route gives a struck report or a load away, including the mutations and the one that sends photos. src/access.tests finds each route by itself. No table is `Private`.
- Removing a photo's metadata, and everything on the page but the sums of a batch and a sheet. test/large_club.py runs the built server with 1,500 entries and 4,500 reports. test/flood.py times the front page, and a new entry, after 1,000 of the costliest entries. slow/flood.sh puts them all in one challenge. test/full_kiln.py fills and unloads 10 loads of 40 tiles, and moves all of one's tiles.

Nothing can tell that a tile was really fired, or that two accounts are one person. Judges can strike such reports, and a club can make joining by invitation only, in share/joining.stet.

## Known faults
These are bugs.
- Searching "Entries" for an entry's number, such as "#12", finds nothing. Search for its name instead.
- On a phone, the list under the family tree cuts names short from the 15th generation on, and loses their points from the 19th. The drawing and "Entries" still have them.

The rules allow these, though each could hurt someone.
- Staff who are competing in a challenge can disable its host, who then can't sign in to judge until someone enables them.
- Notes that were typed for a tile don't follow it to another load. They stay on the old load's form, and are erased with no warning when the rest of that form is filed.
- A member can report on a remix of their own entry, and gain by its success. A judge can strike that report, but only staff can strike the host's.
- A withdrawn entry can still gain points, and win by them, since a tester can change a miss to a success until the deadline.
- Two members can have the same name, so anyone can join under the host's.
- The server's clock is taken to be right. If it's set back by over a minute, to before a challenge closed, that challenge takes entries and reports again.
- Weights are to 0.01 g, so a trace of a material in a tiny batch shows as 0.00, with no warning.

## Reading the code
- share/ has recipes, changes, points and ranking, as plain functions. Start at points.stet.
- src/ is the server. state.stet has the saved data, and access.stet says who may do what. audit.stet and privacy.stet never run, and only say what's proved. Run `stet accept` after changing a saved type.
- site/src/ is the page, with a file for each screen.

The page uses Stet's data table, zoomable frame, tree view, uploads, combobox, dialogs, tabs, toasts and tooltips. The family tree is drawn by hand, since tree_view can't show points along its branches, and a phone gets both. It leaves out diff_view, since a remix differs by one value that's marked in the table which people weigh from, and a reworded promise is shown whole, with its tile. It leaves out menus, since no screen has more than three actions together. "Move" opens a dialog, which has room for a thumb, and for why a load can't take the tile.

## Accounts
Anyone can join, with a code that's mailed to them. Staff can invite members and disable them. Admins give roles, and can demote or disable each other.

## Putting it online
Stet's pages are experimental.

For a hosting service, run `stet release --verify --target x86_64-linux-gnu` and then `stet deploy docker`, which adds a Dockerfile and out/backup. Ship everything in out/, and give it these settings. `stet doc DEPLOY BACKUPS` has the rest.
- HOST=0.0.0.0 serves other machines, and PORT is 8080 by default. HOSTS lists the names that people call it by, separated by commas, such as notes.example.com or a router's nas.lan or nas.fritz.box. The server refuses any other, apart from an address or a local name such as localhost.
- STET_BEHIND_PROXY=https says that a proxy in front of it handles TLS. With no proxy, as on a local network, set it to `none`. Passwords and cookies then travel unencrypted.
- DATA is the folder that it saves in, which has to be on a disk that lasts. After the first start, set DATA_THERE=1, so that it won't start empty if that disk is missing. Back it up with `out/backup --from FOLDER --to NEW_FOLDER`, and never with cp.
- DAILY_ENTRIES is how many entries a member may make in any 24 hours, and DAILY_CHALLENGES is how many challenges they may host, as in `DAILY_CHALLENGES=8`. Each is a whole number from 1 up. They're read at every start, and are 50 and 5 if they aren't set.
- ADMIN_EMAIL and ADMIN_PASSWORD add an admin. Use an address that's yours, since its mail can reset the password. If no admin can sign in, a new address adds another.
- SMTP is the mail relay's HOST:PORT, and SMTP_LOGIN is user:password@HOST if it needs a login. MAIL_FROM is the sender's address, and SITE_URL is where a mail's links lead.
