# Glaze Remix Challenge

A pottery glaze contest. A host posts a starting recipe, and members enter remixes that each change one thing. Others fire them, and report whether they got the promised effect. Each success earns points, half of which pass to the parent, and so on up the line.

The app draws the family tree and ranks members by what their recipes kept. It also weighs out a test batch of any recipe, suggests what to fire next, and shows photos of people's tiles. NOTES.md has the rules in full.

    stet run --watch    # serves it at http://127.0.0.1:8081
    stet test           # needs Node 22.15 or later, and Chromium
    stet prove

Create an account with the code that `stet run` prints in place of an email, and host a challenge. You'll need a second account to enter it. A built server also starts with no settings, but nobody can join until it has SMTP (below), or `SMTP=log` to print the mail.

## What's proved
No call to the server can break these. They're also checked at every save (src/rules.stet).
- Nobody tests their own entry, or hosts, enters or reports in another's name. A host doesn't enter their own challenge.
- An entry's parent is an earlier recipe in the same challenge. Its parent, author and change are permanent, and it's never removed.
- A challenge's host, starting recipe and points for a success never change, and a promise isn't reworded while it has a report.
- A closed challenge isn't reopened. It takes no entries, and its testers can't file, change or delete a report. This goes by the server's clock.
- Only a judge manages a challenge, withdraws someone else's entry or strikes a report. A withdrawn entry takes no new remixes or reports, and a tester can't change a struck report.

These hold for any input (share/).
- Given a tree and its successes, each recipe keeps just what the halving rule gives it. No points are created or lost, and no recipe's are negative.
- Given what each entry kept, each entrant is ranked once, by their total, and ties share a place.
- A change that's accepted alters exactly one part of its parent's formula, and at most one line of its materials.

## What's only tested
- Gathering the tree and the successes from the saved rows, which leaves out misses and struck reports. A member's report counts once because it's saved under the entry and their id.
- That fair calls are accepted, and what happens with stale screens, simultaneous calls, lost replies, crashes and restarts.
- Who sees what. The only things hidden from members are email addresses and a struck report's contents, so no table is `Private`.
- Removing a photo's metadata, and everything on the page. test/large_club.py runs the built server with 1,500 entries and 4,500 reports.

Nothing can tell that a tile was really fired, or that two accounts are one person. Judges can strike such reports, and a club can make joining by invitation only, in share/joining.stet.

## Reading the code
- share/ has recipes, changes, points and ranking, as plain functions. Start at points.stet.
- src/ is the server. state.stet has the saved data, and access.stet says who may do what. Run `stet accept` after changing a saved type.
- site/src/ is the page, with a file for each screen.

The page uses Stet's data table, zoomable frame, tree view, uploads, combobox, dialogs, tabs, toasts and tooltips. The family tree is drawn by hand, since tree_view can't show points along its branches, and a phone gets both. It leaves out diff_view, since a remix differs by one value that's marked in the table which people weigh from, and menus, since no screen has more than three actions together.

## Accounts
Anyone can join, with a code that's mailed to them. Staff can invite members and disable them. Admins give roles, and can demote or disable each other.

## Putting it online
Stet's pages are experimental.

For a hosting service, run `stet release --verify --target x86_64-linux-gnu` and then `stet deploy docker`, which adds a Dockerfile and out/backup. Ship everything in out/, and give it these settings. `stet doc DEPLOY BACKUPS` has the rest.
- HOST=0.0.0.0 serves other machines, and PORT is 8080 by default. HOSTS lists the names that people call it by, separated by commas, such as notes.example.com or a router's nas.lan or nas.fritz.box. The server refuses any other, apart from an address or a local name such as localhost.
- STET_BEHIND_PROXY=https says that a proxy in front of it handles TLS. With no proxy, as on a local network, set it to `none`. Passwords and cookies then travel unencrypted.
- DATA is the folder that it saves in, which has to be on a disk that lasts. After the first start, set DATA_THERE=1, so that it won't start empty if that disk is missing. Back it up with `out/backup --from FOLDER --to NEW_FOLDER`, and never with cp.
- ADMIN_EMAIL and ADMIN_PASSWORD add an admin. Use an address that's yours, since its mail can reset the password. If no admin can sign in, a new address adds another.
- SMTP is the mail relay's HOST:PORT, and SMTP_LOGIN is user:password@HOST if it needs a login. MAIL_FROM is the sender's address, and SITE_URL is where a mail's links lead.
