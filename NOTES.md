# Notes

## Rules that always hold
### Who may do what
- A **visitor** can join or sign in, and sees nothing of any challenge.
- A **member** sees every challenge, recipe, report and ranking. They can host a challenge, enter other people's, and report on other people's entries.
- A challenge's **judges** are its host, and any staff who haven't entered it. Only they can reword it, move its deadline, close it, delete it, withdraw its starting recipe or someone else's entry, or strike a report. Nobody strikes or restores their own report.
- Nobody enters a challenge after acting as its judge: striking or restoring a report, withdrawing the starting recipe or another's entry, or changing its wording or deadline. That lasts if the ruling is undone, or they stop being staff. Strikes and withdrawals that stood before this rule bar them too, but entries that were already saved stay.
- **Staff** also invite and disable members, and **admins** give roles. Only they see email addresses.
- Nobody hosts, enters or reports in someone else's name, or rewrites someone else's entry or report.

### Entries
- Each entry has one parent, which is an earlier recipe in the same challenge, and makes one change to it. That change fits the parent's formula, and changes something.
- No new entry is the same glaze as an earlier recipe in its challenge, whatever its parent or author. That includes the starting recipe and withdrawn entries. Two glazes are the same if they have the same materials in the same proportions, in any order, and the same cone, atmosphere, application and schedule. Words are compared as they read: capitals, characters that don't show, and missing or extra spaces make no difference. The one exception is spacing between two digits, which keeps them apart.
- A recipe has 1 to 30 materials, each listed once, whatever its capitals. In a new recipe, no two of them read alike either.
- A batch's grams add up to its size, in the recipe's proportions.
- The grams beside a material are that recipe's own, and none are hidden. Whatever the names, a recipe, a tile and a sheet's totals each show every material's name and figure whole, inside their own table. That goes for paper, a desktop and a phone, with no scrolling sideways.
- An entry's parent never changes. Nor do its author and its change, and it never leaves the tree.
- An entry's promise can't be reworded while anyone has a report on it.
- A host doesn't enter their own challenge.
- A challenge's host, starting recipe and points for a success never change.
- If a recipe is withdrawn, even the starting one, everything that comes from it carries the warning. A withdrawal is for good, and the recipe takes no new remixes.

### Daily limits
- In any 24 hours, a member makes at most 50 entries, over all challenges, and hosts at most 5 challenges. That goes for staff too, and holds for simultaneous calls and across a restart. Whoever runs the server can set both numbers.
- Each stops counting exactly 24 hours after it was made. A withdrawn entry counts. A refused attempt doesn't, nor does a deleted challenge, or one that was hosted before there were limits.

### Reports
- Nobody tests their own entry.
- Each member's report on an entry counts once.
- However a tester gets back to a half-written report, an outcome that was chosen for another wording isn't filed until the screen has said that the promise changed, and they've then confirmed it or chosen again. The clay and notes are kept.
- A struck report earns nothing, and its tester can't change it, delete it or file another. Only they and the judges still see its clay, notes and photo.
- While the server's clock is past a challenge's deadline, nobody reopens it, enters it, or files, changes or deletes a report.

### Kiln loads
- Only its owner can see or change a load. Anyone else, even an admin, is answered as for a load that doesn't exist, and nothing that they're shown depends on it.
- In a load, a tile's number always means the same entry, even with simultaneous calls or a restart. An entry that's added gets one more than the highest number that the load has ever had, from 1. Removing a tile renumbers nothing, and its number is never given again in that load.
- A move never loses a tile or leaves it on two loads, even with simultaneous calls or a restart. It changes no report and no points, and a refused one changes neither load.
- Only a waiting tile moves, and only to another of its owner's loads that has room, and the same cone and atmosphere. It keeps its number, its first wording and the one that was accepted. Moving accepts nothing.
- A tile can't move to a load that has had its number for another entry, or that has had a tile with that number removed. It can take a number that the load has skipped, and it can go back to a load that it was moved from.
- A load's cone and atmosphere never change. A member has at most 10 loads, each with at most 40 tiles.
- An entry is only added if the member could report on it now, it has the load's cone and atmosphere, and it isn't on any of their loads.
- A load stops nobody from rewording, withdrawing or closing anything. A report only goes through a load if its owner has accepted the entry's current promise. Adding a tile accepts the promise that it has then.
- Unloading files all of its reports or none, with just the result of filing them one by one. Removing a tile or deleting a load leaves its reports.
- A load's sheet weighs each waiting tile just as its recipe's screen does. Its totals add up to the batch size times the waiting tiles.

### Points
- Each success earns the entry the challenge's points. A recipe passes half of what reaches it to its parent, rounded down, and keeps the rest. The starting recipe keeps all that reaches it.
- No points are created or lost: what the recipes keep adds up to what the successes earned.
- Members are ranked by what their entries kept.

## Other rules
- A change is one of these: add, remove or swap a material, or change an amount, the cone, the atmosphere, the application or the firing schedule. Retyping the application or the schedule so that it reads the same isn't a change. Nor is another amount of a recipe's only material.
- Wherever a change is shown, it reads from the old to the new, left to right, whatever script its materials are named in.
- The refusal of a copy names its earliest match. Copies that are already saved keep their points, and can be fired and remixed. If a saved recipe has a material on two lines that read alike, it's compared by their total.
- A batch's size is its whole dry weight, including any colorants. Weights are to 0.01 g, so a trace of a material in a tiny batch can show as 0.00.
- Members can remix their own entries. They can also test a remix of their own entry, though they gain by its success. Each report shows who made it, and a judge can strike it.
- The host isn't ranked, and can fire entries. The starting recipe's points are shown beside the standings.
- Each success is halved by itself, so two successes of 5 points pass up 2 + 2, and not 5.
- A refusal for a daily limit says when to try again, to the second and in the member's own time zone. The form keeps what they typed. A lowered limit applies at once, to what's already been made that day too.
- The starting recipe promises nothing, so it takes no reports.
- "Keep my answer" confirms an outcome for a new wording, as does choosing the same one again. Pressing "File my report" again doesn't. A change of name, color or surface counts as a new wording. A draft from before forms kept their wording is asked about too.
- A miss earns nothing and costs nothing. If a tester changes or deletes their report, the points follow.
- An author can withdraw their entry, with a reason, even after the deadline. A withdrawn entry takes no new remixes or reports, and can't be brought back. Its reports still count, their testers can change or delete them until the deadline, and it still passes points up. So it can still win, unless a judge strikes its reports.
- A judge can withdraw the starting recipe in the same way, even after the deadline. Its screen and printout say who withdrew it and why, and every entry has it as a withdrawn ancestor. If there are no entries, the challenge then has nothing to remix.
- A recipe's screen, its printout, its remix form and its tile on a sheet show every withdrawn ancestor, nearest first, with its name, who withdrew it and why. "Waiting for your kiln" marks such a recipe. It can still be fired and remixed, and no points change.
- Judges can strike or restore a report after the deadline too, so that a false one at the last minute doesn't stand. Everyone sees who struck it, and why. Who filed it, when, and whether it claimed a success aren't secret.
- Staff are warned before their first act as a judge in a challenge that they could still enter. Afterwards each of its recipes says why they can't enter, and they can still fire entries and report. Saving a challenge's terms unchanged isn't judging.
- Members with equal points share a place, and the next place is skipped: 1, 1, 3.
- Two members can have the same name.
- The server's clock is taken to be right. If it's set back by over a minute, to before a challenge closed, that challenge takes entries and reports again.
- A challenge can only be deleted while it has no entries.
- A report can have one photo, a JPEG or a PNG of up to 10 MB. Its location and camera details are removed, and it stays the right way up. Each member has room for 500 MB. Removing a photo from a report that has none is refused.
- A load has a name of up to 60 characters, and a batch size from 1 to 100,000 g. Both can change, and two loads can have the same name. "My bench" lists the newest first.
- A load's list of what fits has the fewest firings first, then the soonest deadline, then the earliest entered. A struck report isn't a firing. "Waiting for your kiln" leaves out what's on the member's loads.
- A tile is waiting whenever its owner could report on its entry. Otherwise it gives each reason that applies: reported, withdrawn or closed. It still counts towards the 40, and keeps its entry off their other loads.
- "Move" lists the member's other loads with the same cone and atmosphere, newest first. One that can't take the tile is listed with the reason, and can't be chosen. A load's tiles, sheet and unloading form are in number order, wherever the tiles came from.
- While a promise differs from when its tile was added, the load shows both. Any change since the owner last accepted it has to be accepted again, even one of color or surface, or one back to the first wording. Accepting also confirms an outcome that was chosen for the wording accepted before. One that was chosen for a wording which was never accepted has to be kept or chosen again, as on a recipe's screen. Reporting from the recipe's own screen needs no accepting.
- A sheet's totals are largest first, and ties are alphabetical, word by word, whatever their capitals. Names that read alike are one material, spelled as on the lowest waiting tile that has it. The soonest deadline, and the warning that schedules read differently, go by the waiting tiles alone.
- In unloading, a tile with no outcome goes on waiting, and a form with no outcomes is refused. A refusal names each tile that can't be filed, and why. If a tile stops waiting or is moved after it was given an outcome, it stays on the form until the member leaves it out. What was typed for it doesn't follow it to another load. After some tiles are filed, the form keeps the clay, and the notes on those that go on waiting.
- The family tree opens whole if its cards can be read at that size. Otherwise it opens zoomed in on the starting recipe, to be dragged. A printout has all of it.
