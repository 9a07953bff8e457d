# Notes

## Rules that always hold
### Who may do what
- A **visitor** can join or sign in, and sees nothing of any challenge.
- A **member** sees every challenge, recipe, report and ranking. They can host a challenge, enter other people's, and report on other people's entries. Nobody does any of that in someone else's name, or rewrites someone else's entry or report.
- A challenge's **judges** are its host, and any staff who haven't entered it. Only they can reword it, move its deadline, close it, delete it, withdraw its starting recipe or someone else's entry, or strike or restore a report. Nobody strikes or restores their own report.
- Nobody enters a challenge that they host, or after acting as its judge in any of those ways. That lasts if the ruling is undone, or they stop being staff. It goes for strikes and withdrawals that an earlier release saved too, though their judges' saved entries stay.
- **Staff** also invite and disable members, and **admins** give roles. Only they see email addresses.

### Challenges and recipes
- A challenge's host, starting recipe and points for a success never change.
- While the server's clock is past a challenge's deadline, nobody reopens it, enters it, rewords an entry in it, or files, changes or deletes a report.
- Each entry has one parent, which is an earlier recipe in the same challenge, and makes one change to it. That change fits the parent's formula, and changes something. An entry's parent, author and change are permanent, and it never leaves the tree.
- No new entry is the same glaze as an earlier recipe in its challenge, even the starting one or a withdrawn one. Two glazes are the same if they have the same materials in the same proportions, in any order, and the same cone, atmosphere, application and schedule. Words are compared as they read: capitals, characters that don't show, and missing or extra spaces make no difference, except for spacing between two digits.
- A recipe has 1 to 30 materials, each listed once, whatever its capitals. In a new recipe, no two of them read alike either.
- A withdrawal is for good, even of the starting recipe. The recipe takes no new remixes or reports, and everything that comes from it carries the warning.
- In any 24 hours, a member makes at most 50 entries, over all challenges, and hosts at most 5 challenges, unless whoever runs the server sets other numbers. That goes for staff too, and holds for simultaneous calls and across a restart. Each stops counting exactly 24 hours after it was made. A withdrawn entry counts. A refused attempt doesn't, nor does a deleted challenge, or one that was hosted before there were limits.

### Reports and points
- Nobody tests their own entry, and each member's report on an entry counts once.
- A report is only ever on the wording that its tester meant. So a promise can't be reworded while anyone has a report on it, and an outcome that was chosen for another wording isn't filed until the screen has said so, and they've then confirmed it or chosen again. That holds however they get back to a half-written report, whose clay and notes are kept. On a load, its owner has to have accepted the current wording too.
- A struck report earns nothing, and its tester can't change it, delete it or file another. Only they and the judges still see its clay, notes and photo.
- Each success earns the entry the challenge's points. A recipe passes half of what reaches it to its parent, rounded down, and keeps the rest. The starting recipe keeps all that reaches it, so no points are created or lost. Members are ranked by what their entries kept.

### Weights
- A batch's grams add up to its size, in the recipe's proportions. A load's sheet weighs each waiting tile just as its recipe's screen does, and its totals add up to the batch size times the waiting tiles.
- The grams beside a material are that recipe's own, and none are hidden. Whatever the names, a recipe, a tile and a sheet's totals each show every material's name and figure whole, inside their own table. That goes for paper, a desktop and a phone, with no scrolling sideways.

### Kiln loads
- Only its owner can see or change a load. Anyone else, even an admin, is answered as for a load that doesn't exist, and nothing that they're shown depends on it. So a load stops nobody from rewording, withdrawing or closing anything.
- A load's cone and atmosphere never change. A member has at most 10 loads, each with at most 40 tiles.
- A tile is **waiting** whenever its owner could report on its entry. Only a waiting tile joins a load, whether it's added or moved, and the load has to have room, and the same cone and atmosphere. An entry is on at most one of a member's loads.
- In a load, a tile's number always means the same entry, even with simultaneous calls or a restart. An added tile gets one more than the highest number that the load has ever had, from 1. A moved tile keeps its number, so it can only go to a load that has never had that number, or whose tile with it was the same entry and was moved out. Removing a tile renumbers nothing, and that load never uses its number again.
- A move never loses a tile or leaves it on two loads, even with simultaneous calls or a restart. The tile keeps its first wording and the one that was accepted. A move changes no report and no points, and a refused one changes neither load.
- Unloading files all of its reports or none, with just the result of filing them one by one. Removing a tile or deleting a load leaves its reports.

## Other rules
### Challenges and recipes
- A change is one of these: add, remove or swap a material, or change an amount, the cone, the atmosphere, the application or the firing schedule. Retyping the application or the schedule so that it reads the same isn't a change. Nor is another amount of a recipe's only material.
- The refusal of a copy names its earliest match. Copies that are already saved keep their points, and can be fired and remixed. If a saved recipe has a material on two lines that read alike, it's compared by their total.
- A batch's size is its whole dry weight, including any colorants.
- A refusal for a daily limit says when to try again, to the second and in the member's own time zone. The form keeps what they typed. A lowered limit applies at once, to what's already been made that day too.
- A challenge can only be deleted while it has no entries.
- The family tree opens whole if its cards can be read at that size. Otherwise it opens zoomed in on the starting recipe, to be dragged. A printout has all of it.

### Withdrawing and judging
- An author can withdraw their entry, and a judge any recipe, with a reason, even after the deadline. Its screen and printout say who withdrew it and why. It still passes points up, and its reports still count. Their testers can change or delete them until the deadline.
- A recipe's screen, its printout, its remix form and its tile on a sheet show every withdrawn ancestor, nearest first, with its name, who withdrew it and why. "Waiting for your kiln", "What fits" and "Tiles" mark such a recipe. It can still be fired and remixed.
- Judges can strike or restore a report after the deadline too, so that a false one at the last minute doesn't stand. Everyone sees who struck it, and why. Who filed it, when, and whether it claimed a success aren't secret.
- Staff are warned before their first act as a judge in a challenge that they could still enter. Afterwards each of its recipes says why they can't enter, and they can still fire entries and report. Saving a challenge's terms unchanged isn't judging.

### Reports and points
- The starting recipe promises nothing, so it takes no reports. Members can remix their own entries, and each report shows who made it.
- A miss earns nothing and costs nothing. If a tester changes or deletes their report, the points follow.
- Each success is halved by itself, so two successes of 5 points pass up 2 + 2, and not 5.
- After a tie, the next place is skipped: 1, 1, 3.
- Any change to a promise is a new wording, even one of its name, color or surface. "Keep my answer" confirms an outcome for it, as does choosing the same one again, but pressing "File my report" again doesn't. A draft from before forms kept their wording is asked about too.
- On a load, adding a tile accepts the wording that it has then, and both are shown while the promise differs from that. Each later change has to be accepted, even one back to the first wording. Accepting confirms an outcome that was chosen for the wording accepted before, but not one that was chosen for a wording which was never accepted. Reporting from the recipe's own screen needs no accepting.
- A report can have one photo, a JPEG or a PNG of up to 10 MB. Its location and camera details are removed, and it stays the right way up. Each member has room for 500 MB. Removing a photo from a report that has none is refused.

### Kiln loads
- A load has a name of up to 60 characters, and a batch size from 1 to 100,000 g. Both can change, and two loads can have the same name. "My bench" lists the newest first.
- A load's list of what fits has the fewest firings first, then the soonest deadline, then the earliest entered. A struck report isn't a firing. "Waiting for your kiln" leaves out what's on the member's loads.
- A tile that isn't waiting gives each reason that applies: reported, withdrawn or closed. It still counts towards the 40, and keeps its entry off the member's other loads.
- "Move" lists the member's other loads with the same cone and atmosphere, newest first. One that can't take the tile is listed with the reason, and can't be chosen. A load's tiles, sheet and unloading form are in number order, wherever the tiles came from.
- A sheet's totals are largest first, and ties are alphabetical, word by word, whatever their capitals. Names that read alike are one material, spelled as on the lowest waiting tile that has it. The soonest deadline, and the warning that schedules read differently, go by the waiting tiles alone.
- In unloading, a tile with no outcome goes on waiting, and a form with no outcomes is refused. A refusal names each tile that can't be filed, and why. If a tile stops waiting or is moved after it was given an outcome, it stays on the form until the member leaves it out. After some tiles are filed, the form keeps the clay, and the notes on those that go on waiting.
