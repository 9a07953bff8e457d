# Reviews

## 2027-01-08, of 93eac42
I found two bugs, both in how the page is drawn. I found none in the points, in what's saved, or in who can see what.

### What I tried
- **The built server.** Eight callers made about 2,900 moves of 30 tiles among six loads, through eight `kill -9`s, and every tile stayed on just one load. I also tried one report sent eight times at once, another member's load, the largest and smallest numbers, odd Unicode in materials, and deadlines in the year 10000. For photos, I replaced a 10 MB one 60 times, sent one that was cut short, and removed one twice.
- **The page, in scenes.** I used the unloading form with late and lost replies, reloads, and tiles that were added, moved or reworded under it. I tried double clicks, going back between recipes and loads, random steps, inviting someone who then joins, and saving unchanged terms in the hour that the clocks repeat.
- **Large inputs on the page:** a load of 40 tiles with up to 28 materials, 29 entrants, and a tree of 600 recipes. Phones and printing were Chromium's emulation only.

### Bugs, worst first
**1. A long material name hides a tile's weights on the printed sheet, and the next tile's seem to be its own.**
- *Input.* In a challenge with Feldspar 40, Silica 30, Whiting 20 and Kaolin 10, one entry adds 25 of `Gerstley_Borate_substitute_Laguna_lot_2026_80mesh`, and another adds Zinc 3. Put them on a load with batches of 100 g, as tiles 1 and 2, and print its sheet at a page's width: `tab.resize(720, 800); tab.set_printing(true); tab.screenshot("sheet")`.
- *Right answer.* Tile 1 shows 32.00, 24.00, 16.00, 8.00 and 20.00 g. A material's name may have any 60 characters, and NOTES.md says that the sheet weighs each waiting tile just as its recipe's screen does.
- *What it did.* Tile 1's table runs under tile 2's, so none of its parts or grams are printed. The two look like one table, and the only weights on tile 1's rows are tile 2's: 38.83, 29.13, 19.42, 9.71 and 2.91. Someone who reads across would mix the wrong glaze. The page's text is right, so it takes a picture to see this.
- *When.* It takes a long name with no spaces, which every remix then inherits. `Gerstley_Borate_substitute_Laguna_2026` (38 characters) loses the last digit of each weight, and a pasted link of 48 loses nearly all of them. A name of 34 printed well, as did one of 55 with spaces.

**2. On a phone, the list under the family tree loses the names in a long line.** This is minor, since the drawing and "Entries" still have them.
- *Input.* Enter a line of 25 or more remixes, each of the one before, named "Hold 5", "Hold 6" and so on. Open the challenge at a width of 390, and scroll down to the list.
- *Right answer.* Each row can be told from the others. A line may be any length.
- *What it did.* The 15th generation reads "Hold…", and every later one "H…" at most. From the 19th there are no points either. Scrolling sideways shows no more of them.

### Known gaps, for the owner to decide
README.md or NOTES.md allows each of these. I tried them, and each could hurt someone.
1. **A tile often can't be moved, because of its number.** This is the open question in NOTES.md. Move tile 2 to an empty Monday and add an entry there, which becomes tile 3. Friday's tile 3 can now never follow. Even an empty Monday refuses tile 1, if it once had one that was removed.
2. **A withdrawn entry can gain new points, and win by them.** Cy reported a miss, and the host withdrew the entry. Cy then changed the miss to a success, and the entry's author won with those 50 points.
3. **A member can give themselves points.** Ann reported a success on Bo's remix of her entry, and kept 25 of the 100. A host's own reports count too, and only staff can strike those.
4. **A copy gets in with the smallest change.** Rutile 4.01 is accepted beside Rutile 4.
5. **Notes on a moved tile are lost.** They stay on the old load's form, even after "Leave out tile 3". They don't reach the new load, and are erased with no warning when the other tiles are filed.
6. **Setting the server's clock back reopens a challenge.** After "Close now", with the clock put back 10 minutes, a report was accepted and changed the points.
7. **A trace is weighed as nothing.** Cobalt 0.04 in a batch of 10 g shows as 0.00 g, with no warning.

### What's called proved
In a scratch copy I made six slips at once, and all 197 claims were still proved. The committed code has none of them. README.md now says that these jobs are only tested.
- `entries.enter` skipped the check for a material that reads like one of its parent's.
- `totals_of` weighed the first tile's recipe in place of every other.
- The index of who has entered a challenge had its key reversed. Staff who have entered would then stay judges, and read struck reports.
- A load was sent with the wrong batch size.
- A tile was sent with the wrong first wording of its promise.
- Removing one tile emptied its load.

## 2027-01-08, a second review, of eac0cf4
I looked where the review above didn't, and found three bugs. The first lets a copy earn points, and the other two are in what the page shows. I found no lost data, panic or leak. No code has changed, so the two bugs above are still open.

### What I tried
- **The built server, in a real Chromium.** I hosted, remixed, reported and struck, with reloads, changes by other people, and a deadline that passed while a form was open. I also tried nine windows at once, double clicks on rows that move, two members on one computer, a session that ends, time zones, and amounts typed in five locales.
- **Printing to PDF:** a five-page sheet with a recipe of 30 materials, a recipe in dark mode, and a tree that's three pages tall.
- **Photos.** 67 sample JPEGs and PNGs, including progressive and CMYK ones, and all eight orientations, had the same pixels afterwards. The metadata that I planted was gone. I also sent one that was too large, and left the screen during an upload.
- **Accounts and running it.** I tried staff acting above their rank, a reset link used twice, bad settings, eight calls at once against a daily limit, and two servers on one folder. Data from 24c3fec carried over with its points, photo and strike, and that release then refused to start on the newer data.
- **Size.** A line of 2,500 remixes opened in about 2 s.

I didn't try a real phone, another browser, a real mail relay or a backup.

### Bugs, worst first
**1. Leaving out a space makes another material or schedule, so a copy gets in and earns points.**
- *Input.* Hana starts from `Frit 3134` 40, Kaolin 30 and Silica 30, with the schedule `Hold 10 min`. Ann's #1 adds Rutile 4. On #1, Bo enters a swap of `Frit 3134` for `Frit3134`, and then the schedule `Hold 10min`.
- *Right answer.* Both are refused. README.md says that words read alike "if they differ only in capitals, spacing or characters that don't show". NOTES.md says that spacing doesn't make another material, and that retyping a schedule with other spacing isn't a change.
- *What it did.* Both were accepted, as #2 and #3. After one success on #2, Bo led Ann by 50 to 25, with her glaze. A sheet with #1 and #2 at 100 g totalled `Frit 3134` 38.46 and `Frit3134` 38.46 on two lines, and not 76.92 on one. With #3 on the load too, it warned that the schedules differ.
- *When.* A space has to be left out altogether, as people often do by accident. A doubled or non-breaking one is refused, as it should be. Adding `Frit3134` to a recipe that has `Frit 3134` is accepted too. A test keeps `Hold 1 5 minutes` apart from `Hold 15 minutes` on purpose, so if every missing space is meant to count, it's README.md and NOTES.md that promise too much.

**2. With a material named in Hebrew or Arabic, an entry's change is drawn backwards.**
- *Input.* Start from `סיליקה` 30 and `קאולין` 10. Enter one remix that changes the first to 25, and another that swaps the second for `טלק`. `سيليكا`, `كاولين` and `تلك` do the same.
- *Right answer.* The arrow points from the old to the new, as in "Silica 30 → 25". A name may have any characters, and SPEC.md has each entry describe its change.
- *What it did.* The recipe's heading, the family tree and "Entries" all show "25 → 30", so less silica reads as more. The swap's arrow points from the new material to the old. The table of weights is right. So is the page's text, so it takes a picture to see this.

**3. Searching "Entries" for an entry's number doesn't find it.** This is minor.
- *Input.* In a challenge with 73 entries, where one row reads "#12 Stain 8", search for `#12`, and then `12`.
- *Right answer.* That row is found. It shows those very characters, and the sheet and the refusal of a copy both name an entry by its number.
- *What it did.* `#12` found nothing, and `12` found only "#16 Stain 12".

### More known gaps, for the owner to decide
README.md or NOTES.md allows each of these. I tried them, and each could hurt someone.
1. **Staff who are competing can lock out the host.** Ann, who is staff and had entered, disabled Hana, the host. Hana was signed out and couldn't sign in, and so couldn't judge until someone enabled her.
2. **A report that was begun earlier can vouch for a new promise.** Cy chose "Got the effect" for "Green", typed notes and left the screen. Ann reworded it to "Gold". Cy came back to the filled-in form, under the new promise, and one press filed the success. Had Cy stayed on the screen, that press would have been stopped.
3. **An unsafe starting recipe can't be marked.** It can't be withdrawn, so no recipe or sheet warns of it. Once a challenge with entries has closed, its brief can't be changed either, and even an admin can't delete it.
4. **Anyone can take the host's name.** A newcomer joined as "Hana", and their report showed under that name, with nothing to tell it from the host's. "Admin" is accepted too. Two members named Ann have rows in the standings that other people can't tell apart.

## Since these reviews
The first review's bug 1 is fixed, as are the second's bugs 1 and 2, and its gaps 2 and 3. The owner has settled the first's gap 1: such a move is rightly refused. The rest are open.
