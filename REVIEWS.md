# Reviews

## 2027-01-08, of 93eac42
I found two bugs, both in how the page is drawn. I found none in the points, in what's saved, or in who can see what.

### What I tried
- **The built server.** Eight callers made about 2,900 moves of 30 tiles among six loads, through eight `kill -9`s, and every tile stayed on just one load. I also tried one report sent eight times at once, another member's load, the largest and smallest numbers, odd Unicode in materials, and deadlines in the year 10000. For photos, I replaced a 10 MB one 60 times, sent one that was cut short, and removed one twice.
- **The page, in scenes.** I used the unloading form with late and lost replies, reloads, and tiles that were added, moved or reworded under it. I tried double clicks, going back between recipes and loads, random steps, inviting someone who then joins, and saving unchanged terms in the hour that the clocks repeat.
- **Large inputs on the page:** a load of 40 tiles with up to 28 materials, 29 entrants, and a tree of 600 recipes. Phones and printing were Chromium's emulation only.

### Bugs, worst first
**1. A long material name hides a tile's weights on the printed sheet, and the next tile's seem to be its own.**
- *Input.* In a challenge with Feldspar 40, Silica 30, Whiting 20 and Kaolin 10, one entry adds 25 of `Gerstley_Borate_substitute_Laguna_lot_2026_80mesh`, and another adds Zinc 3. Put them on a load with batches of 100 g, as tiles 1 and 2, and print its sheet at a page's width: `tab.resize(720, 800); tab.set_printing(true); tab.screenshot("sheet")`.
- *Right answer.* Tile 1 shows 32.00, 24.00, 16.00, 8.00 and 20.00 g. A material's name may have any 60 characters, and NOTES.md says that the sheet weighs each waiting tile just as its recipe's screen does.
- *What it did.* Tile 1's table runs under tile 2's, so none of its parts or grams are printed. The two look like one table, and the only weights on tile 1's rows are tile 2's: 38.83, 29.13, 19.42, 9.71 and 2.91. Someone who reads across would mix the wrong glaze. The page's text is right, so it takes a picture to see this.
- *When.* It takes a long name with no spaces, which every remix then inherits. `Gerstley_Borate_substitute_Laguna_2026` (38 characters) loses the last digit of each weight, and a pasted link of 48 loses nearly all of them. A name of 34 printed well, as did one of 55 with spaces.

**2. On a phone, the list under the family tree loses the names in a long line.** This is minor, since the drawing and "Entries" still have them.
- *Input.* Enter a line of 25 or more remixes, each of the one before, named "Hold 5", "Hold 6" and so on. Open the challenge at a width of 390, and scroll down to the list.
- *Right answer.* Each row can be told from the others. A line may be any length.
- *What it did.* The 15th generation reads "Hold…", and every later one "H…" at most. From the 19th there are no points either. Scrolling sideways shows no more of them.

### Known gaps, for the owner to decide
README.md or NOTES.md allows each of these. I tried them, and each could hurt someone.
1. **A tile often can't be moved, because of its number.** This is the open question in NOTES.md. Move tile 2 to an empty Monday and add an entry there, which becomes tile 3. Friday's tile 3 can now never follow. Even an empty Monday refuses tile 1, if it once had one that was removed.
2. **A withdrawn entry can gain new points, and win by them.** Cy reported a miss, and the host withdrew the entry. Cy then changed the miss to a success, and the entry's author won with those 50 points.
3. **A member can give themselves points.** Ann reported a success on Bo's remix of her entry, and kept 25 of the 100. A host's own reports count too, and only staff can strike those.
4. **A copy gets in with the smallest change.** Rutile 4.01 is accepted beside Rutile 4.
5. **Notes on a moved tile are lost.** They stay on the old load's form, even after "Leave out tile 3". They don't reach the new load, and are erased with no warning when the other tiles are filed.
6. **Setting the server's clock back reopens a challenge.** After "Close now", with the clock put back 10 minutes, a report was accepted and changed the points.
7. **A trace is weighed as nothing.** Cobalt 0.04 in a batch of 10 g shows as 0.00 g, with no warning.

### What's called proved
In a scratch copy I made six slips at once, and all 197 claims were still proved. The committed code has none of them. README.md now says that these jobs are only tested.
- `entries.enter` skipped the check for a material that reads like one of its parent's.
- `totals_of` weighed the first tile's recipe in place of every other.
- The index of who has entered a challenge had its key reversed. Staff who have entered would then stay judges, and read struck reports.
- A load was sent with the wrong batch size.
- A tile was sent with the wrong first wording of its promise.
- Removing one tile emptied its load.
