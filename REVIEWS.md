# Reviews

## 2027-01-09, at 4bafaa3
**No bug was found.** Everything below was tried on the built server, over TCP.

### What was tried
- **Dates.** All 41,965 days from 1912-02-18 to today were converted, and typed back in Chinese and in digits. The sample's new moons and 立春 days agree with a separate calculation. So do its leap months, apart from 1917 and 1922, which were too close to midnight for that calculation to tell. Also odd dates and eras, the edges of the hours, and births on either side of 立春.
- **Text.** Rare, variant and private-use characters, controls, names that look like prompts or commands, the longest name and line, a `yes` that's cut off, and an HTTP request.
- **Lamps.** 120,000 random steps at three counters were compared with a separately written ledger, through restarts that changed prices, cut places and dropped lamps. They included 7,591 saves and 4,224 uses of `again`. Every read-back's lamps, bill, slip and roll agreed, and each amount due matched the change in the rolls.
- **Files.** Stopping and killing the server under eight busy counters lost nothing that had slips. Also malformed temple files, a corrected table, both earlier builds' registers, a second server on one folder, a linked folder, and data files that were cut, altered, removed or replaced.
- **Size.** 200,000 households with one name, 50,000 of them with a lamp, took 11 s to enter. Repeating those lamps took 2.4 s, and everyone kept their number. Fifty counters that asked for rolls and never read them didn't hold up another.

### For the owner to decide
Each of these was seen, and could hurt a family. The first four are as README.md or NOTES.md describes.

1. **A family can be read a number that it can't have.** 甲 has 光明燈第1號 for 115, and another family takes 第1號 for 116. Opening 甲's household afterwards and giving `again` still reads back `光明燈續第1號`. The slip then says `第3號`, and nothing points out the change. This is the open question in NOTES.md. Should the read-back or the reply at least say so?
2. **A family that's retyped a little differently pays twice.** 甲 and 乙 have 光明燈 for 116. A `new` household at the same address, with the same details but 乙 first, gets a second household number, two more places and `本次應收1200元`. Only an exact match gets `has_lamps`. Should a near match get a warning?
3. **Renaming a lamp sells its places again.** With both places of 斗燈 taken, rename it 禮斗燈 and restart. `roll 禮斗燈` says `尚餘2位`, and someone who has 斗燈第1號 is asked for another 3600元 on `light 1 禮斗燈`. Will the temple ever rename a lamp during a year?
4. **Anyone on the network can give up a family's lamp.** From a fresh connection, `open 1`, `unlight 1 斗燈` and `yes` free the place and show `本次應退3600元`. Having no sign-in was settled before the register dealt in money. Does that still stand?
5. **A date that's marked solar but worded as lunar is taken as solar.** `國曆41年臘月初八` becomes 1952-12-08, and is read back as 農曆十月廿二. Only the read-back would catch the slip. Should it be refused, as `國曆` with `閏` is?
6. **Swapping the data folder under a running server can misplace a save.** A `yes` straight after the swap got its slips, but was saved in the folder that had been moved away. After a restart, its household number and its place went to another family. From half a second after the swap, a `yes` was refused with `not_saved`. Should README.md say to stop the server before restoring a copy?

The two limits that the last ticket settled behave as README.md says. One is easy to reach by accident: `remove 2` reads back a refund for 116, but `year 115` and `yes` then refund that person's lamp for 115, and leave the one for 116 on the roll for good.
