# Reviews

## 2027-01-09, at 4bafaa3
**No bug was found.** Everything below was tried on the built server, over TCP.

### What was tried
- **Dates.** All 41,965 days from 1912-02-18 to today were converted, and typed back in Chinese and in digits. The sample's new moons and 立春 days agree with a separate calculation. So do its leap months, apart from 1917 and 1922, which were too close to midnight for that calculation to tell. Also odd dates and eras, the edges of the hours, and births on either side of 立春.
- **Text.** Rare, variant and private-use characters, controls, names that look like prompts or commands, the longest name and line, a `yes` that's cut off, and an HTTP request.
- **Lamps.** 120,000 random steps at three counters were compared with a separately written ledger, through restarts that changed prices, cut places and dropped lamps. They included 7,591 saves and 4,224 uses of `again`. Every read-back's lamps, bill, slip and roll agreed, and each amount due matched the change in the rolls.
- **Files.** Stopping and killing the server under eight busy counters lost nothing that had slips. Also malformed temple files, a corrected table, both earlier builds' registers, a second server on one folder, a linked folder, and data files that were cut, altered, removed or replaced.
- **Size.** 200,000 households with one name, 50,000 of them with a lamp, took 11 s to enter. Repeating those lamps took 2.4 s, and everyone kept their number. Fifty counters that asked for rolls and never read them didn't hold up another.

### For the owner to decide
Each of these was seen, and could hurt a family. The first four are as README.md or NOTES.md describes.

1. **A family can be read a number that it can't have.** 甲 has 光明燈第1號 for 115, and another family takes 第1號 for 116. Opening 甲's household afterwards and giving `again` still reads back `光明燈續第1號`. The slip then says `第3號`, and nothing points out the change. This is the open question in NOTES.md. Should the read-back or the reply at least say so?
2. **A family that's retyped a little differently pays twice.** 甲 and 乙 have 光明燈 for 116. A `new` household at the same address, with the same details but 乙 first, gets a second household number, two more places and `本次應收1200元`. Only an exact match gets `has_lamps`. Should a near match get a warning?
3. **Renaming a lamp sells its places again.** With both places of 斗燈 taken, rename it 禮斗燈 and restart. `roll 禮斗燈` says `尚餘2位`, and someone who has 斗燈第1號 is asked for another 3600元 on `light 1 禮斗燈`. Will the temple ever rename a lamp during a year?
4. **Anyone on the network can give up a family's lamp.** From a fresh connection, `open 1`, `unlight 1 斗燈` and `yes` free the place and show `本次應退3600元`. Having no sign-in was settled before the register dealt in money. Does that still stand?
5. **A date that's marked solar but worded as lunar is taken as solar.** `國曆41年臘月初八` becomes 1952-12-08, and is read back as 農曆十月廿二. Only the read-back would catch the slip. Should it be refused, as `國曆` with `閏` is?
6. **Swapping the data folder under a running server can misplace a save.** A `yes` straight after the swap got its slips, but was saved in the folder that had been moved away. After a restart, its household number and its place went to another family. From half a second after the swap, a `yes` was refused with `not_saved`. Should README.md say to stop the server before restoring a copy?

The two limits that the last ticket settled behave as README.md says. One is easy to reach by accident: `remove 2` reads back a refund for 116, but `year 115` and `yes` then refund that person's lamp for 115, and leave the one for 116 on the roll for good.

## 2027-01-09, a second look, at 9301a32
**One small bug was found, which the sample temple can't reach.** This review looked where the first didn't. Everything below was tried on the built server, over TCP.

### The bug
**A lamp's name is matched whatever its case only for the letters A to Z.** It needs a lamp with an accented letter in its name, as in romanized Taiwanese.

- **Input.** In customs.json, list `{ "name": "Táu燈", "price": 3600, "places": 1 }`. Enter a household of one, and give `light 1 TÁU燈`. Then give `light 1 táu燈` and `yes`. Respell the lamp `TÁU燈` in customs.json, and restart. Give `roll TÁU燈`, `open 1`, `light 1 TÁU燈` and `yes`.
- **The right answer.** NOTES.md says that "a lamp's name is matched whatever its case or width", and that customs can't list both spellings. So the first `light` is accepted. After the restart the roll has `已點1盞 尚餘0位`, and the second `yes` has `本次應收0元` (rules 10 and 12). `LED燈`, respelled `led燈` in the same run, kept its place and wasn't charged again.
- **What it did.** The first `light` was refused with `no_such_lamp`. After the restart the roll had `已點0盞 尚餘1位`. The family was asked for another 3600元, and its slip had both `TÁU燈第1號` and `Táu燈第1號`. The server also starts with customs that list both spellings.

### What was tried
- **Telling relatives apart,** which README.md says is only tested. Three counters took 216,000 random steps on shared households of look-alikes, adding, removing, renaming and reordering people, and choosing lamps for both years. After each of the 31,010 saves, every lamp was under the right person in a separately written model. The amounts due added up to the rolls, and no counter that was up to date was refused.
- **Every Unicode character from the space up,** inside a name. Each was read back unchanged, apart from controls, direction marks, line and paragraph separators, U+FFFD and U+10FE80 to U+10FEFF, which were refused. The 144,682 assigned ones that were accepted also reached a slip unchanged, and `find` found each.
- **A failing disk,** with writes refused and with syncs failing. No slips were printed. Once the disk was back, another `yes` took one place and charged once. A kill in between left no lamp behind.
- **Connections.** A whole visit sent at once, with CRLF, and followed by a half-close, half a line or junk after `quit`. The slips always arrived.
- **The New Year.** Tables in which today is 除夕 or 正月初一, with the coming year opening in month 1 or 12, and a server in another time zone. The clock wasn't run across midnight.
- **Size.** 100 people with 100 lamps each, at the top price, for two years. No answer took over 0.2 s.

### For the owner to decide
Each of these was seen, and could hurt a family. The numbers carry on from the first review's.

7. **Starting on the wrong data folder sells the wall again.** If `--data` names a folder that isn't there, the server begins an empty register, and warns only in its log. The next family got 第1戶 and 斗燈第1號, which another family's slip already had. The default folder is relative, so starting from another directory would do the same. The log advises setting `DATA_THERE=1`. Should README.md?
8. **A pasted household can give one person another's birthday.** Paste the lines `甲`, `國曆1950-2-30`, `辰`, `乙`, `國曆1980-5-5`, `午` and so on, through to `yes`. The bad date is refused, and so are the next two lines. The slip then has 甲 with 乙's date and hour, and no 乙. Will volunteers paste? If so, should a refusal drop the lines that are already waiting?
9. **A returning family that's retyped is told that it had no lamps.** A `new` household that exactly matches one with lamps for 115 gets `nothing_to_repeat` (去年沒有可續點的燈) from `again`, as NOTES.md says. Nothing points to its saved household, where `again` would have given it its old numbers. Should the refusal name that household?
10. **`find` doesn't match a character's other forms.** 黃志峯 isn't found as `黃志峰` or `黄志峯`. A volunteer who then enters the family as `new` meets question 2. Should common pairs like these match?
11. **A short year is always a year of the Republic,** as NOTES.md says. So `國曆 80-5-5`, meant as 1980, is 1991-05-05, with another age and animal. The converted date is shown at once, and only that or the read-back would catch it. Is that enough?
