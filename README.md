# Temple Blessing Register
This is a server for the counter of a Taoist temple, where families come each year to have lamps lit in their names. A volunteer connects over TCP and enters each relative's birth date, in whichever calendar the family remembers. The server works out ages, zodiac years and observances by the temple's own table and customs, and reads the household back. Once the family confirms, it saves the household, gives its lamps their places on the wall and prints its slips.

## A first slip
Build the server, and start it on the sample temple. This first start creates the register in data/.

    stet build
    tmp/main --listen 127.0.0.1:7000 --temple temple --data data

In another terminal, connect with `nc 127.0.0.1 7000`, or any UTF-8 line client. Each reply ends with a question. Answer them one at a time:

1. At `? counter`, type `new`.
2. At `? address`, type `臺南市中西區府前路一段1號`.
3. At `? name`, type `陳金水`.
4. At `? birth`, type `農曆 41-5-13`.
5. That month came twice that year, so at `? leap`, type `leap`.
6. His hour isn't known, so at `? hour`, type `?`.
7. At `? name`, press Enter, since there's nobody else. The household is read back.
8. At `? confirm`, type `light 1 光明燈`. It's read back again, with the lamp and its price.

Check the read-back, and then type `yes`. The reply is:

    已登記 Registered as household 1.
    燈金 合計600元 本次應收600元

    ================================================
    臺南示範宮 點燈祈福疏
    民國116年 歲次丁未 第1戶 第1張 共1張
    地址 臺南市中西區府前路一段1號

    信眾 陳金水
         農曆民國41年閏五月十三 時辰不詳
         壬辰 肖龍 76歲 光明燈
         點燈 光明燈第1號

    伏願　闔家平安　元辰光彩
    ================================================

The slip's year depends on today's date, and so do his age and the observances after it. The sample temple's usual year is 116 from 2026-11-09 to 2027-10-28.

**Never paste a `yes`.** Pasted lines are taken one by one, so after a refusal the rest answer the wrong questions, and one person can get another's birthday.

## Starting it each day
Once there's a register, set `DATA_THERE=1`, so that the server refuses a folder that has none:

    DATA_THERE=1 tmp/main --listen 127.0.0.1:7000 --temple temple --data data

- While the register has no household, the greeting has a line that begins `登記簿是空的`. If families have registered before, the server is on the wrong folder, and would give out their numbers and places again.
- **Stop the server before you move or restore the data folder,** or a save may go to the folder that was moved away.
- **Keep it to the temple's own network.** There's no sign-in, so anyone who can reach the port can read, change and fill the register.

## At the counter
A refused answer gets a line such as `! no_such_date: …`, and the same question again.

| When asked for | Type |
|-|-|
| `counter` | `new`, `find NAME`, `open NUMBER`, `roll LAMP`, `roll LAMP 115` or `quit` |
| `name` | the name, or a blank line when there are no more |
| `birth` | the year, month and day, as in `solar 1952-3-8`, `lunar roc 41/2/13`, `國曆 昭和20年1月30日` or `農曆41年閏五月十三` |
| `calendar` | `solar` or `lunar`, if the date didn't say |
| `leap` | `ordinary` or `leap` (`平` or `閏`) |
| `hour` | `辰`, `chen` or a 24-hour time such as `07:30`, or `?` if it's unknown |
| `confirm` | `yes`, or a change that leads to a new read-back: `name N`, `birth N`, `hour N`, `remove N`, `add`, `order 2 1 3`, `address`, `year 116`, `again`, `light N LAMP` or `unlight N LAMP` |
| anything | `/back`, or `/cancel` to drop what hasn't been confirmed |

A date with 正, 冬 or 臘 for its month, or 初 in its day, is refused as solar, with `lunar_words`. 元月, 廿 and 卅 do for either calendar.

### Families that come back
`find` needs a whole name. It overlooks spaces, case and variation marks, but tells 峯 from 峰. It lists the first 100 households, each with its latest year, so find a later one by another relative's name. `open` gives every year that a household has been confirmed for, and reads it back for the usual year. **A year can't be taken off,** even if it was chosen by mistake, since its slips were printed.

The read-back of a `new` household names the saved ones that have one of its people, by name, as `find` matches it, and by day of birth, in either calendar:

    可能重複 第1戶 林大川、林淑芬 (若是同一戶 If it's the same family: /cancel, open 1)

It names five households at most, those with the lowest numbers, and misses someone whose name or day was entered differently. **It refuses nothing,** so a `yes` still saves a second household and charges for its lamps, unless it matches a saved one in every detail.

### Lamps
`light 2 斗燈` gives the second person that lamp for the read-back's year, and `unlight 2 斗燈` gives it up. `all` in place of the number means everyone. Changing the year drops the choices that haven't been confirmed, but naming the same year keeps them. A read-back shows them like this:

       點燈 光明燈第2號 斗燈待配
    燈金 合計4200元 本次應收3600元

待配 means that there's no place yet. 合計 covers the lamps shown, and 應收 is its rise since they were last confirmed. A fall is 應退. `roll 光明燈` lists the taken places for the usual year, under each person's latest confirmed name, with their total and how many are free.

Only a `yes` takes or frees places. It frees first, then gives each 續 (see below) its number, and then gives each other new lamp the lowest free place, in the family's order. It saves nothing if it's refused:

| Refusal | Why | What to do |
|-|-|-|
| `lamps_full` | A lamp has too few places. | Correct the choice, and confirm again. |
| `changed_elsewhere` | Another counter changed the household, or its lamps for that year. | `/cancel`, and open it again. |
| `has_lamps` | A `new` household matches a saved one that has lamps for that year. | `/cancel`, and open the number that it gives. |

Removing someone gives up their lamps for the year that's confirmed. **Their lamps for other years stay on the roll, and can't be given up afterwards,** so unlight those first.

**The register doesn't record payments.** If the server stops between a save and its reply, the household reopens with its lamps and 本次應收0元, and only the volunteer knows whether the family has paid. Any 改號 lines were lost with that reply, so read the family the numbers that it reopens with.

### The same lamps as last year
`again` (or `照去年`) lights each person's lamps from the year before the read-back's, as `light` would, so a new one is at today's price. Each that has no place yet asks for its old number, as `光明燈續第4號`. **Nothing is held for a 續.** If someone else has the number for this year, they keep it, and the lamp gets the lowest free place. The read-back says `光明燈待配(原第4號已有人)` if they had it when the household was opened, unless this read-back gives it up. Either way, the reply to `yes` reports each changed number, between the bill and the slips, in the read-back's order:

    改號 陳林美玉 光明燈 原第4號 改第7號

A lamp that the temple has dropped is left out, and if nothing is left, `again` is refused with `nothing_to_repeat`. A lamp whose number is beyond today's places is an ordinary 待配, and so is a 續 after `unlight` and then `light`.

## The temple's folder
The server reads it at startup. **temple/ is a sample, and no real temple's,** so check it against your own almanac and customs.
- **months.txt** has each year's New Year, 立春 and month lengths. The sample covers 1912 to 2050.
- **customs.json** has the temple's `name`, its closing `blessing`, `names_per_slip`, and these:
  - `zodiac_year_begins` is `new_year` (正月初一) or `spring` (the day of 立春).
  - `next_year_opens_in_month` is the lunar month from which the usual year is the coming one. With 1, it's always the lunar year that today is in.
  - Each of `observances` is due for `everyone`, at certain `ages`, or for `signs_after_year`, where 0 is the year's own sign and 6 is its opposite.
  - Each of `lamps`, if there are any, has a unique one-word `name`, a `price` in whole 元 (0 to 1,000,000) and `places` (1 to 50,000), which are numbered afresh each year. Lamps have nothing to do with observances, even one of the same name.

A saved date keeps the calendar that it was given in, so a corrected table applies to everyone. If the table can't place a date, or it now needs the leap question, `open` shows the date and hour on record and asks again. `remove` then leaves that person out.

A confirmed lamp keeps its place, price and spelling if the temple changes the price, cuts the places or drops the lamp. Only places within today's customs count as free. A lamp's name is matched whatever the case or width of its letters, so respelling `Táu燈` as `TÁU燈` frees no place and charges nobody. **Any other new name makes a new lamp,** whose places are all for sale.

## Registers from earlier builds
Every earlier build's register opens with all that it holds. The oldest kept just one year for each household, and the next kept every year but no lamps.

**Copy the data folder before you upgrade, if you may want to go back.** A build from before there were lamps can't open it afterwards. Later builds overlooked case only for A to Z, and it isn't safe to go back to one once a lamp with a capital beyond A to Z has been sold. It would take the new lights for another lamp's, and could sell their places again.

Those builds took `Táu燈` and `TÁU燈` for different lamps, so a register may hold both. They're now one lamp with one roll, and every confirmed lamp keeps its number and its price.
- **A number that was sold under both spellings has both holders,** and a line for each on the roll. It counts as one place, and isn't free until both give it up. To move one of them while the roll shows a free place, `unlight` and confirm, and then `light` and confirm, which is at today's price.
- Someone who has the lamp under both spellings is shown both, and is charged nothing more. `unlight` gives up both. A `light` before the `yes` brings just one back, so that the other is refunded. `again` repeats just one.

## What's proved
These rules hold for any table and any customs, within the gaps that the next section gives.

**Dates**
- A date that's converted and converted back is the same day, in both directions. Every day in the table converts, and a leap month is never mixed up with an ordinary one.
- A lunar date is taken without a question only if just one day fits it. If two do, the answer chooses, and there's no default.
- A date in which a lunar word or 閏 was noticed is never taken as solar.
- A saved date is converted by today's table. It's asked for again only if that table can't place it or its zodiac year, if two days now fit and the family never chose, or if it's after the slips' year.
- A zodiac year follows the temple's boundary, and an age is one more than the lunar years since the birth. Nobody comes out younger, or in a later zodiac year, than someone born after them.
- Each person has just the observances that the temple lists for them, in its order.

**The dialogue**
- Each line is taken as the answer to the last question, and goes to the person who was asked about.
- A name or an address is kept as it was typed, apart from whitespace at its ends.
- An hour is kept as unknown, and printed as 時辰不詳, just when it was given as unknown.
- A correction changes just the person and the detail that it names (`birth N` asks for the hour too). `/back` changes nobody. Reordering gives the order that was asked for, and drops nobody.
- Once a household has an address, a valid name, date, month or hour is accepted, within the limits in NOTES.md, and a `yes` goes on to a save.
- A household is started or opened for this lunar year or the next.
- Read-backs and slips have the household's own year and address, and each person once, in the family's order, with their own details and lamps. Every slip but the last is full.
- Each question, read-back and set of slips is sent whole.

**The register**
- A household is saved only on a `yes` to its read-back. Slips are printed only after that save has succeeded, and are for the household, year, number and places that were saved.
- A save changes no other household. A household's address and people are only changed by a counter that opened it, and saw them as they now stand. It isn't saved if its lamps for that year have changed since then.
- A save puts the confirmed year on record, adds no other and takes none away. The reply to `open` begins with a line that's made from those years.
- A counter that's up to date is accepted, and so is a new household while there's room. The exceptions are `lamps_full` if it wants new lamps, `has_lamps` if it matches a household that has some, and a failing disk.

**Lamps**
- No save gives a place to someone while another keeps it for that year. A confirmed lamp keeps its place, its person and its price until its own household confirms that year without it.
- A save gives each newly chosen lamp a place, for the person who chose it and at the price that was read back. It adds no other lamp, frees those that were given up, and changes no other year's places or prices. A `yes` that the register refuses changes no place, though a disk that fails with `maybe_saved` may have kept them.
- Opening a household, or changing its year, starts each person with their own confirmed lamps. Those stay with them through every correction, and when that household is saved.
- `light` and `unlight` change just the named lamp of the named people. `light` brings back a confirmed lamp with its place and price, asks for no number, and leaves a 續 as it is.
- `again` lights just the lamps that each person had last year and that the temple still lists. It takes no lamp away, and changes no place or price. Each that has no place asks for its old number, unless that's beyond today's places.
- If that number is free, it goes to someone in the household who asked for it. The reply to `yes` reports each lamp that got another number than it asked for, and no other.
- 合計 is the sum of the lamps that are read back. The amount due is that sum, less the lamps that the household's people already had for that year. The reply to `yes` repeats that bill.

## What's only tested
The proofs trust Stet's store, as when it says that a save is on disk, and can't show that a reply arrives. They also rest on three things that are only tested:
- **Reading what's typed.** The proofs start from the date, hour or command that was read, so noticing lunar words is only tested. So is the matching of lamps' names that differ in case.
- **Most wording.** That includes the questions, how a date, year or animal is written, and the names, numbers and amounts on the 點燈, 燈金 and 改號 lines.
- **Telling relatives apart.** Every rule about a person's own lamps relies on no two people in a household sharing a hidden number, counting those who were removed.

**That nobody is charged twice is only tested.** The proofs don't rule out a lamp that's listed twice or given two places, as by a second `again` or by trying again after a failed save. Nor do they show that the bills of many visits add up to the rolls. Instead, two counters' read-backs, slips, rolls and takings are compared with a plain ledger, across a change of customs.

These are only tested too:
- **The temple's files.** Tests cover reading them, choosing the usual year, and restarting on a corrected table, where a saved date and hour are shown before they're replaced. The sample table is tested against eleven known dates, but nothing can tell whether a well-formed table is the true one.
- **The dialogue.** Tests show that `order`, `year`, `again`, `light` and `unlight` are accepted, and that repeating `again` changes nothing. They show that a refused line gets its reason and the same question, that the end of a line that's too long isn't taken for an answer, and that no answer makes a connection panic.
- **Places.** Tests show that a lamp without its old number gets the lowest free place, and none beyond the wall, and that `lamps_full` comes just when places are short. They cover the roll, which numbers are read back as 已有人, and the order of a person's lamps and of the 改號 lines.
- **Families that come back.** Tests cover `find` and 可能重複. They show that a retyped household gets its old number, that its lamps stay with their people, and that it's refused if its match has lamps.
- **The data folder.** Tests cover counters that act at once, earlier builds' registers, the warning of an empty register and `DATA_THERE=1`. They show that a household with slips survives a crash or a power cut, and that a full disk adds no year.

## What's checked at run time
- The temple's files have to be well formed, or the server doesn't start.
- A name or an address has to be printable and within its size, and a household has at most 100 people.
- A household has at least one year on record, each once and in order.
- A new lamp's place has to be empty as it's taken, and it's saved under the key that every spelling of it leads to.
