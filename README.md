# Temple Blessing Register
A TCP dialogue for the counter of a Taoist temple. A volunteer enters each relative's birth date in whichever calendar the family remembers. The server converts it by the temple's table of lunar months, works out ages, zodiac years and observances, and reads the household back. Once the family confirms, it saves the household for next year, gives its lamps their places on the wall and prints its slips.

## Running it
The very first start creates the register:

    stet build
    tmp/main --listen 127.0.0.1:7000 --temple temple --data data

Every day after that, start it with `DATA_THERE=1`, so that it refuses a folder that has no register:

    DATA_THERE=1 tmp/main --listen 127.0.0.1:7000 --temple temple --data data

While the register has no household, the greeting has a line that begins `登記簿是空的`. If families have registered before, the server is on the wrong folder, and would give out their numbers and places again. **Stop the server before you move or restore the data folder,** or a save may go to the folder that was moved away.

Connect with any UTF-8 line client, such as `nc 127.0.0.1 7000`. The server is only for the temple's own network. There's no sign-in, so anyone who can reach the port can read, change and fill the register.

## The dialogue
Each reply ends with a question, on a line such as `? birth: …`. A refused answer gets a line such as `! no_such_date: …`, and the same question again. These answers register one person, whose month came twice that year and whose hour isn't known:

    new
    臺南市中西區府前路一段1號
    陳金水
    農曆 41-5-13
    leap
    ?

    yes

For the year 丁未, the slip is:

    ================================================
    臺南示範宮 點燈祈福疏
    民國116年 歲次丁未 第1戶 第1張 共1張
    地址 臺南市中西區府前路一段1號

    信眾 陳金水
         農曆民國41年閏五月十三 時辰不詳
         壬辰 肖龍 76歲 光明燈

    伏願　闔家平安　元辰光彩
    ================================================

| When asked for | Type |
|-|-|
| `counter` | `new`, `find NAME`, `open NUMBER`, `roll LAMP`, `roll LAMP 115` or `quit` |
| `name` | the name, or a blank line when there are no more |
| `birth` | the year, month and day: `solar 1952-3-8`, `lunar roc 41/2/13`, `國曆 昭和20年1月30日` or `農曆41年閏五月十三`. It asks for the calendar if you leave that out. A date with 正, 冬 or 臘 for its month, or 初 in its day, is refused as solar, with `lunar_words`. 元月, 廿 and 卅 do for either calendar. If it's asking because the table can't place a saved date, it shows the date and hour on record, and `remove` leaves that person out |
| `leap` | `ordinary` or `leap` (`平` or `閏`) |
| `hour` | `辰`, `chen` or a 24-hour time such as `07:30`, or `?` if it's unknown |
| `confirm` | `yes`, or a correction: `name N`, `birth N`, `hour N`, `remove N`, `add`, `order 2 1 3`, `address`, `year 116`, `again`, `light N LAMP` or `unlight N LAMP`. Each leads to a new read-back |
| anything | `/back`, or `/cancel` to drop what hasn't been confirmed |

`find` needs a whole name. It overlooks spaces, case and variation marks, but tells 峯 from 峰. It lists the first 100 households, so a later one is found by another relative's name, or opened by its number.

**Never paste a `yes`.** Pasted lines are taken one by one, so after a refusal the rest answer the wrong questions, and one person can get another's birthday. Type the `yes` once the family has heard the read-back.

## A family that's already saved
Each read-back of a `new` household names the saved households that share a person with it, just before the corrections. That's someone with the same name, as `find` matches it, and the same day of birth, in either calendar:

    可能重複 第1戶 林大川、林淑芬 (若是同一戶 If it's the same family: /cancel, open 1)

**It gives five households at most,** those with the lowest numbers. It refuses nothing, so a `yes` still saves a second household and charges for its lamps, unless it matches a saved one in every detail. It can't know someone whose name or day of birth was entered differently.

## The years on record
The register keeps every year that a household has been confirmed for, each once. `find` gives the greatest, as `上次登記民國116年`. The reply to `open` begins with all of them, as `第1戶 已登記民國115、116年`, and then reads the household back for the usual year. **A year can't be taken off,** even if it was chosen by mistake, since its slips were printed.

A register from an earlier build opens with the years that it kept, and no lamps. That build can't open it afterwards, so copy the data folder first if you may want to go back.

## Lamps
At the read-back, `light 2 斗燈` gives the second person that lamp for the read-back's year, and `unlight 2 斗燈` gives it up. `all` in place of the number means everyone. Changing the year drops the choices that haven't been confirmed, but naming the same year keeps them.

    2. 陳林美玉
       農曆民國44年正月初九 辰時 (國曆1955-02-01)
       甲午 肖馬 73歲 光明燈
       點燈 光明燈第2號 斗燈待配
    燈金 合計4200元 本次應收3600元

待配 means that there's no place yet. 合計 covers the lamps shown, and 應收 is its rise since they were last confirmed. A fall is 應退. The reply to `yes` repeats that line before the slips.

Only a `yes` takes or frees places. It frees first, then gives each 續 (see below) its number, and then gives each other new lamp the lowest free place, in the family's order. It saves nothing if it's refused:

| Refusal | Why | What to do |
|-|-|-|
| `lamps_full` | A lamp has too few places. It says which, and how many are free | Correct the choice, and confirm again |
| `changed_elsewhere` | Another counter changed the household, or its lamps for that year | `/cancel` and open it again |
| `has_lamps` | A `new` household matches a saved one that has lamps for that year | `/cancel` and open the number that it gives |

A lamp follows its person through every correction. Removing someone gives up their lamps for the year that's confirmed. **Their lamps for other years stay on the roll, and can't be given up afterwards.** So unlight those before removing the person.

**The register doesn't record payments,** only what was confirmed. If the server stops between a save and its reply, the household reopens with its lamps and 本次應收0元, and only the volunteer knows whether the family has paid. Any 改號 lines were lost with that reply, so read the family the numbers that it reopens with.

`roll 光明燈` lists the taken places for the usual year, under each person's latest confirmed name, and `roll 光明燈 115` does so for any other:

    民國116年 光明燈 已點2盞 尚餘2998位 燈金1200元
    第1號 陳金水 第1戶
    第2號 陳林美玉 第1戶

A confirmed lamp keeps its place and price if the temple changes the price, cuts the places or drops the lamp. Only places within today's customs count as free.

### Respelling a lamp
A lamp's name is matched whatever the case or width of its letters. So respelling `Táu燈` as `TÁU燈` frees no place and charges nobody, and a confirmed lamp is still shown as it was spelled then. **Any other new name makes a new lamp,** whose places are all for sale.

Earlier builds took those two for different lamps, so a register may hold both. They're now one lamp with one roll, and every confirmed lamp keeps its number and its price:
- **A number that was sold under both spellings has both holders,** and a line for each on the roll. It counts as one place, and isn't free until both give it up. To move one of them while the roll shows a free place, `unlight` and confirm, and then `light` and confirm, which is at today's price.
- Someone who has the lamp under both spellings is shown both, and is charged nothing more. `unlight` gives up both. A `light` before the `yes` then brings just one back, so that the other is refunded. `again` repeats just one.

## The same as last year
At the read-back, `again` (or `照去年`) lights for each person, as `light` would, the lamps that they had in the year before the read-back's. So a new lamp is at today's price, a confirmed one keeps its place and price, and their other choices stay. Each of those lamps that has no place yet asks for its old number:

       點燈 光明燈續第4號 斗燈續第1號

**A 續 is a request, and nothing is held for it.** The `yes` gives it that number if it's free. If someone else has it for this year, they keep it and the lamp gets the lowest free place. If they already had it when the household was opened, and this read-back doesn't give it up, the read-back says so:

       點燈 光明燈待配(原第4號已有人)

Either way, the reply to `yes` has a line for each lamp that asked for its old number and got another. These come between the bill and the slips, in the read-back's order:

    改號 陳林美玉 光明燈 原第4號 改第7號

A lamp that the temple has dropped is left out, and one whose number is beyond today's places is an ordinary 待配. If that leaves nobody in the read-back with a lamp from last year, `again` is refused with `nothing_to_repeat`. `light` never asks for a number, so `unlight` and then `light` turns a 續 into a 待配.

## The temple's folder
It's read at startup, and the server doesn't start if a file is malformed. **temple/ is a sample, and no real temple's.** Check it against your own almanac and customs.
- **months.txt** has each year's New Year, 立春 and month lengths. The sample covers 1912 to 2050.
- **customs.json** has the temple's `name`, its closing `blessing`, `names_per_slip`, and:
  - `zodiac_year_begins`: `new_year` (正月初一) or `spring` (the day of 立春).
  - `next_year_opens_in_month`: the lunar month from which slips are for the coming year. With 1, the usual year changes at the New Year itself, so it's always the lunar year that today is in.
  - `observances`: each is due for `everyone`, at certain `ages`, or for `signs_after_year`, where 0 is the year's own sign and 6 is its opposite.
  - `lamps`, which may be left out: each has a unique one-word `name`, a `price` in whole 元 (0 to 1,000,000) and `places` (1 to 50,000), which are numbered afresh each year. They have nothing to do with the observances, even if one has the same name.

## What's proved
These rules hold for any table and any customs. A rule that's only partly proved says so, and they all share four gaps:
- **Reading what's typed is only tested.** The proofs start from the date, hour or counter command that was read.
- **Most wording is only tested.** That includes the questions, and how a date, year or animal is written. Lamps and bills are proved as they're worked out, but the names, numbers and amounts that are printed on the 點燈, 燈金 and 改號 lines are only tested.
- **Telling relatives apart is partly tested.** Lamps belong to a hidden number that each person has. That no two people in a household share one, counting those who were removed, is only tested. Every rule about a person's own lamps relies on it.
- **Stet's store is trusted,** as when it says that a save is on disk.

**Dates**
- A date that's converted and converted back is the same day, in both directions. Every day in the table converts, and a leap month is never mixed up with an ordinary one.
- A lunar date is taken without a question only if just one day fits it. If two do, `leap` gives the leap month and `ordinary` the ordinary one. There's no default.
- A date in which a lunar word or 閏 was read is never taken as solar. Noticing those words is only tested.
- A saved date keeps the calendar that it was given in, and is converted by today's table. It's asked for again only if that table can't place it or its zodiac year, if two days now fit and the family never chose, or if it's after the slips' year.
- A zodiac year follows the temple's boundary, and an age is one more than the lunar years since the birth. Nobody comes out younger, or in a later zodiac year, than someone born after them.
- Each person has just the observances that the temple lists for everyone, for their age or for their sign, in the temple's order.

**The dialogue**
- Each line is taken as the answer to the last question. A name, a date or an hour goes to the person who was asked about.
- A name or an address is kept as it was typed, apart from whitespace at its ends.
- An hour is kept as unknown if it was given as unknown, and never otherwise.
- A correction changes just the person and the detail that it names (`birth N` asks for the hour again too). `/back` changes nobody. Reordering gives the order that was asked for, and drops nobody.
- Once a household has an address, a valid name, date, month or hour is accepted, within the limits in NOTES.md, and a `yes` goes on to a save. That `order`, `year`, `again`, `light` and `unlight` are accepted is only tested.
- A household is started or opened for this lunar year or the next. Which of the two is only tested.

**Read-backs and slips**
- Both have the household's own year and address, and each person once, in the family's order. Under each name are that person's own birth date, hour, zodiac year, age, observances and lamps.
- An unknown hour is printed as 時辰不詳, and a known one never is.
- Every slip but the last is full.
- A household is saved only on a `yes` to its read-back. Slips are printed only after that save has succeeded, and are for the household, year and number that were saved.
- Each question, read-back and set of slips is sent whole. Nothing proves that it arrives.

**The register**
- A save changes no other household. A household's address and people can only be changed by a counter that opened it, and saw them as they now stand.
- A save puts the confirmed year on record. It adds no other year, and takes none away.
- The reply to `open` begins with a line that's made from that household's years on record.
- The register accepts a counter that's up to date, and a new household while there's room. There are three exceptions: `lamps_full` if it wants new lamps, `has_lamps` if it matches a household that has some, and a failing disk. That `lamps_full` comes just when places are short is only tested.

**Places**
- No save gives a place to someone while another keeps it for that year, under any spelling of its lamp. The places on a slip are the register's. That names which differ only in case are one lamp is only tested.
- A confirmed lamp keeps its place, its person and its price until its own household confirms that year without it.
- A save gives each newly chosen lamp a place, for the person who chose it and at the price that was read back. It adds no other lamp, and frees those that were given up. It changes no other year's places or prices.
- If the number that a 續 asks for is free, it goes to someone in the household who asked for it. That other lamps get the lowest free places, and none beyond the wall, is only tested.
- A `yes` that the register refuses changes no place. `maybe_saved` is different: the disk failed, and may have kept the lamps though no slips were printed.

**Choosing lamps, and the bill**
- Opening a household, or changing its year, starts each person with their own confirmed lamps for that year.
- `light` and `unlight` change just the named lamp of the named people. A confirmed lamp that's unlit and lit again before the `yes` keeps its place and price, though only one does if the person had it under two spellings. `light` asks for no number, and leaves a 續 as it is.
- Lamps stay with their people through every other correction, and when an opened household is saved. For a household that's retyped as `new`, that's only tested.
- `again` lights for each person just the lamps that they had last year and that the temple still lists. It goes by the register as it was when the household was opened. It takes no lamp away, and changes no place or price.
- Each of those lamps that has no place yet asks for that person's old number, unless it's beyond today's places.
- The reply to `yes` reports each lamp whose number on the slip isn't the one that it asked for, and no other. Their order, and which numbers are read back as 已有人, are only tested.
- 合計 is the sum of the lamps that are read back. The amount due is that sum, less the lamps that the household's people already had for that year. The reply to `yes` repeats that bill.
- An opened household isn't saved if its lamps for that year have changed since it was opened.
- **That nobody is charged twice is only tested.** The proofs don't rule out a lamp that's listed twice or given two places, as by a second `again`. Nor do they show that the bills of many visits add up to the rolls.

## What's only tested
Besides the gaps above:
- Reading the temple's files, and choosing the usual year for slips.
- That repeating `again` changes nothing.
- That a refused line gets its reason and the same question again, and that the end of a line that's too long isn't taken for an answer.
- Restarting on a corrected months.txt with households already saved, and that a saved date and hour are shown before they're replaced.
- That the greeting warns of an empty register, and that `DATA_THERE=1` refuses a folder with none.
- Opening an earlier build's register, even with two spellings of a lamp, and that a full disk adds no year.
- The roll and its names, the order of a person's lamps, that a `new` household is refused if its match has lamps, and that trying again after a failed save takes no second place. Two counters' read-backs, slips and rolls are compared with a plain ledger, across a change of customs.
- Which households are named as 可能重複, and with which people.
- Searching, giving a retyped household its old number, counters that act at once, and that a household with slips survives a crash or a power cut.
- That no answer makes a connection panic.
- The sample table is tested against eleven known dates. Nothing can tell whether a well-formed table is the true one.

## What's checked at run time
- That a name or an address is printable and within its size, and that a household has at most 100 people.
- That a household has at least one year on record, each once and in order.
- That a new lamp's place is empty as it's taken, and that it's saved under the key that every spelling of it leads to.
- That the temple's files are well formed, at startup.
