# Temple Blessing Register
A TCP dialogue for the counter of a Taoist temple. A volunteer enters each relative's birth date in whichever calendar the family remembers. The server converts it by the temple's table of lunar months, works out ages, zodiac years and observances, and reads the household back. Once the family confirms, it saves the household for next year, gives its lamps their places on the wall and prints its slips.

## Running it
    stet build
    tmp/main --listen 127.0.0.1:7000 --temple temple --data data

Connect with any UTF-8 line client, such as `nc 127.0.0.1 7000`. The server is only for the temple's own network. There's no sign-in, so anyone who can reach the port can read, change and fill the register.

## The dialogue
Each reply ends with a question, on a line such as `? birth: …`. A refused answer gets a line such as `! no_such_date: …`, and the same question again. These answers register one person, whose month came twice that year and whose hour isn't known:

    new
    臺南市中西區府前路一段1號
    陳金水
    農曆 41-5-13
    leap
    ?

    yes

For the year 丁未, the slip is:

    ================================================
    臺南示範宮 點燈祈福疏
    民國116年 歲次丁未 第1戶 第1張 共1張
    地址 臺南市中西區府前路一段1號

    信眾 陳金水
         農曆民國41年閏五月十三 時辰不詳
         壬辰 肖龍 76歲 光明燈

    伏願　闔家平安　元辰光彩
    ================================================

| When asked for | Type |
|-|-|
| `counter` | `new`, `find NAME`, `open NUMBER`, `roll LAMP`, `roll LAMP 115` or `quit` |
| `name` | the name, or a blank line when there are no more |
| `birth` | the year, month and day: `solar 1952-3-8`, `lunar roc 41/2/13`, `國曆 昭和20年1月30日` or `農曆41年閏五月十三`. It asks for the calendar if you leave that out. If it's asking because the table can't place a saved date, it shows the date and hour on record, and `remove` leaves that person out |
| `leap` | `ordinary` or `leap` (`平` or `閏`) |
| `hour` | `辰`, `chen` or a 24-hour time such as `07:30`, or `?` if it's unknown |
| `confirm` | `yes`, or a correction: `name N`, `birth N`, `hour N`, `remove N`, `add`, `order 2 1 3`, `address`, `year 116`, `again`, `light N LAMP` or `unlight N LAMP`. Each leads to a new read-back |
| anything | `/back`, or `/cancel` to drop what hasn't been confirmed |

## The years on record
The register keeps every year that a household has been confirmed for, each once. `find` gives the greatest, as `上次登記民國116年`. The reply to `open` begins with all of them, as `第1戶 已登記民國115、116年`, and then reads the household back for the usual year. **A year can't be taken off,** even if it was chosen by mistake, since its slips were printed.

A register from an earlier build opens with the years that it kept, and no lamps. That build can't open it afterwards, so copy the data folder first if you may want to go back.

## Lamps
At the read-back, `light 2 斗燈` gives the second person that lamp for the read-back's year, and `unlight 2 斗燈` gives it up. `all` in place of the number means everyone. Changing the year drops the choices that haven't been confirmed.

    2. 陳林美玉
       農曆民國44年正月初九 辰時 (國曆1955-02-01)
       甲午 肖馬 73歲 光明燈
       點燈 光明燈第2號 斗燈待配
    燈金 合計4200元 本次應收3600元

待配 means that there's no place yet. 合計 covers the lamps shown, and 應收 is its rise since they were last confirmed. A fall is 應退. The reply to `yes` repeats that line before the slips.

Only a `yes` takes or frees places. It frees first, then gives each 續 (see below) its number, and then gives each other new lamp the lowest free place, in the family's order. It saves nothing if it's refused:

| Refusal | Why | What to do |
|-|-|-|
| `lamps_full` | A lamp has too few places. It says which, and how many are free | Correct the choice, and confirm again |
| `changed_elsewhere` | Another counter changed the household, or its lamps for that year | `/cancel` and open it again |
| `has_lamps` | A `new` household matches a saved one that has lamps for that year | `/cancel` and open the number that it gives |

A lamp follows its person through every correction. Removing someone gives up their lamps for the year that's confirmed. **Their lamps for other years stay on the roll, and can't be given up afterwards.** So unlight those before removing the person.

**The register doesn't record payments,** only what was confirmed. If the server stops between a save and its reply, the household reopens with its lamps and 本次應收0元, and only the volunteer knows whether the family has paid.

`roll 光明燈` lists the taken places for the usual year, under each person's latest confirmed name, and `roll 光明燈 115` does so for any other:

    民國116年 光明燈 已點2盞 尚餘2998位 燈金1200元
    第1號 陳金水 第1戶
    第2號 陳林美玉 第1戶

A confirmed lamp keeps its place and price if the temple changes the price, cuts the places or drops the lamp. Only places within today's customs count as free.

## The same as last year
At the read-back, `again` (or `照去年`) lights for each person, as `light` would, the lamps that they had in the year before the read-back's. So a new lamp is at today's price, a confirmed one keeps its place and price, and their other choices stay. Each of those lamps that has no place yet asks for its old number:

       點燈 光明燈續第4號 斗燈續第1號

**A 續 is a request, and nothing is held for it.** The `yes` gives it that number if it's free. If someone else has it for this year, they keep it and the lamp gets the lowest free place, so read the family the numbers on its slip.

A lamp that the temple has dropped is left out, and one whose number is beyond today's places is an ordinary 待配. If that leaves nobody in the read-back with a lamp from last year, `again` is refused with `nothing_to_repeat`. `light` never asks for a number, so `unlight` and then `light` turns a 續 into a 待配.

## The temple's folder
It's read at startup, and the server doesn't start if a file is malformed. **temple/ is a sample, and no real temple's.** Check it against your own almanac and customs.
- **months.txt** has each year's New Year, 立春 and month lengths. The sample covers 1912 to 2050.
- **customs.json** has the temple's `name`, its closing `blessing`, `names_per_slip`, and:
  - `zodiac_year_begins`: `new_year` (正月初一) or `spring` (the day of 立春).
  - `next_year_opens_in_month`: the lunar month from which slips are for the coming year. With 1, the usual year changes at the New Year itself, so it's always the lunar year that today is in.
  - `observances`: each is due for `everyone`, at certain `ages`, or for `signs_after_year`, where 0 is the year's own sign and 6 is its opposite.
  - `lamps`, which may be left out: each has a unique one-word `name`, a `price` in whole 元 (0 to 1,000,000) and `places` (1 to 50,000), which are numbered afresh each year. They have nothing to do with the observances, even if one has the same name.

## What's proved
These hold for any table and any customs. Each says where its proof stops.

**Dates**
- A date that's converted and converted back is the same day, in both directions. A day in a leap month is never a day in an ordinary one, and every day that the table spans converts.
- A lunar date is settled without a question only if just one day fits it, and two months are offered only if both have that day. `leap` then gives the leap month, `ordinary` the ordinary one, and there's no default. This starts from the year, month and day that were read, and reading them is only tested.
- A saved date is placed by the table as it now stands. It's asked for again only if the table can't place it or its zodiac year, if two days now fit a month that nobody chose, or if it's after the slips' year.
- A zodiac year follows the stated boundary, and an age is one more than the lunar years since the birth. Nobody comes out younger, or in a later zodiac year, than someone born after them.
- Each person has just the observances that the temple lists for everyone, for their age or for their sign, in the temple's order.

**The dialogue**
- A name, a date or an hour goes to the person who was asked about. A name or an address is kept as it was typed, apart from whitespace at its ends. An hour that's given as unknown is kept as unknown, and no other is. Which period a known hour falls in is only tested.
- A correction changes just the person and the detail that it names (`birth N` asks for the hour again too), and `/back` changes nobody. Reordering gives the order that was asked for, and drops nobody.
- Once a household has an address, a well-formed name, date, month, hour or `yes` is accepted, within the limits in NOTES.md, and a `yes` goes on to a save. That `order`, `year`, `again`, `light`, `unlight` and the counter's own commands are accepted is only tested.
- A household that's started or opened is for this lunar year or the next. Which of the two is only tested.
- Each line is taken unchanged as the answer to the last question, and the next question is the one that the answer called for. Each question, read-back and set of slips is handed whole to the connection. The wording of the questions is only tested.

**Read-backs and slips**
- The text of a read-back, and of the slips, has the household's own year and address. It has each person once, in the family's order, with their own birth date, hour, zodiac year, age, observances and lamps under their name. An unknown hour, and no other, is worded as 時辰不詳. Every slip but the last is full. The wording of a single date, year or animal, and of the 點燈 and 燈金 lines, is only tested.
- A household is saved only on a `yes` to its read-back. Slips are printed only after that save has succeeded, and for the very household, year and number that were saved. The proof ends where their text is handed to the connection.

**The register**
- A save changes no other household. A saved household's address and people change only for a counter that opened it and saw it as it now stands.
- A save puts the confirmed year on record for its household. It takes no year from any household, and adds no other.
- The reply to `open`, and no other, begins with a line that's made from the years that the register has for that household. The wording of that line, and of `find`'s, is only tested.
- The register never refuses a counter that's up to date, nor a new household while there's room, apart from `lamps_full` when it asks for new lamps, and `has_lamps` when a matching household has some. The disk may refuse too. That `lamps_full` comes just when places are short is only tested.
- These take the store's own guarantees as given, such as that a change which succeeded is on disk.

**Lamps**
- A confirmed lamp keeps its place, its person and its price through every save, unless its own household confirms that year without it. So nobody else is given its place. The register has just one entry for each place of each lamp in each year, and slips are made from those entries.
- After a save, each newly chosen lamp has a place for that year, for the person who chose it and at the price that was read back. No other lamp is added, those that were given up are gone, and a refusal changes no place. A number that a 續 asks for, if nobody keeps it, goes to a member who asked for it. No other year's place or price changes. That a lamp gets just one place, and that the rest get the lowest free ones within the temple's number, is only tested.
- A household is opened with each person's own confirmed lamps. `light` and `unlight` change just the named lamp of the named people, and a lamp that's lit again is the confirmed one, with its place and price. `light` asks for no number, and leaves a 續 as it is. Another year starts from that year's confirmed lamps. Every other correction leaves each person's lamps with them, and so does saving an opened household. That a newcomer gets nobody else's lamps, and that a retyped household keeps its other years' lamps with the right people, is only tested.
- `again` takes no lamp away, and changes no place or price. It gives each person just the lamps that they themselves had last year, as the household was opened, and that the temple still lists. Those that have no place ask for that person's old number, unless it's beyond today's places. That it lights no lamp twice, and that repeating it changes nothing, is only tested.
- 合計 is the sum of the prices of the lamps that are read back, and the amount due is that less the prices of the members' confirmed lamps. An opened household is saved only if that year's lamps are still those that the bill was worked out from, and the reply repeats that bill. That the amounts taken over many visits add up to the rolls is only tested.

## What's only tested
- Reading the temple's files, typed dates, hours and the counter's commands, and choosing the usual year for slips.
- That a refused line gets its reason and the same question again, and that the end of a line that's too long isn't taken for an answer.
- Restarting on a corrected months.txt with households already saved, and that a saved date and hour are shown before they're replaced.
- Opening an earlier build's register, and that a full disk adds no year.
- The roll and its names, the order of a person's lamps, that a `new` household is refused if its match has lamps, and that trying again after a failed save takes no second place. Two counters' read-backs, slips and rolls are compared with a plain ledger, across a change of customs.
- Searching, giving a retyped household its old number, counters that act at once, and that a household with slips survives a crash or a power cut.
- That no answer makes a connection panic.
- The sample table is tested against eleven known dates. Nothing can tell whether a well-formed table is the true one.

## What's checked at run time
- That a name or an address is printable and within its size, and that a household has at most 100 people.
- That a household has at least one year on record, each once and in order.
- That a new lamp's place is empty as it's taken.
- That the temple's files are well formed, at startup.
