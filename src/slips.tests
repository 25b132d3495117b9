import ./household { Household, Member, Name }
import ./samples { leap, printed_names, sample_temple, solar }

fn slips_for(members: [Member], names_per_slip: customs.NamesPerSlip) -> Text {
  site = sample_temple()
  prepared = sheet.prepare(site, Household { address: "府前路1號", members }, 2027)
  print(Customs { ..site.customs, names_per_slip }, 7, prepared)
}

fn named(name: Name) -> Member { Member { name, born: :solar(solar(1952, 3, 8)), hour: none } }

test "a household that doesn't fit goes on to a second slip" {
  members = [
    Member { name: "陳金水", born: :lunar(leap(1952, 5, 13)), hour: none },
    Member { name: "林秀英", born: :solar(solar(1955, 9, 1)), hour: :mao },
    Member { name: "陳怡君", born: :solar(solar(2012, 8, 17)), hour: :late_zi },
  ]
  expect slips_for(members, 2) == """

    ================================================
    臺南示範宮 點燈祈福疏
    民國116年 歲次丁未 第7戶 第1張 共2張
    地址 府前路1號

    信眾 陳金水
         農曆民國41年閏五月十三 時辰不詳
         壬辰 肖龍 76歲 光明燈
    信眾 林秀英
         農曆民國44年七月十五 卯時
         乙未 肖羊 73歲 光明燈 安太歲

    伏願　闔家平安　元辰光彩
    ================================================

    ================================================
    臺南示範宮 點燈祈福疏
    民國116年 歲次丁未 第7戶 第2張 共2張
    地址 府前路1號

    信眾 陳怡君
         農曆民國101年七月初一 夜子時
         壬辰 肖龍 16歲 光明燈 做十六歲

    伏願　闔家平安　元辰光彩
    ================================================

    """
}

test "every slip but the last is full, and none is empty" {
  count = each(1..=13)
  slips = slips_for(List.filled_by(count, i => named("陳{i}")), 6)
  sizes = slips.split_text("點燈祈福疏").list()[1..].map(slip => printed_names(slip).size)
  expect sizes == List.filled_by(count.ceil_div(6), i => min(6, count - 6 * i))
  expect slips.count("共{sizes.size}張") == sizes.size and slips.count("伏願") == sizes.size
}

test "any names are printed as they are" (names: List<Name>, room: customs.NamesPerSlip) {
  family = names.first_items(household.max_members)
  slips = slips_for(family.map(name => named(name)), room)
  expect printed_names(slips) == family.map(name => "{name}")
}
