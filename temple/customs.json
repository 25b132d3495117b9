{
  "name": "臺南示範宮",
  "zodiac_year_begins": "spring",
  "next_year_opens_in_month": 10,
  "names_per_slip": 6,
  "blessing": "伏願　闔家平安　元辰光彩",
  "observances": [
    { "name": "光明燈", "due": "everyone" },
    { "name": "安太歲", "due": { "signs_after_year": [0, 6] } },
    { "name": "制五鬼", "due": { "signs_after_year": [4] } },
    { "name": "制白虎", "due": { "signs_after_year": [8] } },
    { "name": "制天狗", "due": { "signs_after_year": [10] } },
    { "name": "做十六歲", "due": { "ages": [16] } },
    { "name": "逢九祈安", "due": { "ages": [9, 19, 29, 39, 49, 59, 69, 79, 89, 99, 109] } }
  ],
  "lamps": [
    { "name": "光明燈", "price": 600, "places": 3000 },
    { "name": "文昌燈", "price": 800, "places": 500 },
    { "name": "斗燈", "price": 3600, "places": 2 }
  ]
}
