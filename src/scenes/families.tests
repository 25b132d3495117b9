// The families that come to the counter in the scenes.

// Each person is what's typed for them: a name, and then the answers about their birth.
pub data Family { home: Text, people: List<List<Text>> }

pub fn Family.at(self, home: Str) -> Family { Family { ..self, home } }

pub fn Family.first(self, count: Size) -> Family { Family { ..self, people: @people[..count] } }

// A household of one, for a scene in which only the name matters.
pub fn alone(name: Str) -> Family {
  Family { home: "府前路1號", people: [[name, "solar 1952-3-8", "辰"]] }
}

// These answers about 乙's birth come between two other people's.
pub fn three_around(birth: List<Text>) -> Family {
  Family {
    home: "府前路1號",
    people: [["甲", "solar 1952-3-8", "辰"], ["乙"] + birth, ["丙", "lunar 1955-7-15", "?"]],
  }
}

pub const the_chens = Family {
  home: "臺南市中西區府前路一段1號",
  people: [
    ["陳金水", "農曆41年閏五月十三", "?"],
    ["陳林美玉", "國曆1955-02-01", "辰"],
    ["陳志明", "國曆1979-07-15", "?"],
  ],
}

pub const mr_chen = the_chens.first(1)

pub const the_lins = Family {
  home: "臺南市安平區安北路2號",
  people: [["林淑芬", "國曆1980-05-05", "?"], ["林大川", "國曆1978-10-10", "?"]],
}

// They were born on one day, which each gave in their own calendar.
pub const the_twins = Family {
  home: "臺南市南區金華路1號",
  people: [["林文峯", "國曆1987-08-01", "?"], ["林秀月", "農曆76年閏六月初七", "?"]],
}

pub const mrs_wang = Family {
  home: "臺南市北區公園路5號",
  people: [["王阿好", "國曆1950-06-06", "?"]],
}
