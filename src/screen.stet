// What the volunteer sees. Every reply ends with a question, which is a line that begins with "? "
// and a word for what's being asked. What a client typed never begins a line.
import ./dialogue { Stage }
import ./household { Household }
import ./mistake { Mistake }

pub const greeting =
  "點燈登記 Blessing register. 隨時可輸入 /cancel 放棄。Type /cancel to drop an entry.\n"

// What's shown once, on reaching a stage.
pub fn introduction(stage: Stage) -> Text {
  match stage {
    :read_back(draft) => read_back(draft)
    :counter | :new_address | :new_name(_) => ""
  }
}

pub fn question(stage: Stage) -> Text {
  wording: Text = match stage {
    :counter => "counter: new 新戶 | quit 離開"
    :new_address => "address: 地址 The household's address"
    :new_name(draft) =>
      "name: 第 {draft.members.size + 1} 位姓名，空行結束 Next name, or a blank line to finish"
    :read_back(_) => "confirm: yes 確認"
  }

  "? {wording}\n"
}

pub fn refusal(mistake: Mistake) -> Text {
  "! {mistake.name}: {mistake.chinese} {mistake.english}\n"
}

fn read_back(draft: Household) -> Text {
  var text = "請向家屬覆誦 Read this back to the family:\n地址 {draft.address}\n"
  for index, member in draft.members { text.add("{index + 1}. {member.name}\n") }
  text
}
