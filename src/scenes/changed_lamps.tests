// Lamps that the temple drops or respells once they have been sold.
import server/scenarios { send_sigterm }
import ../main { listen, with_server }
import ../samples { customs_file, customs_with }
import ./families { mr_chen, mrs_wang }
import ./steps { answer_to, enter, lamp_lines, register, reply_after, restart, say }

with scenarios

// ## A lamp that's dropped

test "a lamp that the temple drops is still shown, rolled and given up" {
  with_server(() => {
    _ = enter("a", mr_chen)
    _ = say("a", ["light 1 斗燈", "yes"])
    restart(customs: concat([customs_file.cut_bytes(",\n  \"lamps\"").0, "}"]))

    expect answer_to("roll 斗燈")
      == "民國116年 斗燈 已點1盞 尚餘0位 燈金3600元\n第1號 陳金水 第1戶\n"
    expect answer_to("roll 斗燈 115") == "民國115年 斗燈 已點0盞 尚餘0位 燈金0元\n"
    expect answer_to("roll 光明燈").starts_with("! no_such_lamp")
    expect say("b", ["open 1", "yes"]).contains("\n     點燈 斗燈第1號\n")
    expect say("b", ["open 1", "unlight 1 斗燈", "yes"])
      .contains("household 1.\n燈金 合計0元 本次應退3600元\n")
    expect answer_to("roll 斗燈").starts_with("! no_such_lamp")
  })
}

// ## A lamp that's respelled

test "a lamp's name is matched whatever its case or width, and shown as the temple wrote it" {
  with_server(() => {
    restart(customs: customs_file.replace("斗燈", "LED燈"))
    _ = enter("a", mr_chen)
    expect say("a", ["light 1 LED燈", "light 1 ｌｅｄ燈", "yes"])
      .contains("\n     點燈 LED燈第1號\n")

    restart(customs: customs_file.replace("斗燈", "Ｌｅｄ燈"))
    expect answer_to("roll LED燈").starts_with("民國116年 Ｌｅｄ燈 已點1盞 尚餘1位")
  })
}

test "respelling Táu燈 frees no place and charges nobody, and customs can't list both spellings" {
  with_server(() => {
    _ = register(mrs_wang, ["light 1 光明燈"])
    restart(customs: customs_with(["Táu燈"]))
    expect lamp_lines(reply_after("c", ["open 1", "light 1 TÁU燈", "yes"]))
      == ["燈金 合計4200元 本次應收3600元", "信眾 王阿好", "點燈 光明燈第1號 Táu燈第1號"]

    restart(customs: customs_with(["TÁU燈"]))
    expect answer_to("roll táu燈").starts_with("民國116年 TÁU燈 已點1盞 尚餘0位 燈金3600元\n")
    expect lamp_lines(reply_after("d", ["open 1", "light 1 TÁU燈"]))
      == ["1. 王阿好", "點燈 光明燈第1號 Táu燈第1號", "燈金 合計4200元 本次應收0元"]

    send_sigterm()
    scenarios.write_file("temple/customs.json", customs_with(["Táu燈", "TÁU燈"]))
    ended = scenarios.run_command(listen.join(" "))
    expect ended.exit_code == 2 and ended.stderr.contains("a lamp's name twice")
  })
}

test "a dotted İ makes another lamp than i, and a dotless ı doesn't" {
  with_server(() => {
    restart(customs: customs_with(["İz燈", "iz燈"]))
    for (typed, listed) in [("IZ燈", "iz燈"), ("ız燈", "iz燈"), ("İZ燈", "İz燈")] {
      expect answer_to("roll {typed}").starts_with("民國116年 {listed} ")
    }
  })
}
