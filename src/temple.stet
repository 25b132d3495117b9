// All that the temple states, which is read from its folder once, at startup.
import io
import settings
import time { Date }
import server/config
import ./almanac { Almanac, BadTable }
import ./customs { Customs }

pub data Temple { almanac: Almanac, customs: Customs }

// A flaw in either file stops the server, with exit code 2.
pub fn load(folder: Path) -> Temple {
  months = io.read_text("{folder}/months.txt") catch e { fail config.exit_error(2, "{e}") }
  table_of_months = almanac.parse(months) catch BadTable { line_number, flaw } {
    fail config.exit_error(2, "months.txt, line {line_number}: {flaw.explanation}")
  }

  Temple { almanac: table_of_months, customs: settings.json_file<Customs>("{folder}/customs.json") }
}

// The date in Tainan, whatever this machine's time zone is.
pub fn date_at(now: Moment) -> Date { time.date(now + 8h) }
