// The two servers that the command reads from.
import json { Json, RawJson }
import settings
import web
import ./timetable { Document }

pub type Servers { timetable: Url, reports: Url }

pub data NotSet { name: Text }

pub NotSet is Shown {
  fn text(self) -> LogLine { "{@name} isn't set" }
}

pub fn Servers.from_settings() -> Servers {
  Servers {
    timetable: settings.url("TIMETABLE_URL") else fail NotSet { name: "TIMETABLE_URL" },
    reports: settings.url("REPORTS_URL") else fail NotSet { name: "REPORTS_URL" },
  }
}

// A whole country's timetable is bigger than the client allows by default.
const max_body = 256 << 20

// Nothing can be done without the timetable, so it's worth a few tries.
pub fn Servers.fetch_timetable(self) -> Document {
  retry = web.Retry { max_attempts: 3, time_limit: 3m }
  api = web.Client { site: web.site(@timetable), timeout: 1m, retry }
  api.request("/", web.Request { max_body, decompress: true }).parse_json<Document>()
}

// Each report is read by itself, so that one which is malformed doesn't lose the rest.
data Feed is Json { reports: List<RawJson> }

// It's tried once, and not for long: the next poll is the retry, and a late board is worse than
// one that says its positions are stale.
pub fn Servers.fetch_reports(self) -> List<RawJson> {
  api = web.Client { site: web.site(@reports), timeout: 10s }
  api.request("/", web.Request { max_body, decompress: true }).parse_json<Feed>().reports
}
