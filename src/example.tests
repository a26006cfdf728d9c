// The example site, which many tests use.
import json
import time
import ./site { Site }

pub const site_file: [u8] = embed "../site.json"

pub fn site() -> Site { json.decode_strict<Site>(site_file) }

// Returns why the site file is refused after an edit, or "" if it isn't.
pub fn complaint_after(original: Str, edited: Str) -> Text {
  text = site_file.utf8_lossy()
  expect text.contains(original)
  _ = json.decode_strict<Site>(text.replace(original, edited)) catch e { return "{e.reason}" }
  ""
}

// Reads a time on the site's clock, such as "2027-07-01 12:30:00".
pub fn moment(local: Str) -> Moment {
  time.parse("{local.replace(" ", "T")}+04:00") else panic("that isn't a time")
}

// Builds a crew's report. Its activity is on the day that it's sent, and is written as in
// "08:00:00 rest, 09:30:00 rebar deck".
pub fn report(
  sent_at: Moment,
  location: Str,
  task: Str,
  activity: Str,
  workers: Int = 8,
  days_in_heat: Int = 30,
) -> Text {
  var spells = List<json.Tree>()
  for spell in activity.split(',') {
    words = spell.words().list()
    if words.is_empty() { continue }
    from = moment("{time.date(sent_at + 4h)} {words[0]}")
    var fields = json.object().put("from", from).put("task", words[1])
    if words.get(2) is some(place) { fields = fields.put("location", place) }
    spells.push(json.decode<json.Tree>(fields.finish()))
  }

  json.object()
    .put("sent_at", sent_at)
    .put("location", location)
    .put("task", task)
    .put("workers", workers)
    .put("days_in_heat", days_in_heat)
    .put("activity", spells)
    .finish()
}
