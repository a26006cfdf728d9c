// The example site, which many tests use.
import json
import time
import ./site { Site }

pub const site_file: [u8] = embed "../site.json"

pub fn site() -> Site { json.decode_strict<Site>(site_file) }

// Returns why the site file is refused after an edit, or "" if it isn't.
pub fn complaint_after(original: Str, edited: Str) -> Text {
  text = site_file.utf8_lossy()
  expect text.contains(original)
  _ = json.decode_strict<Site>(text.replace(original, edited)) catch e { return "{e.reason}" }
  ""
}

// Reads a time on the site's clock, such as "2027-07-01 12:30:00".
pub fn moment(local: Str) -> Moment {
  time.parse("{local.replace(" ", "T")}+04:00") else panic("that isn't a time")
}
