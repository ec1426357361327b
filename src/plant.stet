// What the plant is made of, as plain values. A value from outside is tested against these types
// as it's read.

import json { Json }
import sql { Row }
import time

pub const max_units = 1_000
pub const max_pipes = 50_000

const tag_bytes = ascii_set_where(c => c is 'A'..='Z' | 'a'..='z' | '0'..='9' | '-' | '_')
const capability_bytes = ascii_set_where(c => c is 'a'..='z' | '0'..='9' | '-' | '_')

// What people at the plant call a unit or a recipe, such as R-101.
pub type Tag = Text
  where 1 <= it.size <= 32 and it.bytes.all(c => tag_bytes.has(c)),
    "must be 1 to 32 letters, digits, hyphens or underscores"

// It has one spelling, so that a unit with "Heating" can't quietly miss a step that needs
// "heating".
pub type Capability = Text
  where 1 <= it.size <= 40 and it.bytes.all(c => capability_bytes.has(c)),
    "must be 1 to 40 lower-case letters, digits, hyphens or underscores"

pub type Capabilities = List<Capability> where it.size <= 32

// A volume of up to 1,000 cubic metres.
pub type Millilitres = Int where 0 <= it <= 1_000_000_000

pub data Unit {
  tag: Tag,
  capabilities: Capabilities,
  min_volume_ml: Millilitres,
  max_volume_ml: Millilitres,
  connections: List<Tag>,  // The units that it has a pipe to. Each of them lists this one too.
}

pub Unit is Json
pub Unit is Row

// A whole second, which is only ever written as 2027-03-01T06:00:00Z is.
pub data UtcTime { moment: Moment }

pub UtcTime is Shown {
  fn text(self) -> Text { time.Timestamp.of(@moment).format_fixed(0) }
}

pub UtcTime is FromText {
  misfit = "must be a real time in UTC, as in 2027-03-01T06:00:00Z"

  // The library reads other spellings too, which wouldn't be shown as they were sent.
  fn read(text: Str) -> UtcTime? {
    parsed = UtcTime { moment: try time.parse(text) }
    if parsed.text() == text { parsed } else { none }
  }
}

// Its unit is out of service from `from` up to, but not including, `until`.
pub data Outage { from: UtcTime, until: UtcTime }
pub Outage is Json

pub type Name = Text where 1 <= it.char_count() <= 100
pub type StepVolume = Millilitres where it >= 1

// Its volume is for the recipe as it's written, at a scale of 1.
pub data Step { name: Name, capabilities: Capabilities, volume_ml: StepVolume }
pub Step is Json

pub type Steps = List<Step> where 1 <= it.size <= 100

pub data Recipe { tag: Tag, name: Name, steps: Steps }
pub Recipe is Json
