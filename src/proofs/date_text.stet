// Shows that a date's text has no whitespace, and reads back as the same moment.

import ../dates { Form }
import ../specs/dated { Instant, instant_of, is_delivered }
import ../specs/moments { is_date_text }

// A date or a timestamp that's been written as text is the same moment in a text column.
pub proof fn reads_back(instant: Instant, form: Form, text: [u8]) {
  require form is :date_text(_) | :timestamp_text(_), is_delivered(instant, form, text)
  claim instant_of(:text, :string(text)) == instant
}

pub proof fn has_no_whitespace(text: [u8]) {
  claim if is_date_text(text) { text.trim() == text }
}
