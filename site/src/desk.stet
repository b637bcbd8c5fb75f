// The page's state, which is the one record that's open.
import storage
import ./rules/record { Record }
import ./rules/report { Report }

live saved = storage.slot("record", Record {}, area: :unsent)

pub live record = @saved.value
pub live report = Report(@record)

pub fn replace(take next: Record) { @saved.set(next) }
