// The subject areas that colleges and graduation go by.
import json { Json }

pub table Area   | label: Str       | is_academic: Bool {
  english        | "English"        | true
  math           | "Math"           | true
  science        | "Science"        | true
  social_studies | "Social studies" | true
  world_language | "World language" | true
  arts           | "Arts"           | false
  pe_and_health  | "PE and health"  | false
  elective       | "Elective"       | false
}

pub Area is Json

pub fn area_text(area: Area?) -> Text { area?.label else "Not placed" }
