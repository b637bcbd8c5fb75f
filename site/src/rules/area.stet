// The subject areas that colleges and graduation go by.
import json { Json }
import ./title { Title }

pub table Area   | label: Str       | is_academic: Bool {
  english        | "English"        | true
  math           | "Math"           | true
  science        | "Science"        | true
  social_studies | "Social studies" | true
  world_language | "World language" | true
  arts           | "Arts"           | false
  pe_and_health  | "PE and health"  | false
  elective       | "Elective"       | false
}

pub Area is Json

pub fn area_text(area: Area?) -> Text { area?.label else "Not placed" }

// The common words that point to an area, as a Title spells them out.
fn Area.words(self) -> List<Str> {
  match self {
    :english => ["english", "literature", "composition", "writing", "reading", "lang"]
    :math => [
      "math", "mathematics", "algebra", "prealgebra", "geometry", "trigonometry", "trig",
      "calculus", "calc", "precalculus", "precalc", "statistics", "stats",
    ]
    :science => [
      "science", "sci", "biology", "chemistry", "physics", "anatomy", "physiology", "astronomy",
      "geology", "ecology",
    ]
    :social_studies => [
      "history", "geography", "government", "civics", "economics", "psychology", "sociology",
      "social", "political",
    ]
    :world_language => [
      "spanish", "french", "german", "latin", "italian", "chinese", "mandarin", "japanese",
      "korean", "arabic", "russian", "portuguese", "asl",
    ]
    :arts => [
      "art", "arts", "band", "choir", "chorus", "orchestra", "music", "drama", "theater", "theatre",
      "dance", "drawing", "painting", "ceramics", "photography",
    ]
    :pe_and_health => ["pe", "health", "fitness", "athletics"]
    :elective => ["elective", "computer", "business", "accounting", "keyboarding", "culinary"]
  }
}

// Returns the area that these titles' words point to, if there's just one.
pub fn suggested_by(titles: [Title]) -> Area? {
  words = titles.flat_map(title => title.words)
  [area] = Area.all.filter(one => one.words().any(word => words.has(word))) else return none
  area
}
