// Keeps the first of each text, in their order.
pub fn each_once(texts: [Text]) -> List<Text> {
  claim every text: Text { result.count_of(text) == Int(texts.has(text)) }

  var kept = List<Text>()
  for text in texts { kept.push_unique(text) }
  kept
}
