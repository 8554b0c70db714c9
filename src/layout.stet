// Turns paragraphs into the lines that are printed.
import unicode/wrapping

const columns = 78
const speaker = "Crow: "

// An empty paragraph is a blank line.
fn wrapped(paragraphs: [Text], width: Int) -> List<Text> {
  var lines = List<Text>()
  for paragraph in paragraphs {
    if paragraph.is_empty() {
      lines.push("")
    } else {
      lines += wrapping.at_spaces(paragraph, F64(width), word => F64(word.char_count()))
    }
  }

  lines
}

pub fn narrated(paragraphs: [Text]) -> List<Text> { wrapped(paragraphs, columns) }

pub fn spoken(paragraphs: [Text]) -> List<Text> {
  var lines = List<Text>()
  for at, line in wrapped(paragraphs, columns - speaker.size) {
    margin = if at == 0 { speaker } else { "" }
    lines.push(margin.pad_end(speaker.size) + line)
  }

  lines
}

expect narrated(["One.", "", "Two."]) == ["One.", "", "Two."]
expect spoken(["One.", "Two."]) == ["Crow: One.", "      Two."]
expect spoken(["caw ".repeat(19)]).map(line => line.size) == [77, 9]

test "wrapping keeps every word, in order" (paragraphs: List<List<u8>>) {
  texts = paragraphs.map(sizes => sizes.map(size => "c{"a".repeat(size % 90)}w").join(" "))
  said = texts.join(" ")
  expect narrated(texts).join(" ").words().list() == said.words().list()
  expect spoken(texts).join(" ").trim_prefix("Crow:").words().list() == said.words().list()
}
