// A note-taking app shipped five releases of its file format, and only the last has a number.
import vintage { Detector }
import vintage/schema { exact_int, list_of, optional, record, required }

fn note_formats() -> Detector {
  title = required("title", :text)
  tags = optional("tags", list_of(:text))
  author = required("author", record([required("name", :text), optional("email", :text)]))
  Detector([
    ("1.0", record([title, required("author", :text)])),
    ("1.1", record([title, required("author", :text), tags])),
    ("2.0", record([title, author, tags])),
    ("2.1", record([author, tags, title])),  // This release only changed the order of the keys.
    ("3.0", record([required("format", exact_int(3)), title, author, tags])),
  ])
}

const notes = [
  `{"title": "Seeds", "author": "Ada"}`,
  `{"title": "Seeds", "author": "Ada", "tags": ["garden"]}`,
  `{"format": 3, "title": "Seeds", "author": {"name": "Ada"}}`,
  `{"title": "Seeds", "author": {"name": "Ada"}, "tags": ["garden", 7]}`,
]

fn main() {
  detector = note_formats()
  Console.print("{detector.tree}\n")
  for group in detector.indistinguishable() {
    Console.print("can't be told apart: {group.join(", ")}")
  }

  for overlap in detector.overlaps() { Console.print("overlap: {overlap}") }
  for note in notes { Console.print("\n{note}\n{detector.detect_json(note)}") }
}
