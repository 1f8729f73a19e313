import system { FakeLog, FakeStdout }

test "the demo shows the tree, the lookalikes and four notes" {
  var stdout = FakeStdout.new()
  code = with Console = edit stdout, Log = FakeLog.new() { main() }
  expect code == 0
  expect stdout.out.utf8_lossy().trim_end() == """
    probe $.author
      text: probe $.tags
        missing: validate 1.0, 1.1
        a list: validate 1.1
      a record: probe $.format
        missing: validate 2.0, 2.1
        3: validate 3.0

    can't be told apart: 2.0, 2.1
    overlap: every document of 1.0 fits 1.1 too
    overlap: 2.0 and 2.1 have the same documents

    \{"title": "Seeds", "author": "Ada"}
    fits 1.0, 1.1
      not 2.0, 2.1, 3.0: $.author is "Ada"

    \{"title": "Seeds", "author": "Ada", "tags": ["garden"]}
    fits 1.1
      not 2.0, 2.1, 3.0: $.author is "Ada"
      not 1.0: $.tags is a list

    \{"format": 3, "title": "Seeds", "author": \{"name": "Ada"}}
    fits 3.0
      not 1.0, 1.1: $.author is a record
      not 2.0, 2.1: $.format is 3

    \{"title": "Seeds", "author": \{"name": "Ada"}, "tags": ["garden", 7]}
    fits no version
      not 1.0, 1.1: $.author is a record
      not 3.0: $.format is missing
      not 2.0, 2.1: $.tags[1] is 7
    """
}
