// How the answers are printed.

part of vintage

InvalidVersion is Shown {
  fn text(self) -> Text {
    match self {
      :duplicate_name(name) => "two versions are named {json.quote(name)}"
      :impossible(name) => "no document can satisfy version {json.quote(name)}"
    }
  }
}

Elimination is Shown {
  fn text(self) -> Text {
    "not {@versions.join(", ")}: {@observations.map(each => "{each}").join(" and ")}"
  }
}

Detection is Shown {
  fn text(self) -> Text {
    var halves = List<Text>()
    if not @fits.is_empty() { halves.push("fits {@fits.join(", ")}") }
    if not @may_fit.is_empty() { halves.push("may fit {@may_fit.join(", ")}") }
    var text: Text = if halves.is_empty() { "fits no version" } else { halves.join("; ") }
    for elimination in @eliminations { text.add("\n  {elimination}") }
    text
  }
}

Overlap is Shown {
  fn text(self) -> Text {
    match (@only_first, @only_second) {
      (none, none) => "{@first} and {@second} have the same documents"
      (none, some(_)) => "every document of {@first} fits {@second} too"
      (some(_), none) => "every document of {@second} fits {@first} too"
      (some(_), some(_)) => "{@first} and {@second} both fit {@fits_both}"
    }
  }
}
