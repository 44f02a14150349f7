// Text that may have paths in it. A browser won't break a line at a slash unless it's told that it
// may, and would break a long path in the middle of a word.

pub view Paths(text: Str) {
  if text.has('/') {
    for at, word in words_of(text) key at {
      if at > 0 { " " }
      if word.has('/') { <Path path={word}/> } else { {word} }
    }
  } else {
    {text}
  }
}

// An arrow goes with the word after it, or it would get a line to itself between two long paths.
fn words_of(text: Str) -> List<Text> {
  var words = List<Text>()
  for word in text.split(' ') {
    if words.last() == "→" { words[words.size - 1].add(" {word}") } else { words.push(word) }
  }

  words
}

view Path(path: Str) {
  <span class="path">
    for at, part in path.split('/').list() key at {
      if at > 0 { "/" }

      // What follows a folder's last slash is at most a comma or a period, which stays with it.
      if at > 0 and part is not "" | "," | "." { <wbr/> }
      {part}
    }
  </span>
}
