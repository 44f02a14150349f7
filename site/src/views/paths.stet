// Wording that may have names in it. A browser won't break a line at a slash unless it's told that
// it may, and would break a long path in the middle of a word.
import ../rules/direction

pub view Paths(text: Str) {
  if needs_markup(text) {
    for at, word in words_of(text) key at {
      if at > 0 { " " }
      if needs_markup(word) { <Path word={word}/> } else { {word} }
    }
  } else {
    {text}
  }
}

fn needs_markup(text: Str) -> Bool { text.has('/') or direction.has_isolated_name(text) }

// An arrow goes with the word after it, or it would get a line to itself between two long paths. An
// isolated name is one word, even if it has spaces.
fn words_of(text: Str) -> List<Text> {
  var words = List<Text>()
  for word in text.split(' ') {
    if words.last() is some(last) and (last == "→" or direction.ends_inside_name(last)) {
      words[words.size - 1].add(" {word}")
    } else {
      words.push(word)
    }
  }

  words
}

// An element takes the place of an isolated name's marks, so that they aren't copied along with it.
view Path(word: Str) {
  <span class="path">
    if direction.around_name(word) is some((before, name, after)) {
      {before} <bdi><Breakable path={name}/></bdi> {after}
    } else {
      <Breakable path={word}/>
    }
  </span>
}

view Breakable(path: Str) {
  for at, part in path.split('/').list() key at {
    if at > 0 { "/" }

    // What follows a folder's last slash is at most a comma or a period, which stays with it.
    if at > 0 and part is not "" | "," | "." { <wbr/> }
    {part}
  }
}
