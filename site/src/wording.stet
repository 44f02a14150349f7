// Phrases that several parts of the page share.

pub fn modules(count: Int) -> Text { count.with_noun("module", "modules") }

pub fn references(count: Int) -> Text { count.with_noun("reference", "references") }

pub fn uses(from: Str, to: Str, count: Int) -> Text {
  target = if from == to { "itself" } else { to }
  match count {
    0 => "{from} doesn't use {target}"
    1 => "{from} uses {target} once"
    else => "{from} uses {target} {count.with_commas()} times"
  }
}

// A cell has room for about three characters. Larger counts are rounded down.
pub fn short_count(count: Int) -> Text {
  if count < 1000 {
    "{count}"
  } else if count < 1_000_000 {
    "{count / 1000}k"
  } else {
    "{count / 1_000_000}M"
  }
}

expect uses("a", "a", 1200) == "a uses itself 1,200 times"
expect [999, 1000, 999_999, 2_500_000].map(short_count) == ["999", "1k", "999k", "2M"]
