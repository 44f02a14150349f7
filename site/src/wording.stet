// Phrases that several parts of the page share. A name in any wording has to be `isolated`.
import ./rules/direction { isolated }
import ./rules/steps { Step, WorkList }

pub fn modules(count: Int) -> Text { count.with_noun("module", "modules") }

pub fn references(count: Int) -> Text { count.with_noun("reference", "references") }

pub fn step_count(count: Int) -> Text { count.with_noun("step", "steps") }

pub fn uses(from: Str, to: Str, count: Int) -> Text {
  (user, target) = (isolated(from), if from == to { "itself" } else { isolated(to) })
  match count {
    0 => "{user} doesn't use {target}"
    1 => "{user} uses {target} once"
    else => "{user} uses {target} {count.with_commas()} times"
  }
}

pub fn list(names: [Text]) -> Text { names.map(name => isolated(name)).join(", ") }

// Each of these uses the next.
pub fn chain(names: [Text]) -> Text { names.map(name => isolated(name)).join(" → ") }

pub fn subject(step: Step) -> Text {
  match step {
    :cut(from, to) => chain([from, to])
    :merge(absorbed, kept) => "{isolated(absorbed)} into {isolated(kept)}"
  }
}

pub fn order(step: Step) -> Text {
  if step is :cut(_, _) { "Cut {subject(step)}" } else { "Merge {subject(step)}" }
}

pub fn cost(step: Step, count: Int) -> Text {
  if step is :cut(_, _) { references(count) } else { "{count.with_commas()} between them" }
}

// What has happened to the size of the largest knot.
pub fn change(before: Size, after: Size) -> Text {
  if before == after {
    "still {after.with_commas()}"
  } else {
    "{before.with_commas()} → {after.with_commas()}"
  }
}

pub fn progress(work: WorkList) -> Text {
  first = work.outcomes.first() else return "There are no steps yet."
  last = work.outcomes[work.outcomes.size - 1]
  effort = "{step_count(work.outcomes.size)}, cutting {references(work.references_cut())}."
  match (first.before, last.after) {
    (0, 0) => "{effort} There are no knots before or after."
    (before, 0) => "{effort} The largest knot had {modules(before)}, and now there's none."
    (0, after) => "{effort} There were no knots, and now the largest has {modules(after)}."
    (before, after) if before == after => "{effort} The largest knot still has {modules(after)}."
    (before, after) =>
      "{effort} The largest knot goes from {modules(before)} to {after.with_commas()}."
  }
}

// What new counts will do to a work list that isn't empty.
pub fn carrying_over(kept: Int, lost: Int) -> Text {
  loss = "will lose {step_count(lost)}, for which a module is missing."
  if kept == 0 { return "The work list {loss}" }
  them = if kept == 1 { "it" } else { "them" }
  keeping = "The work list will keep {step_count(kept)}, and apply {them} to these counts."
  if lost == 0 { keeping } else { "{keeping} It {loss}" }
}

// What other counts will do to a work list that was tried on an example.
pub fn leaving_behind(lost: Int) -> Text {
  they_were = if lost == 1 { "it was" } else { "they were" }
  "The work list will lose {step_count(lost)}, as {they_were} tried on the example."
}

// The work list in Markdown, to paste into an issue or a note to the client.
pub fn checklist(work: WorkList) -> Text {
  lines = work.outcomes.map(outcome => {
    result = if outcome.applies {
      "{cost(outcome.step, outcome.references)}, largest knot {change(outcome.before, outcome.after)}"
    } else {
      "nothing to do at this point"
    }

    "- [ ] {order(with_names_as_code(outcome.step))} ({result})\n"
  })

  "{progress(work)}\n\n{lines.join("")}"
}

fn with_names_as_code(step: Step) -> Step {
  match step {
    :cut(from, to) => :cut(as_code(from), as_code(to))
    :merge(absorbed, kept) => :merge(as_code(absorbed), as_code(kept))
  }
}

// The fence is longer than any run of backticks in the name. One at either end would join the
// fence, so it's set off by spaces, which Markdown doesn't show.
fn as_code(name: Str) -> Text {
  var fence = "`"
  while name.contains(fence) { fence.add("`") }
  gap = if name.starts_with("`") or name.ends_with("`") { " " } else { "" }
  "{fence}{gap}{name}{gap}{fence}"
}

// A cell has room for about three characters. Larger counts are rounded down.
pub fn short_count(count: Int) -> Text {
  if count < 1000 {
    "{count}"
  } else if count < 1_000_000 {
    "{count / 1000}k"
  } else {
    "{count / 1_000_000}M"
  }
}

expect uses("a", "a", 1200) == "a uses itself 1,200 times"
expect as_code("a``b") == "```a``b```" and as_code("`a") == "`` `a ``"
expect [999, 1000, 999_999, 2_500_000].map(short_count) == ["999", "1k", "999k", "2M"]
