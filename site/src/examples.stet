// Made-up codebases to try the page on.
import ./rules/codebase { Codebase }
import ./rules/reading

const shop_text: Str = embed "examples/shop.txt"
const engine_text: Str = embed "examples/engine.txt"
const hiring_text: Str = embed "examples/hiring.txt"
const blog_text: Str = embed "examples/blog.txt"

pub table Example | label: Str                  | text: Str {
  blog            | "A small blog"              | blog_text
  shop            | "A web shop"                | shop_text
  engine          | "A game engine"             | engine_text
  hiring          | "A hiring site, in folders" | hiring_text
}

pub fn Example.codebase(self) -> Codebase { reading.read(@text).codebase }

test "every example reads without a problem" {
  for example in Example.all { expect reading.read(example.text).problems == [] }
}
