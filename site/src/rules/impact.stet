// How far a change to one module could spread, and why a link is part of a knot.
import graph
import ./network { Network }

// A `direct` module uses the changed one, and an `indirect` one only does so through others.
pub type Shade = changed | direct | indirect | safe

pub fn shades(links: Network, changed: Size) -> List<Shade> {
  require changed < links.size()
  claim result.size == links.size()
  claim every module, shade in result {
    (shade is :safe) == not links.reaches(module, changed)
      and (shade is :changed) == (module == changed)
      and (shade is :direct) == (module != changed and links.has_link(module, changed))
  }

  is_affected = links.affected_by(changed)
  proof network.reaches_itself(links, changed)
  prove every module in 0..links.size() {
    if links.has_link(module, changed) { links.reaches(module, changed) }
  } by {
    network.reaches_by_link(links, module, changed)
  }

  List.filled_by(
    links.size(),
    module => shade_of(module == changed, links.uses[module].has(changed), is_affected[module]),
  )
}

table shade_of(is_changed: Bool, is_user: Bool, is_affected: Bool) -> Shade {
  true | _    | _    => :changed
  _    | true | _    => :direct
  _    | _    | true => :indirect
  _    | _    | _    => :safe
}

// The modules on a shortest cycle through a link, beginning and ending with `from`.
pub fn shortest_loop(links: Network, from: Size, to: Size) -> List<Size>? {
  if not links.uses[from].has(to) { return none }
  walkable = graph.Graph.of_lists(links.uses.map(targets => targets.map(target => Int(target))))
  way_back = try walkable.shortest_path(to, module => module == from)
  [from].list() + way_back.map(module => Size(module))
}
