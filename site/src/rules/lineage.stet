// Follows lines of descent, and finds where two animals' lines meet. It knows nothing of cattle,
// so the same code serves for the links that are certain and for all that are possible.
import ./animal { AnimalId }

// Each animal's parents.
pub type Links = Map<AnimalId, List<AnimalId>>

// How many generations back each ancestor is, by the shortest line. The animal itself is at 0.
pub type Ancestors = Map<AnimalId, Int>

// An ancestor that two animals share, and how many generations back it is for each.
pub data Tie { ancestor: AnimalId, from_one: Int, from_other: Int }

pub fn Tie.steps(self) -> Int { @from_one + @from_other }

pub fn is_parent(links: Links, child: AnimalId, parent: AnimalId) -> Bool {
  links.get(child) is some(parents) and parents.has(parent)
}

pub spec fn is_part_of(fewer: Links, more: Links) -> Bool {
  every child, parents in fewer {
    every parent in parents { is_parent(more, child, parent) }
  }
}

// Says that `ancestor` can be reached from `id` by exactly this many links.
pub spec fn descends(links: Links, id: AnimalId, ancestor: AnimalId, generations: Int) -> Bool {
  decreases generations

  if generations <= 0 { return generations == 0 and id == ancestor }
  any child, _ in links {
    is_parent(links, child, ancestor) and descends(links, id, child, generations - 1)
  }
}

// Says that `found` has no false ancestor, and has the parents of everyone in it.
pub spec fn are_ancestors(found: Ancestors, links: Links, id: AnimalId) -> Bool {
  found.get(id) == 0
    and (every ancestor, back in found { descends(links, id, ancestor, back) })
    and (every child, back in found { has_parents(found, links, child, back) })
}

pub spec fn has_parents(found: Ancestors, links: Links, child: AnimalId, back: Int) -> Bool {
  every parent: AnimalId {
    if is_parent(links, child, parent) {
      found.get(parent) is some(further) and further <= back + 1
    }
  }
}

pub fn ancestors_of(links: Links, id: AnimalId) -> Ancestors {
  claim are_ancestors(result, links, id)

  var found = Ancestors(), generation = 0
  found[id] = 0
  loop {
    invariant generation >= 0 and found.get(id) == 0
    invariant every ancestor, back in found {
      back <= generation and descends(links, id, ancestor, back)
    }

    invariant every child, back in found {
      back == generation or has_parents(found, links, child, back)
    }

    parents = parents_of_generation(links, found, generation)
    if parents.is_empty() { return found }
    generation += 1
    add_generation(edit found, parents, generation)
  }
}

fn parents_of_generation(links: Links, found: Ancestors, generation: Int) -> Set<AnimalId> {
  claim every parent: AnimalId {
    result.has(parent)
      == (any child, back in found { back == generation and is_parent(links, child, parent) })
  }

  children = found.keys().filter(child => found.get(child) == generation and links.has(child))
  Set.of(children.flat_map(child => links[child]))
}

fn add_generation(edit found: Ancestors, parents: Set<AnimalId>, generation: Int) {
  claim every id: AnimalId {
    if parents.has(id) and not (old found).has(id) {
      found.get(id) == generation
    } else {
      found.get(id) == (old found).get(id)
    }
  }

  for parent in parents {
    if not found.has(parent) { found[parent] = generation }
  }
}

// No ancestor is missed, however far back.
pub proof fn finds_every_ancestor(
  found: Ancestors,
  links: Links,
  id: AnimalId,
  ancestor: AnimalId,
  generations: Int,
) {
  require are_ancestors(found, links, id) and descends(links, id, ancestor, generations)
  decreases generations
  claim found.get(ancestor) is some(back) and back <= generations

  if generations > 0 {
    prove every child, _ in links {
      if descends(links, id, child, generations - 1) {
        found.get(child) is some(back) and back <= generations - 1
      }
    } by {
      finds_every_ancestor(found, links, id, child, generations - 1)
    }
  }
}

// A line that's there among fewer links is there among more.
pub proof fn keeps_lines(
  fewer: Links,
  more: Links,
  id: AnimalId,
  ancestor: AnimalId,
  generations: Int,
) {
  require is_part_of(fewer, more) and descends(fewer, id, ancestor, generations)
  decreases generations
  claim descends(more, id, ancestor, generations)

  if generations > 0 {
    prove every child, _ in fewer {
      if descends(fewer, id, child, generations - 1) { descends(more, id, child, generations - 1) }
    } by {
      keeps_lines(fewer, more, id, child, generations - 1)
    }
  }
}

pub fn closest_tie(one: Ancestors, other: Ancestors) -> Tie? {
  claim if result is some(tie) {
    one.get(tie.ancestor) == tie.from_one and other.get(tie.ancestor) == tie.from_other
  }

  claim every ancestor, from_one in one {
    if other.get(ancestor) is some(from_other) {
      result is some(tie) and tie.from_one + tie.from_other <= from_one + from_other
    }
  }

  var closest: Tie? = none
  for ancestor, from_one in one {
    tie = Tie { ancestor, from_one, from_other: other.get(ancestor) else continue }
    if closest is some(best) and best.steps() <= tie.steps() { continue }
    closest = tie
  }

  closest
}

// Returns a shortest line from the animal up to one of its ancestors, with both ends included.
pub fn line_to(links: Links, found: Ancestors, ancestor: AnimalId) -> List<AnimalId> {
  var line: List<AnimalId> = [ancestor]
  for back in reverse 0..found[ancestor] {
    child = found.keys().first_where(id => found[id] == back and is_parent(links, id, line[0]))
      else panic("each ancestor was found as someone's parent")
    line.insert(0, child)
  }

  line
}
