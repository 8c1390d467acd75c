// An animal's ancestors, with a branch for each possible father and a leaf for each gap.
import icons { Icon }
import router
import extra/tree_view { Item }
import ../ranch
import ../rules/animal { AnimalId }

pub view FamilyTree(id: AnimalId) {
  var chosen_open: List<Text>? = none
  live open = @chosen_open else parents_of(id, "", Set()).map(item => item.id)
  live items = parents_of(id, "", Set.of(@open))

  <tree_view.Tree
    items={@items}
    label="Ancestors"
    class="ancestors"
    open={@open}
    on.open={@chosen_open = value}
    style.max-height="28rem"
  >
    view text(row) {
      <span class="words">{row.label} " " <small class="muted">{row.detail}</small></span>
    }
    view buttons(row) {
      if row.id.cut_last('/').1?.to_int() is some(number) {
        <button
          class="ghost icon small"
          aria-label="Open {row.label}"
          on.click={router.push("/herd/{number}")}
        >
          <Icon name={icons.arrow_right}/>
        </button>
      }
    }
  </tree_view.Tree>
}

// One bull can turn up on several branches, so an item's id is the whole path to it. With 90
// possible fathers to a calf there are millions of paths, so only the open branches are filled in.
fn parents_of(id: AnimalId, path: Str, open: Set<Text>) -> List<Item> {
  calf = ranch.book.animals.get(id) else return []
  found = ranch.pedigree.paternities.get(id) else return []

  var items = List<Item>()
  items.push(match calf.mother {
    some(mother) => branch(mother, "mother", path, open)
    none => Item { id: "{path}/mother", label: "Unknown", detail: "mother" }
  })

  role = if found.is_confirmed { "confirmed father" } else { "possible father" }
  for father in found.fathers { items.push(branch(father, role, path, open)) }
  if found.is_open {
    detail = if found.fathers.is_empty() { "father" } else { role }
    items.push(Item { id: "{path}/father", label: "Unknown", detail })
  }

  items
}

fn branch(parent: AnimalId, role: Str, path: Str, open: Set<Text>) -> Item {
  id = "{path}/{Int(parent)}"
  label = ranch.book.label(parent)
  if ranch.pedigree.possible[parent].is_empty() {
    return Item { id, label, detail: "{role}, of unknown parents" }
  }

  children = if open.has(id) { parents_of(parent, id, open) } else { List<Item>() }
  Item { id, label, detail: role, children, is_branch: true }
}
