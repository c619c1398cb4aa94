// Answers `part`.
import server/listener { Connection }
import ./catalog { Catalog }
import ./choice { Choice }
import ./mesh { ElementIndex }
import ./parts { Part }
import ./planner
import ./replies { Refusal }
import ./session { Session }

pub fn change_part(
  edit connection: Connection,
  edit session: Session,
  catalog: Catalog,
  choice: Choice,
) {
  session.stream = none  // Free the old plan before waiting for a turn.
  connection.flush()
  part = choose_part(catalog, choice)
  connection.send(replies.part_line(part))
  session.part = part
}

fn choose_part(catalog: Catalog, choice: Choice) -> Frozen<Part> {
  claim if succeeds { result.is_narrowed(catalog.whole.value, choice) }

  claim if fails refusal { is_fair_refusal(catalog, choice, refusal) }

  // Checking nothing would look like a pass, so a slip in a request can't go unnoticed.
  claim if succeeds {
    choice.is_all() or any i in 0..catalog.mesh().elements.size { result.chosen.has(i) }
  }

  claim if succeeds and choice.groups is some(list) {
    every range in list.items { catalog.has_group_in(range) }
  }

  // No element is left out because a bound just misses the mesh's end.
  claim if succeeds {
    every i in 0..catalog.mesh().elements.size {
      if choice.moved_out(catalog.extent())
          .takes(catalog.mesh(), catalog.extent(), ElementIndex(i)) {
        result.chosen.has(i)
      }
    }
  }

  if choice.is_all() { return catalog.whole }
  if choice.groups?.items.first_where(range => not catalog.has_group_in(range)) is some(range) {
    fail Refusal.no_group(range.written)
  }

  deadline = planner.new_deadline()
  selection = planner.part_for(catalog.whole, choice, deadline) else fail Refusal.busy
  :chosen(part) = selection else fail Refusal.near_end
  if part.is_empty() { fail Refusal.empty_part }
  part
}

pub spec fn is_fair_refusal(catalog: Catalog, choice: Choice, refusal: Refusal) -> Bool {
  match refusal {
    :no_group(item) =>
      choice.groups?.items.first_where(range => not catalog.has_group_in(range))?.written == item
    :near_end => choice.loses_an_element(catalog.mesh(), catalog.extent())
    :empty_part => not choice.is_all()
      and not choice.loses_an_element(catalog.mesh(), catalog.extent())
      and every i in 0..catalog.mesh().elements.size {
        not choice.takes(catalog.mesh(), catalog.extent(), ElementIndex(i))
      }
    :busy => not choice.is_all()
    :bad_request
      | :limit_too_small(_)
      | :no_stream
      | :wrong_count(_)
      | :wrong_stream
      | :past_end(_) => false
  }
}
