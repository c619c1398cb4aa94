// An order of elements that's being built. Whatever a walk tries, it can't list an element twice.
import ./mesh { ElementIndex, max_count }

pub type Route { pub readonly order: List<ElementIndex> = [], pub readonly is_visited: List<Bool> }
  claim every element in @order { Int(element) < @is_visited.size }
  claim every i, is_visited in @is_visited { times_listed(@order, i) == Int(is_visited) }
  claim @order.size == @is_visited.count(is_visited => is_visited)

spec fn times_listed(order: [ElementIndex], position: Int) -> Int {
  order.count(element => Int(element) == position)
}

// The order has each of the mesh's elements exactly once, and nothing else.
pub spec fn has_each_once(order: [ElementIndex], element_count: Int) -> Bool {
  order.size == element_count
    and (every element in order { Int(element) < element_count })
    and (every i in 0..element_count { times_listed(order, i) == 1 })
}

pub proof fn listed_at_one_step(order: [ElementIndex], element_count: Int, position: Int) {
  require has_each_once(order, element_count), 0 <= position < element_count
  claim order.find_where(element => Int(element) == position) is some(step)
    and every other, element in order { (Int(element) == position) == (other == step) }
}

pub proof fn lists_each_once(order: [ElementIndex], element_count: Int) {
  require has_each_once(order, element_count)
  claim order.all_distinct(element => element)
  claim every element: ElementIndex { order.has(element) == (Int(element) < element_count) }

  prove every step, element in order {
    every other in 0..step { order[other] != element }
  } by {
    listed_at_one_step(order, element_count, Int(element))
  }
}

// The elements in the order of their lines in the mesh's file.
pub fn file_order(element_count: Size) -> List<ElementIndex> {
  require element_count <= max_count
  claim every step, element in result { Int(element) == step }
  claim has_each_once(result, element_count)
  claim never panics
  claim terminates

  List.filled_by(element_count, i => ElementIndex(i))
}

pub fn Route.new(element_count: Size) -> Route {
  Route { is_visited: List.filled(element_count, false) }
}

// Adds the element unless it's there already, and returns whether it did.
pub fn Route.visit(edit self, element: ElementIndex) -> Bool {
  if @is_visited[Int(element)] { return false }
  @is_visited[Int(element)] = true
  @order.push(element)
  true
}

pub fn Route.finish(take self, element_count: Size) -> List<ElementIndex> {
  proved require @is_visited.size == element_count and not @is_visited.has(false)
  claim has_each_once(result, element_count)
  claim never panics

  if @is_visited.size != element_count or @is_visited.has(false) {
    panic("the walk missed an element")
  }

  take @order
}
