// Why no distance is over the greatest possible.

part of concord

proof fn distance_is_bounded(a: Shape, b: Shape) {
  require a.order.size == b.order.size
  claim 0 <= a.distance_to(b) <= 2 * max(a.order.size - 2, 0)

  few_groups_fit(a)
  few_groups_fit(b)
}

// A shape's distance to itself adds nothing to its total.
proof fn total_is_bounded(shapes: [Shape], which: Int, leaf_count: Int) {
  require 0 <= which < shapes.size, every shape in shapes { shape.order.size == leaf_count }

  spec own = shapes[which]
  spec greatest = 2 * max(leaf_count - 2, 0)
  claim 0 <= shapes.sum(other => own.distance_to(other)) <= greatest * (shapes.size - 1)

  prove own.distance_to(own) == 0
  prove every other in shapes { 0 <= own.distance_to(other) <= greatest } by {
    distance_is_bounded(own, other)
  }

  sum_without(shapes, which, other => own.distance_to(other))
  sum_bounds(shapes.without(which), other => own.distance_to(other), 0, greatest)
}
