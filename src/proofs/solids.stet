part of solids

proof fn one_cube_is_one_solid(cube: Point) { claim is_one_solid([cube]) }

proof fn a_solid_can_grow(solid: [Point], member: Point, added: Point) {
  require is_one_solid(solid), solid.has(member), share_a_face(member, added)
  claim is_one_solid(solid + [added])

  prove every group: List<Point> {
    if is_cut_off(group, solid + [added]) { is_cut_off(group, solid) }
  }
}

// This tries the definition itself: cubes that meet at an edge or a corner, or not at all, fail it.
pub proof fn a_pair_needs_a_face(a: Point, b: Point) {
  require a != b, is_one_solid([a, b])
  claim share_a_face(a, b)

  prove share_a_face(a, b) or is_cut_off([a], [a, b])
}
