import placement { Problem }
import ./helpers { at }

test "each problem says what's wrong, and with what" {
  cases: List<(Problem, Text)> = [
    (:duplicate_level("rack"), "two levels are called rack"),
    (:unknown_level("row"), "there's no level called row"),
    (:path_too_long(["r1", "a"]), `the path ["r1", "a"] has more names than the tree has levels`),
    (:unknown_location(["r9"]), `there's no location at ["r9"]`),
    (:already_has_places(["r1"]), `the location at ["r1"] already has its places`),
    (:negative_places(-2), "a location can't have -2 places"),
    (:too_many_places, "a tree can't count more than 2^56 places"),
    (:no_members("job"), "the group job needs at least one member"),
    (:duplicate_group("job"), "a group called job is already placed"),
    (:unknown_group("job"), "no group called job is placed"),
    (:unknown_place(at("r1/a", 3)), `there's no place 3 at ["r1", "a"]`),
    (:place_taken(at("r1/a", 3)), `place 3 at ["r1", "a"] is taken`),
  ]

  for (problem, wording) in cases { expect "{problem}" == wording }
}
