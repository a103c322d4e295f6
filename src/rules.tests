import keys { KeyChecks }
import server/scenarios
import ./main { with_server }
import ./scenes { admin, new_area, new_kind, test_keys }

with scenarios
with Keys, KeyChecks = test_keys()

test "a pair is one rule, in either order" {
  with_server(() => {
    for name in ["a", "b"] { _ = (new_area(name), new_kind(name, needs_air_test: false)) }
    for pair in ["adjacent-areas/2/1", "adjacent-areas/1/2", "incompatible-kinds/2/1"] {
      expect admin().put("/rules/{pair}", "").status() == 204
    }

    expect admin().put("/rules/incompatible-kinds/2/2", "").status() == 204
    expect admin().put("/rules/adjacent-areas/2/2", "").status() == 400
    expect admin().get("/rules").body
      == `{"adjacent_areas":[[1,2]],"incompatible_kinds":[[1,2],[2,2]]}`

    for rule in ["/rules/adjacent-areas", "/rules/incompatible-kinds"] {
      expect admin().put("{rule}/1/9", "").status() == 404
      expect admin().delete("{rule}/2/1").status() == 204
      expect admin().delete("{rule}/2/1").status() == 404
    }

    expect admin().get("/rules").body == `{"adjacent_areas":[],"incompatible_kinds":[[2,2]]}`
  })
}
