import keys { KeyChecks }
import server/scenarios
import ./main { with_server }
import ./scenes { admin, is_conflict, new_account, new_area, new_kind, test_keys }

with scenarios
with Keys, KeyChecks = test_keys()

test "a supervisor names each area once, however it's typed" {
  with_server(() => {
    _ = new_area("Wellbay")
    expect is_conflict(admin().post("/areas", `{"name":" WELLBAY"}`), "name_taken")
    expect admin().post("/areas", `{"name":" "}`).status() == 400

    tess = new_account("tess", "technician")
    expect tess.post("/areas", `{"name":"Helideck"}`).status() == 403
    expect tess.get("/areas").json_at("items") == `[{"id":1,"name":"Wellbay"}]`
  })
}

test "a kind of work has to say whether it needs an air test" {
  with_server(() => {
    expect admin().post("/work-kinds", `{"name":"Welding"}`).status() == 400
    _ = new_kind("Welding", needs_air_test: true)
    expect admin().get("/work-kinds").json_at("items")
      == `[{"id":1,"name":"Welding","needs_air_test":true}]`

    again = admin().post("/work-kinds", `{"name":"welding","needs_air_test":false}`)
    expect is_conflict(again, "name_taken")
  })
}
