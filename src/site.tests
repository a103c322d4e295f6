import keys
import server/scenarios
import ./main { with_server }
import ./scenes { new_account, new_area, admin, is_conflict, test_keys }

with scenarios
with Keys, keys.KeyChecks = test_keys()

test "a supervisor names each area once, however it's typed" {
  with_server(() => {
    _ = new_area("Wellbay")
    expect is_conflict(admin().post("/areas", `{"name":" WELLBAY"}`), "name_taken")
    expect admin().post("/areas", `{"name":" "}`).status() == 400

    tess = new_account("tess", "technician")
    expect tess.post("/areas", `{"name":"Helideck"}`).status() == 403
    expect tess.get("/areas").json_at("items") == `[{"id":1,"name":"Wellbay"}]`
  })
}
