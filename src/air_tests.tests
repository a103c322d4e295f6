import json
import keys { KeyChecks }
import server/scenarios
import ./main { with_server }
import ./scenes { admin, at, new_account, new_area, test_keys }

with scenarios
with Keys, KeyChecks = test_keys()

test "a technician records air tests, and the newest is listed first" {
  with_server(() => {
    (tess, path) = (new_account("tess", "technician"), "/areas/{new_area("Wellbay")}/air-tests")
    failed = tess.post(path, `{"passed":false}`)
    expect failed.status() == 201 and failed.text_at("taken_at") == at("09:00")

    earlier =
      `{"passed":true,"taken_at":"2027-03-01T09:30:00+01:00","expires_at":"2027-03-01T12:00:00Z"}`
    expect tess.post(path, earlier).text_at("taken_at") == at("08:30")
    expect admin().post(path, earlier).status() == 403
    expect tess.post("/areas/9/air-tests", earlier).status() == 404

    first = admin().get("{path}?limit=1")
    expect first.json_at("items.0.passed") == "false"
    second = admin().get("{path}?after={first.text_at("next")}")
    expect second.text_at("items.0.expires_at") == at("12:00")
  })
}

test "an air test that makes no sense is refused" {
  with_server(() => {
    (tess, path) = (new_account("tess", "technician"), "/areas/{new_area("Wellbay")}/air-tests")
    for body in [
      json.object().put("passed", true).finish(),
      json.object().put("expires_at", at("12:00")).finish(),
      json.object().put("passed", true).put("expires_at", at("09:00")).finish(),
      json.object().put("passed", false).put("expires_at", at("12:00")).finish(),
      json.object().put("passed", false).put("taken_at", at("09:01")).finish(),
    ] {
      expect tess.post(path, body).status() == 400
    }

    expect tess.get(path).int_at("items.size") == 0
  })
}
