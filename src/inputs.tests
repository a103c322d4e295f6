import json
import keys { KeyChecks }
import sim
import tasks
import server/scenarios { BodyType, Reply, TestClient }
import ./by_hand { send }
import ./main { with_server }
import ./scenes {
  Staff, admin, ask, ask_to_suspend, ask_to_void, at, bo_id, deck, is_bad_field, is_conflict,
  lifting, new_account, new_area, new_isolation, offer_to, painting, set_up_day_shift,
  set_up_platform, test_keys, usable_minutes, wellbay,
}

with scenarios
with Keys, KeyChecks = test_keys()

// Each list has ways to type what a reader takes for one character.
const letters: List<List<Text>> = [
  ["v", "V", "\u{ff36}"],
  ["\u{e5}", "\u{c5}", "a\u{30a}", "\u{212b}"],
  ["a", "A"],
  ["1", "\u{ff11}"],
  ["2", "\u{ff12}"],
  ["-", "\u{2010}", "\u{2011}", "\u{2013}", "\u{2014}", "\u{2212}", "\u{ff0d}"],
]

const spaces: List<Text> = [" ", "  ", "\u{a0}", "\u{202f}", " \u{200b} "]
const unseen: List<Text> = ["", "\u{200b}", "\u{feff}", "\u{ad}", "\u{200e}", "\u{fe0f}"]

// A new name can't have these.
const controls: List<Text> = [
  "\t",
  "\n",
  "\u{0}",
  "\u{7}",
  "\u{1b}",
  "\u{85}",
  "\u{2028}",
  "\u{202e}",
  "\u{2066}",
]

// Types a name of two words in some way. Each number is a place in `letters`.
fn random_spelling(a: Int, b: Int, c: Int) -> Text {
  margin = unseen + spaces
  [margin, letters[a], unseen, letters[b], spaces, letters[c], margin]
    .map(choices => sim.one_of(choices))
    .join("")
}

const dash = 5  // Its place in `letters`.

type Named = area | kind | equipment

fn add(tess: TestClient, what: Named, name: Str) -> Reply {
  body = json.object().put(if what is :equipment { "equipment" } else { "name" }, name)
  match what {
    :area => admin().post("/areas", body.finish())
    :kind => admin().post("/work-kinds", body.put("needs_air_test", false).finish())
    :equipment => tess.post("/isolations", body.finish())
  }
}

// ## Twin names

test "a name is taken just when it reads the same as another" (_seed: sim.Seed) {
  with_server(() => {
    tess = new_account("tess", "technician")
    var taken = Set<(Named, List<Int>)>()
    for _ in 0..10 {
      what = sim.one_of(Named.all)
      (a, b, c) = (Sim.below(letters.size), Sim.below(letters.size), Sim.below(letters.size))
      for _ in 0..2 {
        reply = add(tess, what, random_spelling(a, b, c))
        counted = [a, b, c].filter(letter => what is not :equipment or letter != dash)
        is_new = taken.add((what, counted))
        expect if is_new { reply.status() == 201 } else { is_conflict(reply, "name_taken") }
      }
    }
  })
}

test "spaces and dashes tell areas and kinds apart, but not equipment" (_seed: sim.Seed) {
  with_server(() => {
    tess = new_account("tess", "technician")
    for what in Named.all {
      for tag in ["V101", "V1010", "PSV7A"] {
        expect add(tess, what, tag).status() == 201
        cut = 1 + Sim.below(tag.size - 1)
        twin = add(tess, what, "{tag[..cut]}{sim.one_of(spaces + letters[dash])}{tag[cut..]}")
        expect if what is :equipment {
          is_conflict(twin, "name_taken")
        } else {
          twin.status() == 201
        }
      }
    }
  })
}

test "a tag that's pasted from a document doesn't give a held valve a second isolation" {
  with_server(() => {
    Staff { ann, tess, .. } = set_up_platform()
    _ = ask(ann, painting, wellbay, "09:00", "12:00", [new_isolation(tess, "Valve V-101")])
    pasted = each("Valve V\u{2011}101", "Valve\u{a0}V-101", "Valve  V-101", "Valve V-101\u{200b}")
    body = json.object().put("equipment", pasted).finish()
    expect is_conflict(tess.post("/isolations", body), "name_taken")
  })
}

test "a tag is the same equipment with or without its spaces and dashes" {
  with_server(() => {
    tess = new_account("tess", "technician")
    first = new_isolation(tess, "V-101")
    for twin in [`{"equipment":"V 101"}`, `{"equipment":"v101"}`] {
      expect is_conflict(tess.post("/isolations", twin), "name_taken")
    }

    expect tess.post("/isolations", `{"equipment":"V-1010"}`).text_at("equipment") == "V-1010"
    _ = tess.post("/isolations/{first}/release", "")
    expect tess.post("/isolations", `{"equipment":"V101"}`).status() == 201
    expect new_area("Bay 1") != new_area("Bay1")

    statuses = tasks.map([`{"equipment":"V-1-11"}`, `{"equipment":"V-11-1"}`], body => {
      tess.post("/isolations", body).status()
    })

    expect statuses.sorted() == [201, 409]
  })
}

test "twins that are already stored stay usable" {
  with_server(() => {
    Staff { ann, tess, .. } = set_up_platform()
    send("""
      insert into isolation (equipment, equipment_key) values ('V-101', 'v-101'), ('V101', 'v101')
      """)

    for id in [1, 2] { _ = tess.post("/isolations/{id}/secure", "") }
    expect ask(ann, painting, wellbay, "09:00", "10:00", [1, 2]).int_at("usable_minutes") == 60
    _ = ann.post("/permits/1/close", "")
    for id in [1, 2] {
      expect is_conflict(tess.post("/isolations", `{"equipment":"V 101"}`), "name_taken")
      expect tess.post("/isolations/{id}/release", "").status() == 200
    }
  })
}

test "a name that was stored with a control character is still taken, and still usable" {
  with_server(() => {
    Staff { ann, tess, .. } = set_up_platform()
    name = each("V-7\nV-8", "V-7\tV-8", "V-7 \u{7}V-8", "V-7 \u{202e}V-8")
    send("insert into area (name, name_key) values ({name}, {name})")
    send("insert into work_kind (name, name_key, needs_air_test) values ({name}, {name}, false)")
    send("insert into isolation (equipment, equipment_key) values ({name}, {name})")
    for what in Named.all { expect is_conflict(add(tess, what, "V-7 V-8"), "name_taken") }

    expect tess.get("/isolations").text_at("items.0.equipment") == name
    expect tess.post("/isolations/1/secure", "").status() == 200
    permit = ask(ann, kind: 4, area: 4, "09:00", "10:00", [1])
    expect permit.text_at("kind.name") == name and permit.text_at("area.name") == name
    expect permit.int_at("usable_minutes") == 60
    _ = ann.post("/permits/1/close", "")
    expect tess.post("/isolations/1/release", "").status() == 200
  })
}

test "when two spellings of a name are added at once, only one is accepted" {
  with_server(() => {
    (tess, what) = (new_account("tess", "technician"), each(Named.all))
    statuses = tasks.map(["V-1", "V\u{2011}1"], name => add(tess, what, name).status())
    expect statuses.sorted() == [201, 409]
  })
}

// ## Texts that are refused

test "a name has to have something that can be seen" {
  with_server(() => {
    tess = new_account("tess", "technician")
    for what in Named.all {
      for name in unseen + spaces + controls { expect add(tess, what, name).status() == 400 }
    }
  })
}

test "a name can't have a control character, or turn its text around" {
  with_server(() => {
    tess = new_account("tess", "technician")
    for name in ["V-7\nV-8", "V\t7", "V-7\u{1b}", "V-7\u{0}", "V-\u{202e}109"] {
      expect is_bad_field(add(tess, :equipment, name), "equipment")
      for what in [Named.area, :kind] { expect is_bad_field(add(tess, what, name), "name") }
      account = json.object().put("name", name).put("role", "crew").finish()
      expect is_bad_field(admin().post("/accounts", account), "name")
    }
  })
}

test "a note that's refused is told why, and one of two lines is accepted" {
  with_server(() => {
    tess = set_up_day_shift().tess
    for (note, rule) in [("Gas\u{0}", "NUL"), ("  ", "something visible")] {
      refused = ask_to_suspend(tess, 1, note)
      expect is_bad_field(refused, "note") and refused.text_at("error").contains(rule)
    }

    note = "Gas alarm\nMuster on deck"
    expect ask_to_suspend(tess, 1, note).text_at("suspension.note") == note
  })
}

// These show nothing, though Unicode calls them neither spaces nor ignorable.
const other_blanks: List<Text> = ["\u{2800}", "\u{fff9}", "\u{13430}"]

// Sends the text to each route that takes one. Each reply comes after the field's name.
fn send_everywhere(staff: Staff, text: Str) -> List<(Text, Reply)> {
  air_test = staff.tess.post("/areas/{deck}/air-tests", `{"passed":false}`).int_at("id")
  account = json.object().put("name", text).put("role", "crew").finish()
  [
    ("name", add(staff.tess, :area, text)),
    ("name", add(staff.tess, :kind, text)),
    ("name", admin().post("/accounts", account)),
    ("equipment", add(staff.tess, :equipment, text)),
    ("description", ask(staff.ann, lifting, wellbay, "10:00", "12:00", description: text)),
    ("note", ask_to_suspend(staff.ann, 1, text)),
    ("note", offer_to(bo_id, staff.ann, 1, text)),
    ("note", ask_to_void(staff.tess, air_test, text)),
  ]
}

fn is_barred_from_names(c: Char) -> Bool {
  Int(c) is 0..=0x1f | 0x7f..=0x9f | 0x2028..=0x202e | 0x2066..=0x2069
}

// Returns some words from the message of each rule that the text breaks.
fn broken_rules(field: Str, text: Str, is_seen: Bool) -> List<Text> {
  is_name = field is "name" | "equipment"
  limit = if is_name { 100 } else { 1_000 }
  var broken = List<Text>()
  if text.char_count() > limit { broken.push("at most {limit} characters") }
  if not is_seen { broken.push("something visible") }
  if is_name and text.chars.any(is_barred_from_names) { broken.push("control character") }
  if not is_name and text.contains("\u{0}") { broken.push("NUL") }
  broken
}

fn check_everywhere(staff: Staff, text: Str, is_seen: Bool) {
  for (field, reply) in send_everywhere(staff, text) {
    broken = broken_rules(field, text, is_seen)
    if broken.is_empty() {
      expect reply.status() == if field == "note" { 200 } else { 201 }
    } else {
      expect is_bad_field(reply, field)
      expect broken.any(rule => reply.text_at("error").contains(rule))
    }
  }
}

fn random_blank() -> Text {
  blanks = spaces + unseen + other_blanks + controls
  List.filled_by(Sim.below(4), _ => sim.one_of(blanks)).join("")
}

test "a text is refused just when it breaks a rule, and is told which" (_seed: sim.Seed) {
  with_server(() => {
    staff = set_up_day_shift()
    for spellings in letters {
      (before, after) = (random_blank(), random_blank())
      check_everywhere(staff, before + after, is_seen: false)
      check_everywhere(staff, before + sim.one_of(spellings) + after, is_seen: true)
    }

    for length in [100, 101, 1_000, 1_001] {
      check_everywhere(staff, "\u{e9}".repeat(length), is_seen: true)
    }
  })
}

test "no other character is refused in a name or a description" {
  for number in 0..=0x10ffff {
    c = Char.of(u32(number)) else continue
    expect (Name.of("V{c}") is none) == is_barred_from_names(c)
    expect (Description.of("V{c}") is none) == (number == 0)
  }
}

// ## Writes that take no body

test "a time that's sent with a securing, a closing or a release is refused" {
  with_server(() => {
    Staff { ann, tess, .. } = set_up_day_shift()
    _ = ask(ann, lifting, deck, "09:00", "17:00", [new_isolation(tess, "V-101")])
    securing = json.object().put("secured_at", at("11:00")).finish()
    expect is_bad_field(tess.post("/isolations/1/secure", securing), "secured_at")
    expect ann.post("/isolations/1/secure", securing).status() == 403 and usable_minutes(2) == 0
    expect tess.post("/isolations/1/secure", `{}`).status() == 200 and usable_minutes(2) == 480

    closing = json.object().put("closed_at", at("12:00")).finish()
    expect is_bad_field(ann.post("/permits/2/close", closing), "closed_at")
    for body in ["[]", "junk"] { expect ann.post("/permits/2/close", body).status() == 400 }
    expect ann.get("/permits/2").text_at("status") == "open"
    expect ann.get("/isolations/1").text_at("release") == "held"

    // This would otherwise get 409.
    release = json.object().put("released_at", at("12:00")).finish()
    expect is_bad_field(tess.post("/isolations/1/release", release), "released_at")
    expect ann.post("/permits/2/close", "").status() == 200
  })
}

test "a write that takes no body accepts none or an empty object, and nothing else" {
  with_server(() => {
    Staff { ann, bo, tess } = set_up_day_shift()
    _ = new_isolation(tess, "V-101")
    _ = ask(ann, lifting, deck, "09:00", "17:00")
    _ = ask_to_suspend(ann, 2)
    for permit in [1, 2] { _ = offer_to(bo_id, ann, permit) }

    (empty, body_type) = (each("", `{}`, " \{ }\n"), each(BodyType.json, :form, :text))
    for (client, method, path) in [
      (tess, "POST", "/isolations/1/secure"),
      (tess, "POST", "/isolations/1/release"),
      (admin(), "POST", "/permits/2/resume"),
      (bo, "POST", "/permits/2/accept"),
      (ann, "DELETE", "/permits/1/offer"),
      (ann, "POST", "/permits/1/close"),
      (admin(), "PUT", "/rules/adjacent-areas/1/3"),
      (admin(), "DELETE", "/rules/adjacent-areas/1/3"),
      (admin(), "PUT", "/rules/incompatible-kinds/2/3"),
      (admin(), "DELETE", "/rules/incompatible-kinds/2/3"),
      (admin(), "POST", "/accounts/{bo_id}/token"),
    ] {
      before = seen_by(bo)
      expect is_bad_field(client.call(method, path, `{"x": 1}`, body_type), "x")
      for body in ["[]", "null", "junk", "x=1", " ", `{}{"x":1}`] {
        expect client.call(method, path, body, body_type).status() == 400
      }

      expect seen_by(bo) == before
      expect client.call(method, path, empty, body_type).status() < 300 and seen_by(bo) != before
    }
  })
}

fn seen_by(client: TestClient) -> List<Text> {
  ["/permits", "/isolations", "/rules"].map(path => client.get(path).body)
}

test "a body is checked after its caller, but before any other row is looked for" {
  with_server(() => {
    Staff { ann, bo, tess } = set_up_day_shift()
    expect is_bad_field(tess.post("/isolations/99/secure", `{"x": 1}`), "x")
    expect ann.post("/permits/99/close", `{"x": 1}`).status() == 404
    expect bo.post("/permits/1/close", `{"x": 1}`).status() == 403
  })
}

test "a field that's sent twice is refused" {
  with_server(() => {
    twice = `{"equipment": "A", "equipment": "B"}`
    expect is_bad_field(new_account("tess", "technician").post("/isolations", twice), "equipment")
  })
}

// This finds each route by itself, including any that are added later.
test "every write refuses a field that it doesn't know, unless it refuses the caller" {
  with_server(() => {
    Staff { ann, bo, tess } = set_up_day_shift()
    for (method, pattern) in scenarios.served_routes() {
      if method == "GET" { continue }
      path = scenarios.fill_in_path(pattern, ["1"])[0]
      for body in [`{"x": 1}`, `{"x": null}`] {
        replies = [ann, bo, tess, admin()].map(client => client.call(method, path, body))
        admitted = replies.filter(reply => reply.status() != 403)
        expect not admitted.is_empty() and admitted.all(reply => is_bad_field(reply, "x"))
      }
    }
  })
}
