// Runs generated steps on the real server and on a plain model of the spec, which looks at one
// minute at a time and shares no code with the service. This covers what the proofs can't: that the
// SQL hands the right rows to the proved functions.
import json
import keys { KeyChecks }
import sim
import server/scenarios { TestClient, kill, move_clock, start }
import ./main { with_server }
import ./scenes {
  Staff, admin, ann_id, ask, ask_to_accept, ask_to_extend, ask_to_resume, ask_to_suspend,
  ask_to_void, at, bo_id, history_of, lifting, offer_to, painting, set_up_platform, test_air,
  test_keys, welding,
}

with scenarios
with Keys, KeyChecks = test_keys()

// ## The model
// Its times are minutes after 09:00, and its rows are numbered from 0.

const shift_length = 5

data Permit {
  kind: Int,
  area: Int,
  valves: List<Int>,
  minutes: List<Int>,
  closed_at: Int? = none,
  crew: Int = ann_id,
  offered_to: Int? = none,
  suspended_at: Int? = none,     // The last time that anyone asked, since it was last resumed.
  lost_minutes: List<Int> = [],  // Those that ended while it was suspended.
  history: List<Text> = [],
}

data Valve { equipment: Int, secured_at: Int? = none, is_released: Bool = false }

// One that failed lasts for no time.
data AirTest { area: Int, taken_at: Int, recorded_at: Int, lasts: Int, is_voided: Bool = false }

type Rule = adjacent(Int, Int) | incompatible(Int, Int)

data Platform {
  now: Int = 0,
  permits: List<Permit> = [],
  valves: List<Valve> = [],
  air_tests: List<AirTest> = [],
  // Each state that an area's air had in a past minute, just before a test was voided.
  past_air: Set<(Int, Int, Text)> = Set(),
  // Each pair has its lower number first. These are the ones that `set_up_platform` adds.
  rules: Set<Rule> = Set.of([Rule.adjacent(1, 2), :adjacent(2, 3), :incompatible(1, 2)]),
  past_rules: List<Set<Rule>> = [],  // The rules as each minute ended.
}

fn span(from: Int, to: Int) -> List<Int> { List.filled_by(max(to - from, 0), i => from + i) }

fn is_by(event: Int?, minute: Int) -> Bool { event is some(time) and time <= minute }

fn Permit.end(self) -> Int { @minutes[@minutes.size - 1] + 1 }

fn Permit.is_approved(self, minute: Int) -> Bool {
  @minutes.has(minute) and not is_by(@closed_at, minute)
}

fn Permit.stops(self, wanted: Permit) -> Bool {
  @closed_at is none and @suspended_at is not none and @kind == wanted.kind and @area == wanted.area
}

fn Platform.permits_where(self, fits: fn(Permit) -> Bool) -> List<Int> {
  span(0, @permits.size).filter(i => fits(@permits[i]))
}

fn Platform.holders(self, valve: Int) -> List<Int> {
  @permits_where(permit => permit.closed_at is none and permit.valves.has(valve))
}

fn Platform.keeps_apart(self, a: Permit, b: Permit, minute: Int) -> Bool {
  rules = if minute < @now { @past_rules[minute] } else { @rules }
  rules.has(:incompatible(min(a.kind, b.kind), max(a.kind, b.kind)))
    and (a.area == b.area or rules.has(:adjacent(min(a.area, b.area), max(a.area, b.area))))
}

fn Platform.clash(self, a: Permit, b: Permit) -> Bool {
  @keeps_apart(a, b, @now)
    and a.minutes.any(minute => minute >= @now and a.is_approved(minute) and b.is_approved(minute))
}

fn Platform.rivals(self, i: Int) -> List<Int> {
  @permits_where(other => @clash(@permits[i], other)).filter(other => other != i)
}

// The server has to refuse any step that would make this false.
fn Platform.is_safe(self) -> Bool {
  span(0, @permits.size).all(i => @rivals(i).is_empty())
    and span(0, @valves.size)
      .all(valve => not @valves[valve].is_released or @holders(valve).is_empty())
}

fn Platform.air_state(self, area: Int, minute: Int) -> Text {
  state = @tested_state(area, minute)
  if state != "usable" { return state }
  ["air_untested", "air_test_failed", "air_test_expired"].first_where(
    reason => @past_air.has((area, minute, reason))
  ) else "usable"
}

fn Platform.tested_state(self, area: Int, minute: Int) -> Text {
  known = @air_tests.filter(air => air.lasts == 0 or air.recorded_at <= minute)
  taken = known.filter(air => air.area == area and air.taken_at <= minute and not air.is_voided)
  latest = taken.map(air => air.taken_at).max() else return "air_untested"
  newest = taken.filter(air => air.taken_at == latest)
  if newest.any(air => air.lasts == 0) { return "air_test_failed" }
  if newest.any(air => latest + air.lasts <= minute) { "air_test_expired" } else { "usable" }
}

// The air would be safe now even if there had been no test up to that minute.
fn Platform.is_retested(self, area: Int, since: Int) -> Bool {
  later = Platform { air_tests: @air_tests.filter(air => air.taken_at > since) }
  later.air_state(area, @now) == "usable"
}

fn Platform.overruns(self, permit: Permit, minute: Int) -> Bool {
  if minute > @now { return @status(permit) == "overdue" }
  permit.minutes[0] <= minute
    and not permit.minutes.has(minute)
    and not is_by(permit.closed_at, minute)
}

fn Platform.state(self, permit: Permit, minute: Int) -> Text {
  if is_by(permit.closed_at, minute) { return "closed" }
  if not permit.minutes.has(minute) { return "not_approved" }
  if permit.lost_minutes.has(minute) or is_by(permit.suspended_at, minute) { return "suspended" }
  if permit.valves.any(i => not is_by(@valves[i].secured_at, minute)) { return "not_isolated" }
  air = if permit.kind == welding { @air_state(permit.area, minute) } else { "usable" }
  if air != "usable" { return air }
  is_held_up =
    @permits.any(other => @overruns(other, minute) and @keeps_apart(permit, other, minute))
  if is_held_up { "neighbor_overdue" } else { "usable" }
}

fn Platform.status(self, permit: Permit) -> Text {
  if permit.closed_at is not none { return "closed" }
  if permit.minutes.any(minute => minute >= @now) { "open" } else { "overdue" }
}

fn Platform.waiting_for(self, permit: Permit) -> List<Int> {
  if @status(permit) != "open" { return [] }
  @permits_where(other => @status(other) == "overdue" and @keeps_apart(permit, other, @now))
}

fn Platform.standing(self, permit: Permit, shift_start: Int) -> Text {
  if @status(permit) == "overdue" { return "overdue" }
  if permit.minutes.all(minute => minute < shift_start) { return "due" }
  if permit.minutes.all(minute => minute >= shift_start) { "starting" } else { "carried_over" }
}

// Returns how a valve stands, and the earliest minute at which it can be released.
fn Platform.outlook(self, valve: Int) -> (Text, Int?) {
  if @valves[valve].is_released { return ("released", none) }
  holders = @holders(valve).map(i => @permits[i])
  if holders.is_empty() { return ("free", @now) }
  if holders.any(permit => @status(permit) == "overdue") { return ("overdue", none) }
  ("held", holders.map(permit => permit.end()).max())
}

// ## Steps

type Step =
  | request(Permit)
  | extend(permit: Int, until: Int)
  | close(permit: Int)
  | close_as_supervisor(permit: Int)
  | suspend(permit: Int)
  | resume(permit: Int)
  | offer(permit: Int, crew: Int)
  | withdraw(permit: Int)
  | accept(permit: Int, crew: Int)
  | plan(equipment: Int)
  | secure(valve: Int)
  | release(valve: Int)
  | record(AirTest)
  | void(air_test: Int)
  | add_rule(Rule)
  | remove_rule(Rule)
  | wait(minutes: Int)

fn request(kind: Int, area: Int, from: Int, to: Int, valves: [Int] = []) -> Step {
  :request(Permit { kind, area, valves, minutes: span(from, to) })
}

data Refusal { code: Text, permits: List<Int> = [] }

const no_code: Str = ""  // A 404 has none.

fn refuse_if(is_wrong: Bool, code: Str) {
  if is_wrong { fail Refusal { code } }
}

// Fails if the step makes no sense, whether or not it would be safe.
fn Platform.after(self, step: Step) -> Platform {
  var next = self
  match step {
    :request(permit) => {
      refuse_if(permit.minutes[0] < @now, "in_the_past")
      next.permits.push(permit)
    }
    :extend(i, until) => {
      added = span(max(@permits[i].end(), @now), until)
      refuse_if(@permits[i].closed_at is not none, "permit_closed")
      refuse_if(added.is_empty(), "ends_too_soon")
      next.permits[i].minutes += added
    }
    :close(i) => {
      refuse_if(@permits[i].closed_at is not none, "permit_closed")
      refuse_if(@permits[i].suspended_at is not none, "permit_suspended")
      next.permits[i].closed_at = @now
    }
    :close_as_supervisor(i) => {
      refuse_if(@permits[i].closed_at is not none, "permit_closed")
      next.permits[i].closed_at = @now
    }
    :suspend(i) => {
      refuse_if(@permits[i].closed_at is not none, "permit_closed")
      next.permits[i].suspended_at = @now
      next.permits[i].history.push("{clock(@now)} suspended")
    }
    :resume(i) => {
      permit = @permits[i]
      refuse_if(permit.closed_at is not none, "permit_closed")
      since = permit.suspended_at else fail Refusal { code: "not_suspended" }
      refuse_if(permit.kind == welding and not @is_retested(permit.area, since), "retest_needed")
      next.permits[i].suspended_at = none
      next.permits[i].history.push("{clock(@now)} resumed")
    }
    :offer(i, crew) => {
      refuse_if(@permits[i].closed_at is not none, "permit_closed")
      next.permits[i].offered_to = crew
    }
    :withdraw(i) => {
      refuse_if(@permits[i].closed_at is not none, "permit_closed")
      refuse_if(@permits[i].offered_to is none, "not_offered")
      next.permits[i].offered_to = none
    }
    :accept(i, crew) => {
      refuse_if(@permits[i].closed_at is not none, "permit_closed")
      refuse_if(@permits[i].offered_to != some(crew), "not_offered")
      next.permits[i].offered_to = none
      next.permits[i].crew = crew
      next.permits[i].history.push("{clock(@now)} handed_over")
    }
    :plan(equipment) => {
      is_taken = @valves.any(valve => valve.equipment == equipment and not valve.is_released)
      refuse_if(is_taken, "name_taken")
      next.valves.push(Valve { equipment })
    }
    :secure(i) => {
      refuse_if(@valves[i].is_released, "isolation_released")
      refuse_if(@valves[i].secured_at is not none, "already_secured")
      next.valves[i].secured_at = @now
    }
    :release(i) => {
      refuse_if(@valves[i].is_released, "isolation_released")
      next.valves[i].is_released = true
    }
    :record(air) => next.air_tests.push(air)
    :void(i) => {
      refuse_if(@air_tests[i].is_voided, "already_voided")
      next.air_tests[i].is_voided = true
      area = @air_tests[i].area
      for minute in 0..@now { next.past_air.add((area, minute, @air_state(area, minute))) }
    }
    :add_rule(rule) => next.rules.add(rule)
    :remove_rule(rule) => {
      refuse_if(not @rules.has(rule), no_code)
      next.rules.retain(other => other != rule)
    }
    :wait(minutes) => {
      next.now += minutes
      next.past_rules.grow_by(minutes, @rules)
      for edit permit in next.permits {
        if permit.suspended_at is not none { permit.lost_minutes += span(@now, @now + minutes) }
      }
    }
  }

  next
}

// Says what's wrong with a platform that `step` has made unsafe.
fn Platform.objection(self, step: Step) -> Refusal {
  match step {
    :release(valve) => Refusal { code: "isolation_held", permits: @holders(valve) }
    :request(permit) if permit.valves.any(i => @valves[i].is_released) => Refusal {
      code: "isolation_released",
    }
    :request(_) => Refusal { code: "clash", permits: @rivals(@permits.size - 1) }
    :extend(i, _) => Refusal { code: "clash", permits: @rivals(i) }
    else => Refusal { code: "clash", permits: @first_clash() }
  }
}

// The first permit to clash with earlier ones, after those.
fn Platform.first_clash(self) -> List<Int> {
  for i in 0..@permits.size {
    earlier = @rivals(i).filter(other => other < i)
    if not earlier.is_empty() { return earlier + [i] }
  }

  []
}

fn Platform.attempt(edit self, step: Step) -> Refusal? {
  next = @after(step) catch refusal { return refusal }
  if not next.is_safe() { return next.objection(step) }
  if step is :request(wanted) {
    permits = @permits_where(other => other.stops(wanted))
    if not permits.is_empty() { return Refusal { code: "work_suspended", permits } }
  }

  self = next
  none
}

fn random_rule() -> Rule {
  (a, b) = (1 + Sim.below(3), 1 + Sim.below(3))
  if a > b { :adjacent(b, a) } else { :incompatible(a, b) }
}

// Most choices are rows that are still in use, since every step on the others is refused.
fn choose_row(count: Int, is_in_use: fn(Int) -> Bool) -> Int {
  in_use = span(0, count).filter(is_in_use)
  if in_use.is_empty() or Sim.below(6) == 5 { Sim.below(count) } else { sim.one_of(in_use) }
}

fn Platform.random_permit(self) -> Int {
  choose_row(@permits.size, i => @permits[i].closed_at is none)
}

fn Platform.random_valve(self) -> Int { choose_row(@valves.size, i => not @valves[i].is_released) }

fn Platform.random_step(self) -> Step {
  if @valves.size < 2 { return :plan(@valves.size) }
  area = 1 + Sim.below(3)
  match if @permits.is_empty() { 0 } else { Sim.below(26) } {
    0..=6 => {
      from = if Sim.below(20) == 19 { @now - 1 } else { @now + Sim.below(8) }
      valves = List.filled_by(Sim.below(3), _ => @random_valve())
      kind = sim.one_of([welding, welding, painting, lifting])
      request(kind, area, from, from + 1 + Sim.below(6), valves)
    }
    7..=9 => :extend(@random_permit(), @now + Sim.below(12))
    10..=11 => :close(@random_permit())
    12 => :plan(Sim.below(3))
    13..=14 => :secure(@random_valve())
    15..=16 => :release(@random_valve())
    17..=20 => {
      taken_at = @now - sim.one_of([0, 1, 2, 7])
      :record(AirTest { area, taken_at, recorded_at: @now, lasts: 4 * Sim.below(4) })
    }
    21..=22 => :add_rule(random_rule())
    23 => :remove_rule(random_rule())
    else => :wait(1 + Sim.below(3))
  }
}

// These stop and hand over a few long jobs, among steps of the other kinds.
fn Platform.random_stoppage_step(self) -> Step {
  if @permits.size < 3 {
    return request(sim.one_of([welding, lifting]), 1, @now + Sim.below(3), @now + 4 + Sim.below(20))
  }

  i = @random_permit()
  (crew, area) = (@permits[i].crew, @permits[i].area)
  other_crew = if crew == ann_id { bo_id } else { ann_id }
  match Sim.below(35) {
    0..=3 => :suspend(i)
    4..=9 => :resume(i)
    10..=12 => :offer(i, other_crew)
    13 => :withdraw(i)
    14..=17 => :accept(i, sim.one_of([other_crew, other_crew, crew]))
    18 => sim.one_of([Step.close(i), :close_as_supervisor(i)])
    19..=22 => {
      taken_at = @now - Sim.below(3)
      :record(AirTest { area, taken_at, recorded_at: @now, lasts: 4 * Sim.below(4) })
    }
    23..=27 => :wait(1 + Sim.below(2))
    28..=30 => {
      from = @now + sim.one_of([0, 30])
      request(@permits[i].kind, sim.one_of([area, area, 2]), from, from + 10)
    }
    else => @random_step()
  }
}

// These record and void many tests, mostly in one area, under a long welding job in each of two.
fn Platform.random_voiding_step(self) -> Step {
  if @permits.size < 2 { return request(welding, 1 + @permits.size, Sim.below(3), 40) }
  match if @air_tests.is_empty() { 0 } else { Sim.below(20) } {
    0..=6 => {
      (area, taken_at) = (sim.one_of([1, 1, 1, 1, 2]), @now - sim.one_of([0, 0, 1, 4]))
      :record(AirTest {
        area,
        taken_at,
        recorded_at: @now,
        lasts: sim.one_of([40, 40, 0, 0, 1, 2]),
      })
    }
    7..=11 => :void(choose_row(@air_tests.size, i => i > 0 and not @air_tests[i].is_voided))
    12..=13 => if @permits[0].suspended_at is none { :suspend(0) } else { :resume(0) }
    14 => request(welding, 1, @now, @now + 40)
    else => :wait(1 + Sim.below(3))
  }
}

// ## The server

fn clock(minute: Int) -> Text {
  "{(9 + minute.floor_div(60)).zero_pad(2)}:{minute.floor_mod(60).zero_pad(2)}"
}

data RefusalBody is json.Json { code: Text = no_code, permit_ids: List<Int> = [] }

table status_of(code: Str) -> Int {
  "in_the_past" or "ends_too_soon" => 400
  ""                               => 404
  else                             => 409
}

fn Rule.path(self) -> Text {
  match self {
    :adjacent(a, b) => "/rules/adjacent-areas/{a}/{b}"
    :incompatible(a, b) => "/rules/incompatible-kinds/{a}/{b}"
  }
}

// The server's id for each of the model's rows.
data Ids { permits: List<Int> = [], valves: List<Int> = [] }

fn client(staff: Staff, crew: Int) -> TestClient {
  if crew == ann_id { staff.ann } else { staff.bo }
}

// Returns none if the step was accepted.
fn Platform.send(self, staff: Staff, step: Step, edit ids: Ids) -> Refusal? {
  reply = match step {
    :request(permit) => {
      (from, to) = (clock(permit.minutes[0]), clock(permit.end()))
      asked =
        ask(staff.ann, permit.kind, permit.area, from, to, permit.valves.map(i => ids.valves[i]))
      if asked.status() == 201 { ids.permits.push(asked.int_at("id")) }
      asked
    }
    :extend(i, until) =>
      ask_to_extend(client(staff, @permits[i].crew), ids.permits[i], clock(until))
    :close(i) => client(staff, @permits[i].crew).post("/permits/{ids.permits[i]}/close", "")
    :close_as_supervisor(i) => admin().post("/permits/{ids.permits[i]}/close", "")
    :suspend(i) => ask_to_suspend(client(staff, @permits[i].crew), ids.permits[i])
    :resume(i) => ask_to_resume(ids.permits[i])
    :offer(i, crew) => offer_to(crew, client(staff, @permits[i].crew), ids.permits[i])
    :withdraw(i) => client(staff, @permits[i].crew).delete("/permits/{ids.permits[i]}/offer")
    :accept(i, crew) => ask_to_accept(client(staff, crew), ids.permits[i])
    :plan(equipment) => {
      planned =
        staff.tess.post("/isolations", json.object().put("equipment", "V-{equipment}").finish())
      if planned.status() == 201 { ids.valves.push(planned.int_at("id")) }
      planned
    }
    :secure(i) => staff.tess.post("/isolations/{ids.valves[i]}/secure", "")
    :release(i) => staff.tess.post("/isolations/{ids.valves[i]}/release", "")
    :add_rule(rule) => admin().put(rule.path(), "")
    :remove_rule(rule) => admin().delete(rule.path())
    :record(air) => {
      expiry: Text? = if air.lasts > 0 { clock(air.taken_at + air.lasts) } else { none }
      test_air(staff.tess, air.area, clock(air.taken_at), expiry)
      return none
    }
    :void(i) => ask_to_void(staff.tess, i + 1)  // No test is refused, so their ids have no gaps.
    :wait(minutes) => {
      move_clock(1m * minutes)
      return none
    }
  }

  if reply.status() < 300 { return none }
  body = json.decode<RefusalBody>(reply.body)
  expect reply.status() == status_of(body.code)
  permits =
    body.permit_ids.map(id => ids.permits.find(id) else panic("it named a permit that isn't there"))
  Refusal { code: body.code, permits }
}

fn timestamp(minute: Int) -> Text { at(clock(minute)) }

// `shown` is the server's account of a permit, from one minute up to another.
fn Platform.check_permit(self, permit: Permit, shown: json.Node, from: Int, to: Int, ids: Ids) {
  expect shown.at("status").text() == @status(permit)
  expect shown.at("waiting_for").items().map(id => id.int())
    == @waiting_for(permit).map(i => ids.permits[i])

  is_open = permit.closed_at is none
  expect shown.at("crew").at("id").int() == permit.crew
  expect shown.at("offer").at("crew").at("id").opt_int()
    == if is_open { permit.offered_to } else { none }
  expect shown.at("suspension").at("at").opt_text()
    == if is_open { permit.suspended_at.map(minute => timestamp(minute)) } else { none }

  states = span(from, to).map(minute => (minute, @state(permit, minute)))
  expect shown.at("usable_minutes").int() == states.count(((_, state)) => state == "usable")

  stretches = shown.at("timeline").items().map(stretch => {
    ["starts_at", "ends_at", "state"].map(field => stretch.at(field).text()).join(" ")
  })

  expect stretches == states.chunks_by(((_, state)) => state).map(run => {
    (first, state) = run[0]
    "{timestamp(first)} {timestamp(first + run.size)} {state}"
  })
}

fn Platform.check_valves(self, valves: [Int], list: json.Node, ids: Ids) {
  expect list.items().map(shown => shown.at("id").int()) == valves.map(valve => ids.valves[valve])
  for place, valve in valves {
    shown = list.item(place)
    (release, earliest) = @outlook(valve)
    expect shown.at("release").text() == release
    expect shown.at("earliest_release_at").opt_text() == earliest.map(minute => timestamp(minute))

    holds = shown.at("held_by").items()
    expect holds.map(hold => (hold.at("permit_id").int(), hold.at("ends_at").text()))
      == @holders(valve).map(i => (ids.permits[i], timestamp(@permits[i].end())))
  }
}

// `query` asks for the shift that has `minute` in it.
fn Platform.check_handover(self, query: Str, minute: Int, ids: Ids) {
  list = json.parse(admin().get("/handover{query}").body)
  from = minute - minute % shift_length
  to = from + shift_length
  expect list.at("shift").at("starts_at").text() == timestamp(from)
  expect list.at("shift").at("ends_at").text() == timestamp(to)

  open = @permits_where(permit => permit.closed_at is none and permit.minutes[0] < to)
  expect list.at("permits").items().map(shown => shown.at("id").int())
    == open.map(i => ids.permits[i])
  for place, i in open {
    shown = list.at("permits").item(place)
    expect shown.at("standing").text() == @standing(@permits[i], from)
    @check_permit(@permits[i], shown, from, to, ids)
  }

  unreleased = span(0, @valves.size).filter(valve => not @valves[valve].is_released)
  @check_valves(unreleased, list.at("isolations"), ids)
}

// This includes the closed permits and released valves that a handover list leaves out.
fn Platform.check_history(self, ids: Ids) {
  for i, permit in @permits {
    shown = json.parse(admin().get("/permits/{ids.permits[i]}").body)
    @check_permit(permit, shown.root(), permit.minutes[0], permit.end(), ids)
    expect history_of(ids.permits[i]) == permit.history.join(", ")
  }

  list = json.parse(admin().get("/isolations?limit=100").body)
  @check_valves(span(0, @valves.size), list.at("items"), ids)
}

// Takes each step on both, and compares them. Returns the code of each refusal.
fn compare(step_count: Int, choose_step: fn(Platform, Int) -> Step) -> List<Text> {
  kill()
  start(["SHIFT_CHANGES={span(0, 48).map(i => clock(i * shift_length)).join(",")}"])
  staff = set_up_platform()

  var platform = Platform {}, ids = Ids {}, codes = List<Text>()
  for i in 0..step_count {
    step = choose_step(platform, i)
    refusal = platform.send(staff, step, edit ids)
    expected = platform.attempt(step)
    expect refusal == expected
    if refusal is some(refused) { codes.push(refused.code) }

    platform.check_handover("", platform.now + shift_length, ids)
    other = platform.now + shift_length * if i % 2 == 0 { 0 } else { 2 }
    platform.check_handover("?at={timestamp(other)}", other, ids)
  }

  platform.check_history(ids)
  codes
}

test "the server agrees with a plain model of the spec" (_seed: sim.Seed) {
  set_time_limit(2m)
  with_server(() => { _ = compare(60, (platform, _) => platform.random_step()) })
}

test "they agree as jobs are suspended and handed over" (_seed: sim.Seed) {
  set_time_limit(2m)
  with_server(() => {
    _ = compare(60, (platform, _) => platform.random_stoppage_step())
  })
}

test "they agree as air tests are voided" (_seed: sim.Seed) {
  set_time_limit(2m)
  with_server(() => {
    _ = compare(60, (platform, _) => platform.random_voiding_step())
  })
}

// These are short jobs that follow one another, while much time passes, so that many overrun.
fn Platform.random_late_step(self) -> Step {
  area = 1 + Sim.below(2)
  if @permits.size < 5 {
    from = 3 * @permits.size
    return request(sim.one_of([welding, painting]), area, from, from + 3)
  }

  rule = sim.one_of([Rule.adjacent(1, 2), :incompatible(1, 2), :incompatible(2, 2)])
  match Sim.below(13) {
    0..=1 => :extend(@random_permit(), @now + 1 + Sim.below(3))
    2 => :close(@random_permit())
    3..=5 => {
      taken_at = @now - Sim.below(6)
      :record(AirTest { area, taken_at, recorded_at: @now, lasts: 4 * Sim.below(4) })
    }
    6..=8 => if @rules.has(rule) { :remove_rule(rule) } else { :add_rule(rule) }
    else => :wait(1 + Sim.below(3))
  }
}

fn is_shown_usable(shown: json.Node, minute: Int) -> Bool {
  shown.at("timeline").items().any(stretch => {
    stretch.at("state").text() == "usable"
      and stretch.at("starts_at").text() <= timestamp(minute) < stretch.at("ends_at").text()
  })
}

// The model could share a mistake in the rules, so this compares the server's own replies too.
fn check_lost_minutes(choose_step: fn(Platform) -> Step) {
  with_server(() => {
    staff = set_up_platform()
    var platform = Platform {}, ids = Ids {}, lost = Set<(Int, Int)>()
    for _ in 0..35 {
      step = choose_step(platform)
      expect platform.send(staff, step, edit ids) == platform.attempt(step)
      for i, permit in platform.permits {
        shown = json.parse(admin().get("/permits/{ids.permits[i]}").body)
        for minute in 0..platform.now {
          if is_shown_usable(shown.root(), minute) {
            expect not lost.has((i, minute))
          } else {
            lost.add((i, minute))
          }
        }

        platform.check_permit(permit, shown.root(), permit.minutes[0], permit.end(), ids)
      }
    }
  })
}

test "a minute that has gone by unusable never becomes usable" (_seed: sim.Seed) {
  set_time_limit(2m)
  check_lost_minutes(platform => platform.random_late_step())
}

test "time that's lost to a suspension is never given back" (_seed: sim.Seed) {
  set_time_limit(2m)
  check_lost_minutes(platform => platform.random_stoppage_step())
}

test "time that's lost to an air test is never given back" (_seed: sim.Seed) {
  set_time_limit(2m)
  check_lost_minutes(platform => platform.random_voiding_step())
}

// Random steps may miss these two stories, so every run has them.

test "they agree as a kind of work is made incompatible with itself, and then isn't" {
  lifts_apart = Rule.incompatible(lifting, lifting)
  steps: List<Step> = [
    :add_rule(lifts_apart),
    request(lifting, 1, 0, 5),
    :extend(0, 10),
    request(lifting, 2, 9, 12),  // Refused.
    :remove_rule(lifts_apart),
    request(lifting, 2, 9, 12),
    :add_rule(lifts_apart),  // Refused.
    :wait(10),
    :add_rule(lifts_apart),
    :extend(0, 11),  // Refused.
  ]

  with_server(() => {
    expect compare(steps.size, (_, i) => steps[i]) == ["clash", "clash", "clash"]
  })
}

test "they agree as equipment is isolated again after its release" {
  steps: List<Step> = [
    :plan(0),
    :secure(0),
    request(painting, 1, 0, 5, [0]),
    :wait(2),
    :close(0),
    :release(0),
    :plan(0),
    request(painting, 1, 2, 9, [0]),  // Refused, as that's the old isolation.
    request(painting, 1, 2, 9, [1]),
    :wait(2),
    :secure(1),
    :release(1),  // Refused.
  ]

  with_server(() => {
    expect compare(steps.size, (_, i) => steps[i]) == ["isolation_released", "isolation_held"]
  })
}
