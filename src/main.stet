// A service that checks an oil platform's work permits against its isolations, its air tests and
// the jobs nearby. Any number of copies can share the database. database.stet has the tables, and
// access.stet says who may do what.
//
// What keeps each of the rules in NOTES.md:
// 1. A held isolation isn't released: `isolations.release`, a claim below, and a rule in the
//    database.
// 2. Incompatible jobs don't overlap: `permits.approve` and `rules.check_no_clash` are proved to
//    follow clashes.stet, and the database checks again.
// 3. Usable minutes are exact: timelines.stet works them out for each reply, from what
//    circumstances.stet gathers, and none are stored. All air tests are judged through an
//    `air.Log`, which is proved to leave out a voided pass.
// 4. The past isn't approved: terms.stet, a claim below, and the constraint never_backdated. An
//    unusable minute stays so, because whatever could clear one counts only from its recording, by
//    `air.past_is_not_cleared`, `air.voiding_clears_no_past`, the three `past_is_settled` and the
//    claims below, and the database remembers deleted rules.
// 5. A handover list is complete: handover.stet reads it from one snapshot, with no pages, and is
//    proved to drop nothing that it reads.
// 6. Each role keeps to its job: a statement gets a table that it can write only from access.stet.
//    `permits.close` is proved to refuse a suspended permit's crew.
// 7. Records aren't rewritten: rules in the database, and a key that allows a test one voiding.
// 8. There's one clock: `minutes.now` reads the database's, and package.stet forbids the machine's.
// 9. A permit has one crew: `permit_rows.all` reads it from the permit's history, and the database
//    checks that each handover is from that crew to another.
// 10. Suspended work gets no new permit: only `permits.request` adds one, and it's proved to check.
// 11. A retest follows the latest suspension: `suspensions.suspend` is proved to turn none away,
//     and a claim below covers each resumption.
// 12. No write ignores a field: each reads a record or an `inputs.NoBody`, and a test in
//     inputs.tests tries them all.

import cores
import keys
import settings
import system
import server/config
import server/db { Db }
import server/http
import ./access { AccountId, Role }
import ./accounts
import ./air
import ./air_tests
import ./approvals
import ./clashes
import ./database
import ./handover
import ./isolations
import ./minutes
import ./offers
import ./permit_events
import ./permits
import ./refusals
import ./rules
import ./shifts { Rota }
import ./site
import ./suspensions

// No route saves an isolation as released, unless the same transaction has looked for the permits
// that hold it and found none.
claim before isolations.save(_, _, found, saved) inside db.change {
  saved.released_at == found.released_at or any isolations.load_holds(_, ids) returned held {
    ids.has(saved.id) and (held.get(saved.id) else []).is_empty()
  }
}

// A time that it sets is the current minute, so an isolation never counts from before then.
claim before isolations.save(_, _, found, saved) inside db.change {
  any minutes.now returned now {
    (saved.secured_at == found.secured_at
        or (found.secured_at is none and saved.secured_at == some(now)))
      and (saved.released_at == found.released_at
        or (found.released_at is none and saved.released_at == some(now)))
  }
}

// No route saves a period that clashes with what the same transaction found to be approved.
claim before permits.save_period(_, _, wanted, _, _) inside db.change {
  any rules.load returned in_force {
    any approvals.load(_, during) returned approved {
      during == wanted.period
        and every slot in approved { not clashes.clash(in_force, wanted, slot) }
    }
  }
}

// Nor one that begins before the minute in which that transaction read the clock.
claim before permits.save_period(_, _, wanted, _, approved_at) inside db.change {
  any minutes.now returned now { approved_at == now and now <= wanted.period.starts_at }
}

// No route adds to a permit's history unless it's open, and the event is dated now and follows from
// how the same transaction found it. So no crew is given a job that it wasn't offered.
claim before permit_events.add(_, _, id, entry) inside db.change {
  (any minutes.now returned now { entry.at == now }) and any permits.find_open returned permit {
    permit.id == id and permit.term.closed_at is none and match entry.event {
      :suspended => true
      :resumed => permit.suspension is some(suspension)
        and (not permit.kind.needs_air_test or any air_tests.load(_, area_id, window) returned log {
          area_id == permit.area.id
            and window.has(entry.at)
            and air.is_cleared(log.readings, suspension.at, entry.at)
        })
      :handed_over => permit.offer is some(offer)
        and entry.by == offer.crew.id
        and entry.note == some(offer.note)
        and entry.from_crew_id == some(permit.crew.id)
    }
  }
}

// No route saves an air test that's 24 hours old, or a pass that lasts longer than that.
claim before air_tests.save(_, _, _, reading) inside db.change {
  (any minutes.now returned now { reading.recorded_at == now })
    and Int(reading.recorded_at) - Int(reading.taken_at) < 24 * 60
    and if reading.expires_at is some(expiry) { Int(expiry) - Int(reading.taken_at) <= 24 * 60 }
}

// No route voids a test that was found to be voided already, or dates a voiding other than now.
claim before air_tests.save_voiding(_, _, mistake, _, voided_at) inside db.change {
  (any minutes.now returned now { voided_at == now })
    and any air_tests.find returned found { found == mistake and found.voided is none }
}

// Only these functions get the tables that those checks guard. A proof can't see what a statement
// does, so before you list another, make sure that it writes through the same check.
claim never uses access.isolations_for except [isolations.plan, isolations.save]
claim never uses access.permits_for except [permits.request]
claim never uses access.periods_for except [permits.request]
claim never uses access.periods_of except [permits.extend]
claim never uses access.suspensions_of except [suspensions.suspend]
claim never uses access.resumptions_for except [suspensions.resume]
claim never uses access.handovers_to except [offers.accept]
claim never uses access.air_tests_for except [air_tests.save]
claim never uses access.voidings_by except [air_tests.save_voiding]
claim never uses access.adjacent_areas_for except [rules.add_adjacent, rules.remove_adjacent]

claim never uses access.incompatible_kinds_for except [
  rules.add_incompatible,
  rules.remove_incompatible,
]

fn add_routes(edit router: http.Router<AccountId>) {
  accounts.add_routes(edit router)
  site.add_routes(edit router)
  rules.add_routes(edit router)
  air_tests.add_routes(edit router)
  isolations.add_routes(edit router)
  permits.add_routes(edit router)
  suspensions.add_routes(edit router)
  offers.add_routes(edit router)
  permit_events.add_routes(edit router)
  handover.add_routes(edit router)
  router.health("/healthz", () => true)
}

// HOSTS lists the names that the server answers to, and DATABASE_URL names the database.
fn main() {
  system.private_file_modes()  // so that this machine's other users can't read what it saves
  host = settings.host("HOST") else "127.0.0.1"
  port = settings.port("PORT") else 8080
  admin_token = Keys.get("ADMIN_TOKEN") else fail config.invalid("ADMIN_TOKEN", "it isn't set")
  if not keys.has_min_size(admin_token, 16) {
    fail config.invalid("ADMIN_TOKEN", "it's under 16 bytes, so it could be guessed")
  }

  rota = settings.parsed("SHIFT_CHANGES", Rota.parse, "times in UTC, such as 06:00,18:00")
    else Rota.standard()
  http_config = http.Config { max_body: 65_536, staff_role: Int(Role.supervisor) }

  // Check the settings first, since a migration can't be undone.
  http_config.validate(host)

  // Transactions behave as if they ran one at a time, across all copies of the server. So what a
  // handler has checked is still true when it commits.
  var opened = db.open_from_settings(db.all_serializable())
  opened.migrate<database.Migrations>()

  // Up to four cores serve requests. They share what's created above, and the database's
  // connections. Each has its own copy of anything that's created inside this call.
  cores.each(config.core_count(port), _ => {
    with Db = opened, settings.Given = settings.give(rota) {
      http.serve(
        host,
        port,
        http_config,
        request => access.sign_in(request, admin_token),
        refusals.reply,
        add_routes,
      )
    }
  })
}
