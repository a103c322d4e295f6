// Gathers what permits' timelines depend on, apart from the permits themselves.
import server/db { Tx }
import ./access { AreaId, PermitId }
import ./air
import ./air_tests
import ./clashes { Job }
import ./minute_sets { MinuteSet }
import ./minutes { Minute, Period }
import ./neighbors
import ./overruns { Delays }
import ./permit_rows { Permit }
import ./suspensions

// What bears on some permits during a window, as things stand now. Each map has an entry for each
// of them, which permits in the same area or on the same job share.
pub data Circumstances {
  window: Period,
  now: Minute,
  air_logs: Map<AreaId, air.Log>,
  delays: Map<Job, Delays>,
  suspended: Map<PermitId, MinuteSet>,
}

pub fn load(edit tx: Tx, permits: [Permit], window: Period, now: Minute) -> Circumstances {
  claim if succeeds { result.window == window and result.now == now }

  // Each part is just what was found for that window.
  claim if succeeds {
    any load_air(_, _, during) returned found {
      during == window and identical(result.air_logs, found)
    }
  }

  claim if succeeds {
    any neighbors.delays(_, _, during, as_of) returned found {
      during == window and as_of == now and identical(result.delays, found)
    }
  }

  claim if succeeds {
    any suspensions.suspended_minutes(_, _, during) returned found {
      during == window and identical(result.suspended, found)
    }
  }

  air_logs = load_air(edit tx, permits, window)
  delays = neighbors.delays(edit tx, permits.map(permit => permit.job()), window, now)
  suspended = suspensions.suspended_minutes(edit tx, permits.map(permit => permit.id), window)
  Circumstances { window, now, air_logs, delays, suspended }
}

fn load_air(edit tx: Tx, permits: [Permit], window: Period) -> Map<AreaId, air.Log> {
  claim if succeeds {
    every area_id, air_log in result {
      any air_tests.load(_, area, during) returned loaded {
        area == area_id and during == window and identical(loaded, air_log)
      }
    }
  }

  var air_logs = Map<AreaId, air.Log>()
  for permit in permits {
    area_id = permit.area.id
    if not air_logs.has(area_id) { air_logs[area_id] = air_tests.load(edit tx, area_id, window) }
  }

  air_logs
}
