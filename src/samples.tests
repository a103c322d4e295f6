// Short ways to write values, for tests that need no server.
import ./access { AreaId, KindId }
import ./clashes { Job }
import ./minutes { Minute, Period }

pub fn period(starts_at: Minute, ends_at: Minute) -> Period { Period { starts_at, ends_at } }
pub fn job(area: Int, kind: Int) -> Job { Job { area_id: AreaId(area), kind_id: KindId(kind) } }
