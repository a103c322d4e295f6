// Finds the approved time that a request, an extension or a new rule could clash with.
import sql
import server/db { Tx }
import ./access
import ./clashes { Slot }
import ./minutes { Minute, Period }

// Returns the time that's approved from `since` on, which mustn't be in the past. A permit gives up
// the rest of its time when it's closed. Its periods are joined into one slot, since the only gap
// that they can have is an overrun, which has already gone by.
pub fn slots(since: Minute) -> sql.Rows<Slot> {
  """
    select permit_id, area_id, kind_id,
      greatest(min(starts_at), {since}) as starts_at, least(max(ends_at), closed_at) as ends_at
    from {access.periods()} join {access.permits()} on permit.id = period.permit_id
    where ends_at > {since} and (closed_at is null or closed_at > greatest(starts_at, {since}))
    group by permit_id, area_id, kind_id, closed_at
    """
}

pub fn load(edit tx: Tx, during: Period) -> List<Slot> {
  tx.all<Slot>("""
    select * from {slots(since: during.starts_at)} slot
    where starts_at < {during.ends_at}
    """)
}
