// Reads a rejected trace again, to find where the object that it used had died.
import ./analyzer { Interval, Settings, analyze_on_one_core }
import ./batch { Rejection }
import ./death_log { DeathLog }
import ./source { Source }

// If a rejection doesn't say where its object died, this reads the trace again to find out. The
// file may have changed, so the answer only counts if it's rejected for the same object at the same
// line.
pub fn with_death(rejection: Rejection, interval: Interval?, take source: Source) -> Rejection {
  // All that it can change is to add a death of the same object.
  claim result == rejection
    or (result.line == rejection.line
      and rejection.reason is :misuse(:not_alive(used))
      and result.reason is :dead(found)
      and found.object == used)

  :misuse(:not_alive(object)) = rejection.reason else return rejection
  if not source.can_rewind() { return rejection }
  settings = Settings { interval, death_log: DeathLog.of_one(object) }
  {
    source.rewind()
    _ = analyze_on_one_core(settings, edit source, _ => {})
  } catch e {
    if e is Rejection(again)
        and again.line == rejection.line
        and again.reason is :dead(death)
        and death.object == object {
      return again
    }
  }

  rejection
}
