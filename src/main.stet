// bridge [--days N] [--dry-run]
//
// Syncs the calendar of repeating series at SERIES_URL with the calendar of single events at
// EVENTS_URL. SERIES_TOKEN and EVENTS_TOKEN are their bearer tokens.
import cli
import io
import system
import zone
import ./meeting { Window }
import ./report { Wording }
import ./servers
import ./sync { Sync, Verdict }

// Syncs the calendars at SERIES_URL and EVENTS_URL, using SERIES_TOKEN and EVENTS_TOKEN.
data Options is cli.Cli {
  days: Days = 90,  // copy the meetings of this many days from now
  dry_run: Bool,    // report the changes, and save none
}

// A slip of the finger shouldn't fill a calendar with centuries of meetings.
type Days = Int where 1 <= it <= 3660

table exit_code(verdict: Verdict) -> u8 {
  :in_step       => 0
  :had_conflicts => 1
  :incomplete    => 3
}

fn prepare(options: Options) -> Sync {
  now = Clock.now()
  Sync {
    servers: servers.from_env(),
    window: Window { from: now, to: now + 24h * options.days },
    wording: Wording { clocks: zone.local(system.time_zone()) },
    is_dry_run: options.dry_run,
  }
}

fn main() -> u8 {
  options = cli.read<Options>("bridge") catch e { return cli.report(e) }
  var job = prepare(options) catch e { return io.report(2, "bridge: {e}") }
  exit_code(job.run() catch e {
    return io.report(exit_code(:incomplete), "bridge: {e.message}")
  })
}
