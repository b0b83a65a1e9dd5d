// One run of the bridge: reads the calendars, makes the planned writes and reports each one.
import io
import ./calendars { Calendars, Flaw, ItemId, Write }
import ./conflicts { Conflict }
import ./meeting { Window }
import ./plan
import ./report { Wording, quoted }
import ./servers { Servers, Unavailable }

// How often a run starts again because its view of the calendars may be out of date.
const max_attempts = 5

// A sound plan runs out of writes in a few passes. This keeps a bug from writing forever.
const max_passes = 20

pub data Sync {
  servers: Servers,
  window: Window,
  wording: Wording,
  is_dry_run: Bool,
  // The items whose writes failed. They wait for the next run, so that they don't hold up the rest.
  set_aside: Set<ItemId> = Set(),
  changes: Int = 0,
  conflicts: Set<Conflict> = Set(),
}

pub type Verdict = in_step | had_conflicts | incomplete

pub fn Sync.run(edit self) -> Verdict {
  claim if old @is_dry_run { Servers.save never called }

  for _ in 0..max_attempts {
    var calendars = @servers.read() else continue
    if @settle(edit calendars) is some(verdict) { return verdict }
  }

  fail Unavailable { message: "the calendars kept changing, or a server kept failing" }
}

// Writes until nothing is left to do. Returns none if the calendars have to be read again.
fn Sync.settle(edit self, edit calendars: Calendars) -> Verdict? {
  // A plan's conflicts are in the report before any of its writes is made, and before the run ends.
  claim before Sync.apply(job, _, _) { last plan.next returned next and job.has_reported(next) }
  claim before Sync.finish(job, _) { last plan.next returned next and job.has_reported(next) }

  for _ in 0..max_passes {
    next = plan.next(calendars, @window, @set_aside)
    @print_conflicts(next.conflicts)
    if next.writes.is_empty() { return @finish(next) }

    var is_in_doubt = false
    for write in next.writes {
      match @apply(edit calendars, write) {
        :nothing => {}
        // A plan's writes don't depend on each other, but the next plan depends on them all.
        :this_item => is_in_doubt = true
        :everything => return none
      }
    }

    if is_in_doubt { return none }
  }

  panic("the plan never ran out of writes")
}

spec fn Sync.has_reported(self, next: plan.Plan) -> Bool {
  every conflict in next.conflicts { @conflicts.has(conflict) }
}

// How much of what was read may no longer be what the servers have, after a write.
type Doubt = nothing | this_item | everything

fn Sync.apply(edit self, edit calendars: Calendars, write: Write) -> Doubt {
  flaw: read Flaw? = calendars.flaws.get(write.item.id())
  match if @is_dry_run { :saved("dry-run") } else { @servers.save(write.item, flaw) } {
    :saved(version) => {
      calendars.store(write.item, version)
      @print_changes(write, "")
      @changes += write.changes.size
      :nothing
    }
    :refused(reason) => {
      @give_up(write, "refused ({reason}): ")
      :nothing
    }
    :failed => {
      @give_up(write, "unconfirmed: ")
      :this_item
    }
    :unconfirmed => {
      @give_up(write, "unconfirmed: ")
      :everything
    }
    :outdated => :everything
  }
}

fn Sync.give_up(edit self, write: Write, prefix: Str) {
  @set_aside.add(write.item.id())
  @print_changes(write, prefix)
}

// This comes before the writes, so that an edit is in the report before it's overwritten.
fn Sync.print_conflicts(edit self, conflicts: [Conflict]) {
  claim if succeeds {
    every conflict in conflicts { @conflicts.has(conflict) }
  }

  claim if succeeds {
    every conflict in conflicts { Sync.print_conflict(_, conflict) returned _ }
  }

  for conflict in conflicts { @print_conflict(conflict) }
}

fn Sync.print_conflict(edit self, conflict: Conflict) {
  // It only counts as reported once the output has taken it, and it's printed once.
  claim if (old @conflicts).has(conflict) {
    io.write_stdout never called
  } else if succeeds or @conflicts.has(conflict) {
    any Wording.conflict(_, worded) returned text {
      worded == conflict and any io.write_stdout(line) returned _ { line == "{text}\n".bytes }
    }
  }

  if @conflicts.has(conflict) { return }
  io.write_stdout("{@wording.conflict(conflict)}\n") catch e {
    fail Unavailable { message: "can't report a conflict: {e}" }
  }

  @conflicts.add(conflict)
}

fn Sync.print_changes(self, write: Write, prefix: Str) {
  for change in write.changes {
    Console.print("{prefix}{@wording.change(write.item, change)}")
  }
}

fn Sync.finish(self, last: plan.Plan) -> Verdict {
  claim if result is :in_step { @conflicts.is_empty() }
  claim if result is not :incomplete { last.waiting.is_empty() and last.skipped.is_empty() }

  for item, reason in last.skipped {
    (:series(id) | :event(id)) = item
    kind = if item is :series(_) { "series" } else { "event" }
    io.print_error("bridge: skipped the {kind} {quoted(id)}: {reason}")
  }

  for item in last.waiting {
    (:series(id) | :event(id)) = item
    io.print_error("bridge: couldn't save {quoted(id)}")
  }

  note = if @is_dry_run { " (dry run: nothing was saved)" } else { "" }
  changes = @changes.with_noun("change", "changes")
  Console.print("{changes}, {@conflicts.size.with_noun("conflict", "conflicts")}{note}")

  if not last.skipped.is_empty() or not last.waiting.is_empty() { return :incomplete }
  if @conflicts.is_empty() { :in_step } else { :had_conflicts }
}
